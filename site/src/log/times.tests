expect read_time("1250.6") == 1251
expect read_time("01:02:03.250") == 3_723_250
expect read_time("1799400000000") == 1_799_400_000_000

test "what isn't a time is refused" {
  expect read_time(each("", "-5", "soon", "1:2", "1e300", "NaN", "a:00:00")) is none
}

expect clock(0) == "0:00.000"
expect clock(67_250) == "1:07.250"
expect clock(3_723_004) == "1:02:03.004"
expect length(999) == "999 ms"
expect length(2450) == "2.4 s"
expect length(200_000) == "3 min 20 s"
