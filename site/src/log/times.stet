// Times, as logs write them and as people read them.
import ./event { Time }

// Reads milliseconds, as in 1250.5, or a time of day, as in 14:03:07.250.
pub fn read_time(word: Str) -> Time? {
  parts = word.split(':').list()
  match parts {
    [milliseconds] => rounded(try milliseconds.to_float())
    [hours, minutes, seconds] => {
      whole_minutes = F64(try hours.parse_digits(10)) * 60.0 + F64(try minutes.parse_digits(10))
      rounded((whole_minutes * 60.0 + (try seconds.to_float())) * 1000.0)
    }
    else => none
  }
}

pub fn rounded(milliseconds: F64) -> Time? { Time.of(try milliseconds.round().to_int()) }

// A moment in a recording, such as 1:07.250.
pub fn clock(time: Int) -> Text {
  (minutes, seconds) =
    (time / 60_000, "{(time / 1000 % 60).zero_pad(2)}.{(time % 1000).zero_pad(3)}")
  if minutes < 60 { return "{minutes}:{seconds}" }
  "{minutes / 60}:{(minutes % 60).zero_pad(2)}:{seconds}"
}

// A length of time, such as "85 ms", "2.4 s" or "3 min 20 s".
pub fn length(time: Int) -> Text {
  if time < 1000 { return "{time} ms" }
  if time < 60_000 { return "{time / 1000}.{time % 1000 / 100} s" }
  "{time / 60_000} min {time / 1000 % 60} s"
}
