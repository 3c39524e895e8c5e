import ../replay/helpers { FewKeys, counts_in, replay_each }
import ./reading { read_log }

// Some of these are far enough apart to look like another day, if they're written as times of day.
table Stamp | time: Int {
  start     | 0
  quick     | 80
  held      | 500
  late      | 502
  later     | 9000
  hours     | 3 * hour
  night     | day - 100
}

table FromApp | written: Str {
  text        | "text a"
  delete      | "delete 1"
  shortcut    | "shortcut F5"
  start       | "compose-start"
  update      | "compose-update ´"
  end         | "compose-end é"
}

// These never name W, which is the key of each pair.
type Other = down(FewKeys) | up(FewKeys) | focus | blur

type Between = from_app(FromApp, is_in_milliseconds: Bool) | other(Other)

type Entry =
  | from_app(FromApp)
  | other(Other)
  | press
  | pair(List<(Stamp, Between)>, is_marked: Bool)

fn Other.written(self) -> Text {
  match self {
    :down(key) => "down {key.code}"
    :up(key) => "up {key.code}"
    :focus => "focus"
    :blur => "blur"
  }
}

fn Stamp.written(self, is_time_of_day: Bool) -> Text {
  if is_time_of_day { "0:0:{@time / 1000}.{(@time % 1000).zero_pad(3)}" } else { "{@time}" }
}

fn log_of(entries: [(Stamp, Entry)], is_time_of_day: Bool, has_app_between: Bool) -> Text {
  var lines = List<Text>()
  for (stamp, entry) in entries {
    time = stamp.written(is_time_of_day)
    match entry {
      :from_app(event) => lines.push("{time} {event.written}")
      :other(event) => lines.push("{time} {event.written()}")
      :press => lines.push("{time} down W")
      :pair(between, is_marked) => {
        lines.push("{time} up W {if is_marked { "repeat" } else { "" }}")
        for (own, item) in between {
          match item {
            :from_app(event, is_in_milliseconds) => if has_app_between {
              lines.push("{own.written(is_time_of_day and not is_in_milliseconds)} {event.written}")
            }
            :other(event) => {
              // If this showed a midnight, the halves would be a day apart, and no pair.
              shows_midnight = is_time_of_day and (own.time - stamp.time).abs() > 2 * hour
              other_time = if shows_midnight { time } else { own.written(is_time_of_day) }
              lines.push("{other_time} {event.written()}")
            }
          }
        }

        lines.push("{time} down W")
      }
    }
  }

  lines.join("\n")
}

// The time of each key event, with the presses and repeats so far.
fn counted(log: Str) -> List<(Int, (Int, Int))> {
  reading = read_log(log)
  expect reading.problems.is_empty()
  var counts = List<(Int, (Int, Int))>()
  _ = replay_each(reading.events, (event, state) => {
    if event.stroke() is not none { counts.push((event.time, counts_in(state))) }
  })

  counts
}

test "keys are timed and counted as if the app had logged nothing between a pair's halves" (
  entries: List<(Stamp, Entry)>,
  is_time_of_day: Bool,
) {
  expect counted(log_of(entries, is_time_of_day, true))
    == counted(log_of(entries, is_time_of_day, false))
}
