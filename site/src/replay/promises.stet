// What's proved of the replay, with a part for each rule.
import ../log/event { Change, Event, Stroke, Time, is_by_time }
import ../log/keys { Key, Modifier }
import ./keyboard { Keyboard, Status }
import ./player { replayed, replays }
import ./state { State, after }

part promises/repeats, promises/unknown_keys
part proofs/repeats
