// The shortcuts that can't be checked for a stuck modifier, since their names show none.
import ../log/event { Event }
import ../log/shortcut { is_just_key, shows_modifier }

pub fn unchecked_notice(events: [Event]) -> Text? {
  var unchecked = List<(Str, Int)>(), keystroke: Str? = none
  for event in events {
    if event.change is :down(stroke) and stroke.key.modifier is none { keystroke = stroke.key.name }
    :shortcut(name) = event.change else continue
    if shows_modifier(name) or (keystroke is some(key) and is_just_key(name, key)) { continue }
    unchecked.push((name, event.line))
  }

  (name, line) = try unchecked.first()
  count = unchecked.size.with_noun("shortcut wasn't", "shortcuts weren't")
  which = if unchecked.size == 1 { "It's" } else { "The first is" }
  "{count} checked for a stuck modifier. {which} “{name}”, on line {line}."
}
