import ../findings/checks { findings_in }
import ../findings/excerpt { excerpt_of }
import ../replay/player { Player }

fn titles(sample: Sample) -> List<Text> { findings_in(sample.events()).map(found => found.title()) }

test "each sample has just the faults that it acts out" {
  (stuck, cut_in) = ("Stuck modifier", "Shortcut during composition")
  expect titles(:windows) == [stuck, cut_in]
  expect titles(:macos) == ["Stuck key", cut_in, "Unfinished composition"]
  expect titles(:linux) == [cut_in, stuck]
  expect titles(:healthy).is_empty()
  expect titles(:soak) == [stuck, cut_in, stuck, stuck]
  expect titles(:note_on_macos) == ["Stuck key"]
  expect titles(:note_on_linux) == [stuck]
}

test "each of their excerpts is short, and shows its own finding and no other" {
  events = Sample.all[each(0..Sample.all.size)].events()
  findings = findings_in(events)
  for finding in findings {
    excerpt = excerpt_of(events, finding, Set.of(findings)) else []
    expect excerpt.size <= 8 and findings_in(excerpt) == [finding]
  }
}

test "the text comes out right through repeats and an input method" {
  var player = Player(Frozen.of(Sample.linux.events()))
  player.jump_to(player.events.size)
  expect player.state.documents.get("Editor")?.text == "Trip to 東京, then 京都.\nPack a hat."
}

expect 57 <= (Sample.soak.events().last()?.time else 0) / 60_000 <= 63
