import test_tabs { BrowserTab, css, open_tab }
import ../pages { open_log }

with test_tabs

// Its roll ends at 10 seconds.
const log = "0 down A; 4000 up A; 6000 down B; 9659 up B"

fn point(tab: BrowserTab, selector: Str, share: F64) {
  tab.point_at(css(selector), tab.bounding_box(css(selector)).width * share, 10.0)
}

// To the nearest tenth, since a pointer lands on a whole pixel.
fn cursor_seconds(tab: BrowserTab) -> Text {
  (tab.texts(css(".clock"))[0][2..].to_float() else -1.0).to_fixed(1)
}

test "a click places the cursor between events, and a drag pans without moving it" {
  tab = open_log(log)
  point(tab, ".surface", 0.5)
  tab.pointer_down()
  tab.pointer_up()
  expect cursor_seconds(tab) == "5.0" and tab.value("Event number") == "2"

  tab.click("Zoom in")
  expect tab.texts(css(".tick")) == ["0:03", "0:04", "0:05", "0:06", "0:07"]
  point(tab, ".surface", 0.7)
  tab.pointer_down()
  point(tab, ".surface", 0.3)
  tab.pointer_up()
  expect tab.texts(css(".tick")) == ["0:05", "0:06", "0:07", "0:08", "0:09"]
  expect cursor_seconds(tab) == "5.0" and tab.count(css("[data-lane=A] .bar")) == 0

  tab.click("Show the whole log")
  expect tab.count(css("[data-lane=A] .bar")) == 1 and tab.is_disabled("Zoom out")
}

test "the ruler and the overview scrub only while they're held" {
  (tab, strip) = (open_log(log), each(".ruler", ".overview"))
  point(tab, strip, 0.2)
  tab.pointer_down()
  point(tab, strip, 0.7)
  tab.pointer_up()
  point(tab, strip, 0.9)
  expect cursor_seconds(tab) == "7.0" and tab.value("Event number") == "3"
}

test "a step from between two events takes the clock and the cursor with it" {
  (key, position, seconds, left) = each(("right", "3", "6.0", "60%"), ("left", "1", "0.0", "0%"))
  tab = open_log(log)
  point(tab, ".ruler", 0.5)
  tab.pointer_down()
  tab.pointer_up()
  tab.press(key)
  expect tab.value("Event number") == position and cursor_seconds(tab) == seconds
  expect tab.attribute(css(".cursor"), "style") == "left: {left};"
}

test "a finding is outlined in its own lane, and its pin leads to it" {
  tab = open_log(
    "0 up B; 100 down Alt; 200 compose-start; 400 up A mods=none; 600 shortcut F5; 755 text a"
  )

  // The roll ends at 800 ms.
  expect tab.count(css(".outline")) == 2
  expect tab.attribute(css("[data-lane=Alt] .outline"), "style") == "left: 12.5%; width: 37.5%;"
  expect tab.attribute(css("[data-lane=Composing] .outline"), "style") == "left: 25%; width: 50%;"
  expect tab.attribute(css(".faults path"), "d") == "M500 0v1M750 0v1"
  tab.click("Go to finding 2")
  expect tab.value("Event number") == "5" and tab.attribute(css(".cursor"), "style") == "left: 75%;"
}

test "a stuck modifier that has no lane is outlined among the shortcuts" {
  tab = open_log("0 text a; 200 down KeyS mods=shift; 400 shortcut Ctrl+Shift+S; 755 up KeyS")

  // The roll ends at 800 ms.
  expect tab.count(css(".outline")) == 1 and tab.is_visible("Go to finding 1")
  expect tab.attribute(css("[data-lane=Shortcuts] .outline"), "style") == "left: 25%; width: 25%;"
}

test "a shortcut that's out of view isn't drawn at the edge" {
  tab = open_log("0 shortcut F1; 9000 shortcut F2")
  expect tab.texts(css(".lane-shortcuts .bar")) == ["F1", "F2"]
  tab.click("Go to the end")
  tab.click("Zoom in")
  expect tab.texts(css(".lane-shortcuts .bar")) == ["F2"]
}

fn frame(tab: BrowserTab) -> List<Text> {
  style = tab.attribute(css(".frame"), "style") else ""
  style.split(';').list().map(part => Text(part.trim())).filter(part => part != "").sorted()
}

test "the overview frames what's in view, and places the cursor in the whole log" {
  tab = open_log("0 up A; 200 up A; 755 text a")
  tab.click("Zoom in")

  // The roll ends at 800 ms, and zooming around the finding at 200 shows 100 to 500.
  expect frame(tab) == ["left: 12.5%", "width: 50%"]
  tab.click("Go to the end")
  expect frame(tab) == ["left: 50%", "width: 50%"]
  expect tab.attribute(css(".needle"), "style") == "left: 94.375%;"
}

// Each ruler has two whole times or more, and none touches the next.
fn expect_readable(tab: BrowserTab, ruler: Str = ".ruler") {
  (strip, ticks) = (tab.bounding_box(css(ruler)), tab.bounding_boxes(css("{ruler} .tick")))
  for at in 1..ticks.size { expect ticks[at - 1].x + ticks[at - 1].width < ticks[at].x }

  // A time has 5 pixels of padding after it.
  expect ticks.count(tick => tick.x + tick.width - 5.0 <= strip.x + strip.width) >= 2
}

test "the ruler's times don't touch on a phone" {
  tab = open_log("0 down KeyA; 100 down KeyB; 150 up KeyB; 3000 delete 1")
  tab.resize(390, 800)
  expect_readable(tab)
  tab.click("Zoom in")
  expect_readable(tab)
}

// The times are longest at the end of the hour, and a comparison's rolls are narrow in any window.
test "the ruler's times don't touch at any zoom, in any window" {
  set_time_limit(3m)
  tab = open_tab("/")
  tab.click("Samples")
  tab.click("An hour-long soak test")
  tab.click("Compare with…")
  tab.click("A healthy run, for comparison")
  tab.click("Go to the end")
  for width in [390, 700, 1280] {
    tab.resize(width, 800)
    tab.click("Show the whole log")
    loop {
      for ruler in [".run-a .ruler", ".run-b .ruler"] { expect_readable(tab, ruler: ruler) }
      if tab.is_disabled("Zoom in") { break }
      tab.click("Zoom in")
    }
  }
}
