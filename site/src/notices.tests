import test_tabs { BrowserTab, css, wait }
import ./player { hold, open_game, progress }

with test_tabs

const called_off = "Tractor called off. No time lost."
const too_late = "It’s too late to call off: the tractor has moved the car."
const roof_empty = "The roof is empty."

fn open_bogged(window: (Int, Int)) -> BrowserTab {
  tab = open_game(has_touch_screen: true)
  tab.resize(window.0, window.1)
  hold(tab, "up", 15s)
  tab
}

fn showing(tab: BrowserTab) -> List<Text> { tab.texts(css(".toast > span")) }

test "on a small screen the latest notice shows, and no other takes its place" {
  set_time_limit(120s)
  tab = open_bogged(each((568, 320), (360, 640)))
  for button in ["Tractor", "Lay", "Call off"] { tab.tap(button) }
  expect showing(tab) == [called_off]
  tab.tap("Lay")
  expect showing(tab) == [roof_empty]
  for tenths in 1..=40 {
    wait(100ms)
    if tenths < 29 { expect showing(tab) == [roof_empty] }
    if tenths > 31 { expect showing(tab).is_empty() }
    expect showing(tab).all(text => text == roof_empty)
  }
}

test "on a small screen a press that's too late is told so, after a call-off that was undone" {
  set_time_limit(120s)
  tab = open_bogged(each((568, 320), (360, 640)))
  for button in ["Tractor", "Call off", "Tractor"] { tab.tap(button) }
  expect showing(tab).is_empty()
  wait(1700ms)
  tab.tap("Tractor")
  expect showing(tab) == [too_late] and progress(tab)[3] == "1"
}
