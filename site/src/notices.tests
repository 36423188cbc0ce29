import random
import test_tabs { BrowserTab, css, wait }
import ./player { called_off, open_bogged, open_game, progress, too_late, windows }

with test_tabs

const roof_empty = "The roof is empty."
const roof_full = "The roof is full."

fn showing(tab: BrowserTab) -> List<Text> { tab.texts(css(".toast > span")) }

test "of three notices, a new call takes away just the call-off's, and a small window the oldest" {
  set_time_limit(120s)
  tab = open_bogged(window: (1280, 800))
  for key in ["l", "t", "t", "p", "p", "p"] { tab.press(key) }
  expect showing(tab) == [roof_full, called_off, roof_empty]
  tab.press("t")
  expect showing(tab) == [roof_full, roof_empty]
  expect progress(tab).time == "0:39" and progress(tab).rescues == "1"
  expect progress(tab).planks == "2 of 2"
  tab.resize(390, 800)
  tab.resize(1280, 800)
  expect showing(tab) == [roof_full]
}

test "only a window that's over 760 wide and 520 high has room for more than one notice" {
  set_time_limit(120s)
  tab = open_game()
  for (width, height, room) in [(761, 521, 3), (760, 521, 1), (761, 520, 1)] {
    tab.resize(width, height)
    for _ in 0..4 { tab.press("l") }
    expect showing(tab).size == room
  }
}

test "on a small screen the latest notice shows, and no other takes its place" {
  set_time_limit(120s)
  tab = open_bogged(window: each((568, 320), (360, 640)), has_touch_screen: true)
  for button in ["Tractor", "Lay", "Call off"] { tab.tap(button) }
  expect showing(tab) == [called_off]
  tab.tap("Lay")
  expect showing(tab) == [roof_empty]
  for tenths in 1..=40 {
    wait(100ms)
    if tenths < 29 { expect showing(tab) == [roof_empty] }
    if tenths > 31 { expect showing(tab).is_empty() }
    expect showing(tab).all(text => text == roof_empty)
  }
}

test "on a small screen a press that's too late is told so, after a call-off that was undone" {
  set_time_limit(120s)
  tab = open_bogged(window: each((568, 320), (360, 640)), has_touch_screen: true)
  for button in ["Tractor", "Call off", "Tractor"] { tab.tap(button) }
  expect showing(tab).is_empty()
  wait(1700ms)
  tab.tap("Tractor")
  expect showing(tab) == [too_late] and progress(tab).rescues == "1"
}

type Step = tractor | lay | dismiss | wait | resize

// What should be showing, newest first. A notice that leaves this list never comes back.
data Expected { text: Text, age: Duration = 0s }

test "after any presses, in any window, the newest notices show and none that went comes back" {
  set_time_limit(3m)
  tab = open_bogged(window: (800, 600), has_touch_screen: true)
  wait(1s)
  var rng = random.new(each(1, 2))
  var notices = List<Expected>(), room = 3, is_coming = false
  for _ in 0..150 {
    match [Step.tractor, :tractor, :lay, :lay, :dismiss, :wait, :resize][rng.below(7)] {
      :tractor => {
        tab.press("t")
        is_coming = not is_coming
        if is_coming {
          notices.retain(notice => notice.text != called_off)
        } else {
          notices.insert(0, Expected { text: called_off })
        }
      }
      :lay => {
        tab.press("l")
        text = if is_coming { "Wait until the tractor has let go." } else { roof_empty }
        notices.insert(0, Expected { text })
      }
      :dismiss if not notices.is_empty() => {
        tab.press_in(css(".toast:first-child button"), "enter")
        tab.focus("Mute")
        _ = notices.remove(0)
      }
      // The tractor is never left to hook on, so the car stays bogged.
      :wait if not is_coming => {
        wait(1100ms)
        for edit notice in notices { notice.age += 1100ms }
        notices.retain(notice => notice.age < 3s)
      }
      :resize => {
        (width, height) = windows[rng.below(windows.size)]
        tab.resize(width, height)
        room = if width > 760 { 3 } else { 1 }
      }
      else => continue
    }

    notices.truncate(room)
    expect showing(tab) == notices.map(notice => notice.text)
  }
}
