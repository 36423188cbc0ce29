// Every button, pressed in every way, with everything else that can be held down.
import test_tabs { BrowserTab, css, wait }
import ./commands { Command }
import ./player { called_off, hold, open_bogged, open_game, position_of, progress, touch }

with test_tabs

type Press = tap | click | enter
type Held = nothing | finger(on: Text) | mouse | key

// When the other thing is taken hold of and let go, in relation to the press.
type Overlap = throughout | let_go_first | begun_during | brushed_during

fn take_hold(tab: BrowserTab, held: Held) {
  match held {
    :nothing => {}
    :finger(on) => touch(tab, css(on), 1)
    :mouse => {
      tab.hover(css(".steering .track"))
      tab.pointer_down()
    }
    :key => tab.key_down("left")
  }
}

fn let_go(tab: BrowserTab, held: Held) {
  match held {
    :nothing => {}
    :finger(_) => tab.finger_up()
    :mouse => tab.pointer_up()
    :key => tab.key_up("left")
  }
}

fn press(tab: BrowserTab, button: Str, how: Press, held: Held, overlap: Overlap) {
  if overlap is :throughout | :let_go_first { take_hold(tab, held) }
  if how == :tap { touch(tab, button, 2) }
  if overlap is :begun_during | :brushed_during { take_hold(tab, held) }
  if overlap is :let_go_first | :brushed_during { let_go(tab, held) }
  match how {
    :tap => tab.finger_up(finger: 2)
    :click => tab.click(button)
    :enter => tab.press_in(button, "enter")
  }

  if overlap is :throughout | :begun_during { let_go(tab, held) }
}

// Few frames are needed, and this is the smallest window that shows several notices at once.
fn open_at_rest() -> BrowserTab {
  tab = open_game(has_touch_screen: true)
  tab.resize(800, 600)
  tab.set_frame_rate(1)
  tab
}

// Before the crossing begins, each press of a plank's button or the tractor's leaves one notice.
fn expect_each_button_once(tab: BrowserTab, how: Press, held: Held, overlap: Overlap) {
  expect tab.count(css("button")) == Command.all.size
  for command in Command.all {
    was_muted = tab.attribute("Mute", "aria-pressed")
    press(tab, command.label, how, held, overlap)
    match command {
      :pick_up | :lay | :tractor => {
        expect tab.count(css(".toast")) == 1
        press(tab, "Dismiss", how, held, overlap)
        expect tab.count(css(".toast")) == 0
      }
      :mute => expect tab.attribute("Mute", "aria-pressed") != was_muted
      :overhead | :menu => {
        expect tab.is_visible(css("dialog.{command.name}"))
        tab.press("escape")
      }
    }

    wait(600ms)
  }
}

test "a tap does its command once, wherever another finger is and whenever it comes and goes" {
  set_time_limit(3m)
  tab = open_at_rest()
  place = each(".pedal .track", ".steering .track", ".wheels")
  for overlap in Overlap.all { expect_each_button_once(tab, :tap, :finger(place), overlap) }
}

test "a tap, a click or Enter does its command once, whatever else is held down" {
  set_time_limit(3m)
  tab = open_at_rest()
  how = each(Press.all)
  for held in [Held.nothing, :finger(".steering .track"), :mouse, :key] {
    if how == :click and held == :mouse { continue }
    expect_each_button_once(tab, how, held, :throughout)
  }
}

fn tap_with_other_thumb(tab: BrowserTab, target: Str) {
  touch(tab, target, 2)
  tab.finger_up(finger: 2)
}

test "the tractor is called off while a thumb is on the steering, which still follows it" {
  set_time_limit(120s)
  tab = open_game(has_touch_screen: true)
  tab.resize(568, 320)
  hold(tab, "up", 15200ms)
  tab.tap("Tractor")
  expect progress(tab).time == "0:35" and progress(tab).rescues == "1"
  touch(tab, css(".steering .track"), 1)
  wait(500ms)
  tap_with_other_thumb(tab, "Call off")
  expect progress(tab).time == "0:15" and progress(tab).rescues == "0"
  expect tab.is_visible(called_off)
  tab.finger_move(css(".steering .track"), 38.0, 20.0)
  wait(500ms)
  expect position_of(tab, ".steering") == -50
}

test "a plank, mute and the tractor are each one tap while a thumb floors the pedal" {
  set_time_limit(120s)
  tab = open_game(has_touch_screen: true)
  tab.resize(390, 800)
  tab.finger_down(css(".pedal .track"), 20.0, 0.0)
  wait(15200ms)
  tap_with_other_thumb(tab, "Pick up")
  expect progress(tab).time == "0:17" and progress(tab).planks == "1 of 2"
  tap_with_other_thumb(tab, "Mute")
  wait(200ms)
  expect tab.attribute("Mute", "aria-pressed") == "true" and position_of(tab, ".pedal") == 100
  tap_with_other_thumb(tab, "Tractor")
  expect progress(tab).time == "0:37" and progress(tab).rescues == "1"
}

test "with a finger on each lever, a third taps a button, and so do a third and fourth together" {
  set_time_limit(120s)
  tab = open_bogged(window: (390, 800), has_touch_screen: true)
  touch(tab, css(".pedal .track"), 1)
  touch(tab, css(".steering .track"), 2)
  touch(tab, "Pick up", 3)
  tab.finger_up(finger: 3)
  expect progress(tab).planks == "1 of 2"
  touch(tab, "Pick up", 3)
  touch(tab, "Mute", 4)
  for finger in [3, 4] { tab.finger_up(finger: finger) }
  expect progress(tab).planks == "2 of 2" and tab.attribute("Mute", "aria-pressed") == "true"
}

test "a finger that slides off a button, or is interrupted, presses nothing" {
  set_time_limit(120s)
  tab = open_game(has_touch_screen: true)
  take_hold(tab, each(Held.nothing, Held.finger(".steering .track")))
  touch(tab, "Mute", 2)
  tab.finger_move("Mute", 20.0, 90.0, finger: 2)
  tab.finger_up(finger: 2)
  touch(tab, "Mute", 2)
  expect tab.attribute("Mute", "aria-pressed") == "false"
  tab.cancel_touch()
  expect tab.attribute("Mute", "aria-pressed") == "false"
}

test "the picture and the menu let go of a lever, and can be left with that thumb still down" {
  set_time_limit(120s)
  tab = open_game(has_touch_screen: true)
  tab.finger_down(css(".pedal .track"), 20.0, 0.0)
  wait(500ms)
  expect position_of(tab, ".pedal") == 100
  for button in [each("Overhead", "Menu"), "Keep driving"] {
    tap_with_other_thumb(tab, button)
    wait(1500ms)
  }

  expect position_of(tab, ".pedal") == 0
}

test "a double tap with another finger down doesn't press what its first half brought up" {
  set_time_limit(120s)
  tab = open_game(has_touch_screen: true)
  tab.resize(390, 800)
  hold(tab, "up", 500ms)
  for target in ["Menu", "The Drowned Valley"] { tab.click(target) }
  wait(1s)
  give_up = tab.bounding_box("Give up")
  tab.click("Cancel")
  wait(1s)

  // The other finger is down for the first tap, the second or both.
  lake = tab.bounding_box("The Drowned Valley")
  (x, y) = (give_up.x + give_up.width / 2.0, give_up.y + give_up.height / 2.0)
  for (beside, target, box) in [
    (".menu h1", "The Drowned Valley", lake),
    (".confirm", "Give up", give_up),
  ] {
    is_held = each(true, false)
    if is_held { touch(tab, css(beside), 1) }
    tab.finger_down(target, x - box.x, y - box.y, finger: 2)
    tab.finger_up(finger: 2)
    if is_held { tab.finger_up() }
    wait(200ms)
    expect tab.is_visible("Give up this crossing?")
  }

  wait(1s)
  tab.tap("Give up")
  expect tab.is_visible("Tractor")
}
