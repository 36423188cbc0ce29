import test_tabs { BrowserTab, TestColor, css, wait }
import ./player {
  called_off, color_in_picture, color_near_car, fit_apart, hold, ledger, metres_left, number_in,
  open_bogged, open_game, position_of, progress, too_late, windows,
}

with test_tabs

test "the tractor hauls a bogged car to firm ground, once, and adds twenty seconds" {
  set_time_limit(120s)
  tab = open_game()
  hold(tab, "up", 10200ms)
  bogged_at = metres_left(tab)
  tab.press("t")
  wait(1400ms)

  // The tractor's red bonnet is six metres back along the car's tracks.
  bonnet = color_near_car(tab, -6.3, 0.95)
  expect bonnet.r > bonnet.g + 90
  wait(300ms)
  tab.click("Tractor")
  expect tab.is_visible(too_late)
  wait(4200ms)
  expect progress(tab).time == "0:30"
  expect progress(tab).rescues == "1" and metres_left(tab) > bogged_at + 8
  expect tab.count(css(".wheels .soft")) == 0
  tab.click("Overhead")
  expect ledger(tab).rescues == "1"
  expect tab.name_of(css("#photograph")).contains("Still in after 0:30, with 1 rescue and")
}

test "a rescued car waits for the pedal, with the clock running and the crossing under way" {
  set_time_limit(120s)
  tab = open_game()
  hold(tab, "up", 10200ms)
  tab.press("t")
  wait(7s)
  (set_down, ground) = (progress(tab), color_near_car(tab, 0.0, -3.0))
  hold(tab, "right", 3s)
  expect position_of(tab, ".steering") == 100
  expect color_near_car(tab, 0.0, -3.0) == ground and tab.count(css(".wheels .soft")) == 0
  expect (set_down.time, progress(tab).time) == ("0:30", "0:33")

  tab.press("t")
  expect tab.is_visible("All four wheels are on firm ground already.")
    and progress(tab).rescues == "1"
  tab.click("Menu")
  tab.click("Heron Reservoir")
  expect tab.is_visible("Give up this crossing?")
  tab.click("Cancel")
  tab.click("Keep driving")
  hold(tab, "down", 3s)
  expect metres_left(tab) > number_in(set_down.to_ramp)
}

test "the tractor doesn't come to a car on firm ground, and the page says why" {
  set_time_limit(120s)
  tab = open_game()
  hold(tab, "up", 500ms)
  tab.click("Tractor")
  expect tab.is_visible("All four wheels are on firm ground already.")
  expect progress(tab).time == "0:00" and progress(tab).rescues == "0"
}

fn dim_buttons(tab: BrowserTab) -> List<Text> {
  labels: List<Text> = ["Pick up", "Lay"]
  labels.filter(label => tab.attribute(label, "aria-disabled") == "true")
}

fn load_beyond_water(tab: BrowserTab) -> Int {
  tab.texts(css(".figures")).sum(number_in) - number_in(progress(tab).water)
}

test "planks are picked up and laid by key or by button, at two seconds each" {
  set_time_limit(120s)
  tab = open_bogged()
  expect dim_buttons(tab) == ["Lay"] and progress(tab).time == "0:15"
  tab.press("p")
  expect dim_buttons(tab).is_empty() and progress(tab).planks == "1 of 2"
  tab.click("Pick up")
  expect dim_buttons(tab) == ["Pick up"] and progress(tab).planks == "2 of 2"
  tab.press("p")
  expect tab.is_visible("The roof is full.")
  expect progress(tab).time == "0:19" and load_beyond_water(tab) == 920

  tab.press("l")
  tab.click("Lay")
  expect tab.texts(css(".footing")) == ["Plank", "Plank", "Plank", "Plank"]
  expect dim_buttons(tab) == ["Pick up", "Lay"] and progress(tab).planks == "0 of 2"
  for key in ["t", "l", "p"] { tab.press(key) }
  expect tab.is_visible("All four wheels are on firm ground already.")
  expect tab.is_visible("The roof is empty.")
    and tab.is_visible("There’s no free plank within 8 m.")
  expect progress(tab).time == "0:23" and load_beyond_water(tab) == 880
  tab.press("o")
  expect tab.texts(css(".ledger div:last-child > *")) == ["Planks laid", "2"]
}

test "a dim button says why, in words that cover no button or lever in any window" {
  set_time_limit(120s)
  tab = open_game()
  tab.click("Lay")
  expect tab.is_visible("Touch the pedal first, to begin the crossing.")
  for _ in 0..2 { tab.click("Pick up") }
  expect progress(tab).time == "0:00" and progress(tab).planks == "0 of 2"
  for (width, height) in windows {
    tab.resize(width, height)
    expect fit_apart(tab, css(".toast, button.panel, .steering, .pedal"), width, height)
  }
}

test "no plank is picked up at speed, and that costs no time" {
  set_time_limit(120s)
  tab = open_game()
  tab.key_down("up")
  wait(2500ms)
  tab.press("p")
  expect tab.is_visible("The car is going too fast for moving planks.")
  expect progress(tab).time == "0:02" and progress(tab).planks == "0 of 2"
}

test "holding down Enter on a plank's button is one press" {
  set_time_limit(120s)
  tab = open_game()
  hold(tab, "up", 15200ms)
  tab.focus("Pick up")
  tab.key_down("enter")
  for _ in 0..5 {
    wait(100ms)
    tab.key_repeat("enter")
  }

  tab.key_up("enter")
  expect progress(tab).time == "0:17" and progress(tab).planks == "1 of 2"
}

test "no plank is moved from behind the picture or the menu" {
  set_time_limit(120s)
  tab = open_bogged()
  tab.press("p")
  wait(4s)
  expect tab.is_visible("Stuck? Lay a plank under the wheels, rock it, or call the tractor.")
  before = progress(tab)
  for (screen, key) in [("Overhead", "p"), ("Overhead", "l"), ("Menu", "p"), ("Menu", "l")] {
    tab.click(screen)
    tab.press(key)
    tab.click("Keep driving")
    expect progress(tab) == before
  }
}

fn time_and_rescues(tab: BrowserTab) -> List<Text> { [progress(tab).time, progress(tab).rescues] }

fn is_red(color: TestColor) -> Bool { color.r > color.g + 90 }

// The flag of a car that's bogged in the pond shows just north of its roof.
fn picture_has_flag(tab: BrowserTab) -> Bool { is_red(color_in_picture(tab, 39.8, 20.25)) }

test "a second press calls the tractor off, and leaves no time, rescue or flag" {
  set_time_limit(120s)
  tab = open_bogged(window: (1280, 800))
  tab.press("t")
  expect time_and_rescues(tab) == ["0:35", "1"] and tab.texts(css(".tractor")) == ["Call off T"]
  tab.press("o")
  expect picture_has_flag(tab)
  tab.press("o")
  wait(500ms)
  tab.press("t")
  expect time_and_rescues(tab) == ["0:15", "0"] and tab.texts(css(".tractor")) == ["Tractor T"]
  expect tab.is_visible(called_off)
  tab.press("o")
  expect not picture_has_flag(tab) and ledger(tab).rescues == "0"
  expect tab.name_of(css("#photograph")).contains("Still in after 0:15, with no help and")
}

test "the player has the car back while the tractor is seen driving away" {
  set_time_limit(120s)
  tab = open_bogged()
  tab.press("t")
  wait(500ms)
  for key in ["t", "p", "p"] { tab.press(key) }
  expect progress(tab).time == "0:19" and progress(tab).planks == "2 of 2"

  // The tractor's bonnet is six metres back along the car's tracks, and then nine.
  wait(1s)
  expect is_red(color_near_car(tab, -6.3, 0.95)) and not is_red(color_near_car(tab, -8.6, 1.2))
  expect not tab.has_text(css(".advice"), "The tractor is taking you")
  wait(200ms)
  expect is_red(color_near_car(tab, -8.6, 1.2)) and not is_red(color_near_car(tab, -6.3, 0.95))
  wait(3800ms)
  expect progress(tab).time == "0:24" and not is_red(color_near_car(tab, -8.6, 1.2))
}

test "the tractor can be called again at once, and then no notice says that it's called off" {
  set_time_limit(120s)
  tab = open_bogged()
  for target in ["Tractor", "Call off"] { tab.click(target) }
  expect tab.is_visible(called_off)
  tab.click("Tractor")
  expect time_and_rescues(tab) == ["0:35", "1"] and not tab.is_visible(called_off)

  // The car has been set down by now, and the tractor is leaving.
  wait(6s)
  tab.press("t")
  expect time_and_rescues(tab) == ["0:35", "1"] and tab.is_visible(too_late)
}

test "holding down T, or Enter on the tractor's button, is one press" {
  set_time_limit(120s)
  tab = open_bogged()
  key = each("t", "enter")
  tab.focus("Tractor")
  tab.key_down(key)
  for _ in 0..5 {
    wait(200ms)
    tab.key_repeat(key)
    expect time_and_rescues(tab) == ["0:35", "1"] and tab.is_visible("Call off")
  }

  tab.key_up(key)
  tab.press(key)
  expect time_and_rescues(tab) == ["0:15", "0"]
}

test "the tractor isn't called off from behind the picture or the menu, and waits for them" {
  set_time_limit(120s)
  tab = open_bogged()
  tab.press("t")
  for screen in ["Overhead", "Menu"] {
    tab.click(screen)
    tab.press("t")
    wait(2s)
    tab.click("Keep driving")
    expect time_and_rescues(tab) == ["0:35", "1"] and tab.is_visible("Call off")
  }
}

fn tractor_icon(tab: BrowserTab) -> Text {
  tab.attribute(css(".tractor path:first-of-type"), "d") else panic("the button has no icon")
}

test "in any window two taps call and call off, on a button that stays put and looks different" {
  set_time_limit(120s)
  tab = open_game(has_touch_screen: true)
  hold(tab, "up", 10s)
  for (width, height) in windows {
    tab.resize(width, height)
    (place, icon) = (tab.bounding_box("Tractor"), tractor_icon(tab))
    tab.tap("Tractor")
    wait(300ms)
    expect tab.bounding_box("Call off") == place and fit_apart(tab, css(".panel"), width, height)
    expect tractor_icon(tab) != icon and tab.is_visible(css(".coming"))
    expect time_and_rescues(tab) == ["0:30", "1"]
    tab.tap("Call off")
    expect tab.bounding_box("Tractor") == place and time_and_rescues(tab) == ["0:10", "0"]
    expect fit_apart(tab, css(".toast, button.panel, .steering, .pedal"), width, height)
  }
}

test "a key goes by its driving place, then by its letter, and then by its place" {
  (key, by_letter) = each(
    ("p", some(Command.pick_up)),
    ("L", some(Command.lay)),
    ("t", some(Command.tractor)),
    ("O", some(Command.overhead)),
    ("m", some(Command.mute)),
    ("r", none),
    ("щ", none),
    ("з", none),
    ("д", none),
    (",", none),
    ("Dead", none),
  )
  (code, by_place) = each(
    ("KeyP", some(Command.pick_up)),
    ("KeyL", some(Command.lay)),
    ("KeyT", some(Command.tractor)),
    ("KeyO", some(Command.overhead)),
    ("KeyM", some(Command.mute)),
    ("KeyK", none),
  )
  event = KeyEvent { key, code, shift: each(false, true) }
  expect command_for(event) == if by_letter is none { by_place } else { by_letter }
  expect command_for(KeyEvent { ..event, code: "KeyS" }) is none
}

expect [false, true].map(shift => command_for(KeyEvent { key: "Escape", code: "Escape", shift }))
  == [some(Command.menu), none]

test "muting is remembered, and a key that's held down toggles it only once" {
  set_time_limit(120s)
  tab = open_game()
  expect tab.attribute("Mute", "aria-pressed") == "false"
  tab.key_down("m")
  tab.key_repeat("m")
  tab.key_up("m")
  tab.reload()
  tab.click("Miller’s Pond")
  expect tab.attribute("Mute", "aria-pressed") == "true"
}

test "on every screen, holding a command's key down does no more than pressing it" {
  set_time_limit(120s)
  tab = open_game()
  hold(tab, "up", 500ms)
  clicks: List<Text> = each([], ["Overhead"], ["Menu"], ["Menu", "Heron Reservoir"])
  for target in clicks { tab.click(target) }
  for command in Command.all {
    tab.key_down(command.keys)
    after_press = tab.screen()
    for _ in 0..2 {
      tab.key_repeat(command.keys)
      expect tab.screen() == after_press
    }

    tab.key_up(command.keys)
  }
}
