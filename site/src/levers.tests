import test_tabs { css, wait }
import ./player {
  color_near_car, drive_out, fit_apart, hold, metres_left, open_game, percent_green, position_of,
  progress, windows,
}

with test_tabs

const pedal_track = ".pedal .track"
const steering_track = ".steering .track"

test "the pedal goes where it's dragged, even past its end, and springs back" {
  set_time_limit(120s)
  tab = open_game()
  tab.point_at(css(pedal_track), 20.0, 56.0)
  wait(300ms)
  expect position_of(tab, ".pedal") == 0
  tab.pointer_down()
  wait(2s)
  expect position_of(tab, ".pedal") == 50 and metres_left(tab) < 64
  tab.point_at(css(pedal_track), -100.0, 260.0)
  wait(500ms)
  expect position_of(tab, ".pedal") == -100
  tab.pointer_up()
  wait(1500ms)
  expect position_of(tab, ".pedal") == 0
}

test "two thumbs work both levers, and an interruption lets go of them" {
  set_time_limit(120s)
  tab = open_game(has_touch_screen: true)
  tab.finger_down(css(pedal_track), 20.0, 56.0)
  tab.finger_down(css(steering_track), 38.0, 20.0, finger: 2)
  wait(500ms)
  expect position_of(tab, ".pedal") == 50 and position_of(tab, ".steering") == -50
  tab.cancel_touch()
  wait(1500ms)
  expect position_of(tab, ".pedal") == 0 and position_of(tab, ".steering") == 0
}

test "the keys move the levers too" {
  set_time_limit(120s)
  tab = open_game()
  hold(tab, each("right", "d"), 600ms)
  expect position_of(tab, ".steering") == 100
}

test "the pedal's green band shrinks in the silt, and the knob shows when it's past that" {
  set_time_limit(120s)
  tab = open_game()
  expect tab.bounding_box(css(".safe.ahead")).height == 112.0 and tab.count(css(".over")) == 0
  hold(tab, "up", 12s)

  // A rear wheel has about 330 kg on silt that gives 23%, less a quarter since it's spinning,
  // against the engine's 2,000 N.
  expect 25.0 < percent_green(tab, ".safe.ahead") < 31.0
  expect tab.count(css(".over")) == 1

  // The gauge below the car is 2.6 m long, so it turns from green to red 0.6 m left of its middle.
  (green, red) = (color_near_car(tab, -0.75, 2.6), color_near_car(tab, -0.4, 2.6))
  expect green.g > green.r + 40 and red.r > red.g + 40
}

test "once the car is out, the levers and the tractor give way to the picture and the menu" {
  set_time_limit(6m)
  tab = open_game()
  tab.resize(390, 800)
  (steering, pedal) = (tab.bounding_box(css(".steering")), tab.bounding_box(css(".pedal")))
  expect tab.is_visible("Tractor") and not tab.is_visible("See the picture")
  drive_out(tab)
  wait(2s)
  tab.press("escape")
  expect tab.count(css(".track")) == 0 and not tab.is_visible("Tractor")
  finished = progress(tab)
  tab.press("t")
  expect tab.is_visible("The car is out, and needs no tractor.") and progress(tab) == finished
  wait(4s)
  expect tab.bounding_box("See the picture").overlaps(steering)
  expect tab.bounding_box("Choose a lake").overlaps(pedal)

  for (width, height) in windows {
    tab.resize(width, height)
    expect fit_apart(tab, css(".panel"), width, height)
  }

  tab.click("See the picture")
  expect tab.is_visible(css("#photograph"))
  tab.press("o")
  tab.click("Choose a lake")
  expect tab.is_visible("Heron Reservoir")
}
