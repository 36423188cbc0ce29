import test_tabs { BrowserTab, TestColor, css, open_tab, wait }

with test_tabs

// In a window of this size, a metre is 40 pixels.
fn open_game() -> BrowserTab {
  tab = open_tab("/")
  tab.resize(960, 960)
  tab.set_frame_rate(10)
  wait(300ms)
  tab
}

fn hold(tab: BrowserTab, key: Str, time: Duration) {
  tab.key_down(key)
  wait(time)
  tab.key_up(key)
}

// The color of the stage, so many metres east and south of the middle of the car.
fn color_near_car(tab: BrowserTab, east: F64, south: F64) -> TestColor {
  tab.color_at(css(".stage"), 394.7 + east * 40.0, 440.0 + south * 40.0)
}

fn is_car_paint(color: TestColor) -> Bool { color.g > color.r + 50 }

test "the car starts on pale crust, with dark silt to the south-east" {
  tab = open_game()
  expect color_near_car(tab, -2.0, -5.0).r > 160
  expect color_near_car(tab, 9.0, 7.0).r < 140
}

test "the view follows the car into the silt, where it leaves ruts" {
  set_time_limit(120s)
  tab = open_game()
  hold(tab, each("up", "w"), 10s)
  expect is_car_paint(color_near_car(tab, 1.1, -0.05))
  untouched = color_near_car(tab, -1.2, -3.0)
  expect untouched.r < 125
  expect color_near_car(tab, -4.0, -0.15) != untouched
}
