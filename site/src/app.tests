import test_tabs { TestColor, css, wait }
import ./player {
  at_the_start, color_near_car, fit_apart, hold, metres_left, number_in, open_game, progress,
  windows,
}

with test_tabs

fn is_car_paint(color: TestColor) -> Bool { color.g > color.r + 50 }

test "the car starts on pale crust, with dark silt to the south-east" {
  set_time_limit(120s)
  tab = open_game()
  expect color_near_car(tab, -2.0, -5.0).r > 160
  expect color_near_car(tab, 9.0, 7.0).r < 140
}

test "the view follows the car into the silt, where it leaves ruts" {
  set_time_limit(120s)
  tab = open_game()
  hold(tab, each("up", "w"), 10s)
  expect is_car_paint(color_near_car(tab, 1.1, -0.05))
  untouched = color_near_car(tab, -1.2, -3.0)
  expect untouched.r < 125
  expect color_near_car(tab, -4.0, -0.15) != untouched
}

// The full car weighs 1,280 kg, with 45% of that in front, and crust gives 68% of a load as grip.
test "the dashboard starts with a full car on crust, and waits for the pedal" {
  set_time_limit(120s)
  tab = open_game()
  hold(tab, "left", 2s)
  expect progress(tab) == at_the_start("65 m")
  expect tab.texts(css(".wheels .name")) == ["Front left", "Front right", "Rear left", "Rear right"]
  expect tab.texts(css(".footing")) == ["Crust", "Crust", "Crust", "Crust"]
  (front, rear) = ("288 kg · 1921 N grip", "352 kg · 2348 N grip")
  expect tab.texts(css(".figures")) == [front, front, rear, rear]
}

test "at full throttle the rear wheels spin and dig themselves in, and the water runs out" {
  set_time_limit(120s)
  tab = open_game()
  hold(tab, "up", 14500ms)
  expect progress(tab).time == "0:14" and 35 < metres_left(tab) < 42
  expect tab.texts(css(".spinning .name")) == ["Rear left", "Rear right"]
  expect tab.texts(css(".spinning .footing")).all(text => text.starts_with("Silt 2"))
  expect tab.texts(css(".advice")) == ["Wheelspin is digging you in. Ease off!"]
  litres = number_in(progress(tab).water)
  expect litres < 370 and tab.texts(css(".figures")).sum(number_in) == 880 + litres
}

test "the down key reverses" {
  set_time_limit(120s)
  tab = open_game()
  hold(tab, each("down", "s"), 2s)
  expect metres_left(tab) > 66
}

test "a key is let go when the window loses the focus" {
  set_time_limit(120s)
  tab = open_game()
  tab.key_down("up")
  wait(1s)
  tab.hide()
  tab.show()
  wait(4s)
  expect metres_left(tab) > 59
}

test "in any window the instruments fit, and none covers another" {
  set_time_limit(120s)
  tab = open_game()

  // The advice and the wheels' readings are at their longest once the car is stuck.
  if each(false, true) {
    hold(tab, "up", 15s)
    wait(4s)
  }

  for (width, height) in windows {
    tab.resize(width, height)
    expect fit_apart(tab, css(".panel"), width, height)
  }
}

test "no clicking about breaks the page" {
  set_time_limit(120s)
  tab = open_game()
  hold(tab, "up", 1s)
  tab.set_frame_rate(2)
  tab.run_random_steps(25)
}
