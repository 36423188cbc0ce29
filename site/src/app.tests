import test_tabs { css, wait }
import ./player { at_the_start, drive_out, hold, open_game, progress }

with test_tabs

test "the first lake goes as README.md says, with or without a pause in the mud" {
  set_time_limit(6m)
  tab = open_game()
  expect progress(tab) == at_the_start("65 m")
  hold(tab, "up", 15s)
  wait(each(0s, 5s))
  expect progress(tab).to_ramp == "39 m"
  for key in ["p", "p", "l", "l"] { tab.press(key) }
  expect tab.texts(css(".footing")) == ["Plank", "Plank", "Plank", "Plank"]
  drive_out(tab)
  wait(2s)
  expect tab.is_visible(css("#photograph"))
}

test "no clicking about breaks the page" {
  set_time_limit(120s)
  tab = open_game()
  hold(tab, "up", 1s)
  tab.set_frame_rate(2)
  tab.run_random_steps(25)
}
