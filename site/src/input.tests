import test_tabs { wait }
import ./player { hold, metres_left, open_game }

with test_tabs

test "the down key reverses" {
  set_time_limit(120s)
  tab = open_game()
  hold(tab, each("down", "s"), 2s)
  expect metres_left(tab) > 66
}

test "a key is let go when the window loses the focus" {
  set_time_limit(120s)
  tab = open_game()
  tab.key_down("up")
  wait(1s)
  tab.hide()
  tab.show()
  wait(4s)
  expect metres_left(tab) > 59
}
