import test_tabs
import ./player { hold, open_game }

with test_tabs

test "no clicking about breaks the page" {
  set_time_limit(120s)
  tab = open_game()
  hold(tab, "up", 1s)
  tab.set_frame_rate(2)
  tab.run_random_steps(25)
}
