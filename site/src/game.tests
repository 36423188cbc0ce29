import test_tabs { BrowserTab, wait }
import ./player { drive_out, hold, open_game, open_menu }

with test_tabs

fn asks_before_reload(tab: BrowserTab) -> Bool {
  tab.reload()
  tab.browser_messages() == ["Leave site?"]
}

test "leaving asks nothing at the first menu, or before the pedal is touched" {
  set_time_limit(120s)
  tab = open_menu()
  if each(false, true) {
    tab.click("Miller’s Pond")
    hold(tab, "left", 500ms)
  }

  expect not asks_before_reload(tab)
}

test "leaving asks while driving, and in the menu or the picture partway through" {
  set_time_limit(120s)
  tab = open_game()
  hold(tab, "up", 500ms)
  clicks: List<Text> = each([], ["Menu"], ["Overhead"])
  for target in clicks { tab.click(target) }
  expect asks_before_reload(tab)
}

test "leaving asks during a rescue, and while the rescued car waits" {
  set_time_limit(120s)
  tab = open_game()
  hold(tab, "up", 8s)
  tab.press("t")
  wait(each(2s, 9s))
  expect asks_before_reload(tab)
}

test "leaving asks nothing once a crossing has been given up" {
  set_time_limit(120s)
  tab = open_game()
  hold(tab, "up", 500ms)
  for target in ["Menu", "Heron Reservoir", "Give up"] { tab.click(target) }
  expect not asks_before_reload(tab)
}

test "leaving a finished crossing only asks once its picture has been closed" {
  set_time_limit(6m)
  tab = open_game()
  drive_out(tab)
  wait(2s)
  is_closed = each(false, true)
  if is_closed { tab.press("escape") }
  expect asks_before_reload(tab) == is_closed
}
