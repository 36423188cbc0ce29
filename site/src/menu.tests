import test_tabs { css, wait }
import ./player { color_near_car, hold, metres_left, open_game, open_menu, progress }

with test_tabs

test "the first screen offers three lakes, and Enter starts the first" {
  set_time_limit(120s)
  tab = open_menu()
  expect tab.texts(css(".lakes strong"))
    == ["Miller’s Pond", "Heron Reservoir", "The Drowned Valley"]
  expect not tab.is_visible("Keep driving")
  tab.press("enter")
  hold(tab, "up", 2s)
  expect metres_left(tab) < 64
}

test "the menu pauses the game, and lets go of a key that was down" {
  set_time_limit(120s)
  tab = open_game()
  tab.key_down("up")
  wait(1500ms)
  before = progress(tab)
  tab.press("escape")
  tab.key_up("up")
  wait(3s)
  tab.click("Keep driving")
  expect progress(tab) == before
  wait(1500ms)
  expect tab.attribute(css(".pedal .track"), "aria-valuenow") == "0"
}

test "a crossing is only given up after asking, and the next has a fresh lake bed" {
  set_time_limit(120s)
  tab = open_game()
  pond_silt = color_near_car(tab, 9.0, 7.0)
  hold(tab, "up", 1500ms)
  tab.click("Menu")
  tab.click("The Drowned Valley")
  tab.click("Cancel")
  tab.click("Keep driving")
  expect progress(tab)[0] == "0:01"
  tab.click("Menu")
  tab.click("The Drowned Valley")
  tab.click("Give up")
  wait(300ms)
  expect progress(tab) == ["0:00", "68 m", "400 L", "0"]

  // The pond has crust here, and the valley has silt.
  expect color_near_car(tab, 11.0, -6.0).r < 140
  tab.click("Menu")
  tab.click("Miller’s Pond")
  wait(300ms)
  expect color_near_car(tab, 11.0, -6.0).r > 140 and color_near_car(tab, 9.0, 7.0) == pond_silt
}

test "best times are shown beside their lakes, and damaged ones are ignored" {
  set_time_limit(120s)
  tab = open_menu()
  tab.store(:local, "records", `{"best":{"reservoir":125}}`)
  expect tab.texts(css(".best")) == ["Drive →", "Best 2:05 →", "Drive →"]
  tab.store(:local, "records", `{"best":{"reservoir":-1}}`)
  tab.reload()
  expect tab.texts(css(".best")) == ["Drive →", "Drive →", "Drive →"]
}
