import test_tabs { css, wait }
import ./player {
  at_the_start, color_near_car, drive_out, hold, metres_left, open_game, open_menu, position_of,
  progress,
}

with test_tabs

test "the first screen offers four lakes, and Enter starts the first" {
  set_time_limit(120s)
  tab = open_menu()
  expect tab.texts(css(".lakes strong"))
    == ["Miller’s Pond", "Heron Reservoir", "The Drowned Valley", "The Clay Pit"]
  expect not tab.is_visible("Keep driving")
  expect tab.has_text(css(".how"), "The roof holds two, and each move adds 2 seconds.")
  expect tab.has_text(css(".how"), "or its button again before it hooks on.")
  tab.press("enter")
  hold(tab, "up", 2s)
  expect metres_left(tab) < 64
}

test "the menu pauses the game, and lets go of a key that was down" {
  set_time_limit(120s)
  tab = open_game()
  tab.key_down("up")
  wait(1500ms)
  before = progress(tab)
  tab.press("escape")
  tab.key_up("up")
  wait(3s)
  tab.click("Keep driving")
  expect progress(tab) == before
  wait(1500ms)
  expect position_of(tab, ".pedal") == 0
}

test "the game stays paused if Escape is held down" {
  set_time_limit(120s)
  tab = open_game()
  hold(tab, "up", 1500ms)
  tab.key_down("escape")
  tab.key_repeat("escape")
  tab.key_up("escape")
  wait(3s)
  tab.click("Keep driving")
  expect progress(tab).time == "0:01"
}

test "a crossing is only given up after asking, and the next has a fresh lake bed" {
  set_time_limit(120s)
  tab = open_game()
  pond_silt = color_near_car(tab, 9.0, 7.0)
  hold(tab, "up", 1500ms)
  tab.click("Menu")
  tab.click("The Drowned Valley")
  tab.click("Cancel")
  tab.click("Keep driving")
  expect progress(tab).time == "0:01"
  tab.click("Menu")
  tab.click("The Drowned Valley")
  tab.click("Give up")
  wait(300ms)
  expect progress(tab) == at_the_start("68 m")

  // The pond has crust here, and the valley has silt.
  expect color_near_car(tab, 11.0, -6.0).r < 140
  tab.click("Menu")
  tab.click("Miller’s Pond")
  wait(300ms)
  expect color_near_car(tab, 11.0, -6.0).r > 140 and color_near_car(tab, 9.0, 7.0) == pond_silt
}

test "a finished crossing's picture is only left behind after asking, and the menu leads to it" {
  set_time_limit(6m)
  tab = open_game()
  drive_out(tab)
  time = progress(tab).time

  // The menu is opened before the picture has come up.
  tab.click("Menu")
  wait(2s)
  tab.click("Heron Reservoir")
  tab.click("Cancel")
  tab.click("See the picture")
  expect tab.texts(css("h2")) == ["Out of the lake bed in {time} Your best"]

  tab.press("escape")
  tab.click("Menu")
  tab.click("Heron Reservoir")
  tab.click("Leave it")
  expect progress(tab) == at_the_start("67 m")
}

test "best times are shown beside their lakes, and damaged ones are ignored" {
  set_time_limit(120s)
  tab = open_menu()
  tab.store(:local, "records", `{"best":{"reservoir":125}}`)
  expect tab.texts(css(".best")) == ["Drive →", "Best 2:05 →", "Drive →", "Drive →"]
  tab.store(:local, "records", `{"best":{"valley":70,"clay_pit":65}}`)
  expect tab.texts(css(".best")) == ["Drive →", "Drive →", "Best 1:10 →", "Best 1:05 →"]
  tab.store(:local, "records", `{"best":{"reservoir":-1}}`)
  tab.reload()
  expect tab.texts(css(".best")) == ["Drive →", "Drive →", "Drive →", "Drive →"]
}
