import test_tabs { BrowserTab, css, wait }
import ./player { color_in_picture, color_near_car, hold, open_menu }

with test_tabs

// With the steering a tenth of the way to the right, the car runs over the valley's first planks.
fn open_valley() -> BrowserTab {
  tab = open_menu()
  tab.click("The Drowned Valley")
  tab.point_at(css(".steering .track"), 84.0, 20.0)
  tab.pointer_down()
  wait(500ms)
  tab
}

test "mud that's thrown onto a plank shows there, in play and in the picture" {
  set_time_limit(120s)
  tab = open_valley()
  hold(tab, "up", 20s)
  tab.press("t")
  wait(9s)

  // The car is set down at about (13.5, 23). The plank's red is 154, and mud's is under 110.
  expect color_near_car(tab, 8.2, 5.9).r < 110 and color_near_car(tab, 6.4, 5.5).r > 130
  tab.press("o")
  expect color_in_picture(tab, 21.7, 28.9).r < 110 and color_in_picture(tab, 19.9, 28.5).r > 130
}
