import test_tabs { css, open_tab, wait }

with test_tabs

test "the crust is pale, and the silt is dark" {
  tab = open_tab("/")
  tab.resize(960, 960)
  wait(100ms)
  expect tab.color_at(css(".stage"), 400.0, 200.0).r > 160
  expect tab.color_at(css(".stage"), 860.0, 760.0).r < 140
}

test "the car is drawn where it starts, with a plank lying ahead of it" {
  tab = open_tab("/")
  tab.resize(960, 960)
  wait(100ms)
  bonnet = tab.color_at(css(".stage"), 522.0, 481.0)
  expect bonnet.g > bonnet.r + 50
  expect tab.color_at(css(".stage"), 740.0, 280.0).r < 185
}
