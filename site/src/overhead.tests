import test_tabs { BrowserTab, TestColor, becomes_true, css, wait }
import ./player {
  Ledger, Progress, at_the_start, color_in_picture, drive_out, fit_apart, hold, ledger, number_in,
  open_game, open_menu, progress, windows,
}

with test_tabs

fn column_of_picture(tab: BrowserTab, east: F64, from: F64) -> List<TestColor> {
  var colors = List<TestColor>()
  for step in 0..12 {
    colors.push(color_in_picture(tab, east, from + F64(step) * 0.2))
  }

  colors
}

fn darkest(colors: [TestColor]) -> Int {
  colors.map(color => color.r).min() else panic("no colors")
}

test "the picture keeps the ruts that were dug, and nothing else changes" {
  set_time_limit(120s)
  tab = open_game()
  tab.press("o")
  expect ledger(tab)
    == Ledger { dug: "0 L", piled: "0 L", drained: "0 L", rescues: "0", planks: "0" }
  (on_route, elsewhere) = (column_of_picture(tab, 31.0, 21.3), column_of_picture(tab, 31.0, 30.0))
  tab.press("o")
  hold(tab, "up", 10s)
  water = number_in(progress(tab).water)
  tab.click("Overhead")
  expect tab.is_visible("The struggle so far")
  expect ledger(tab).dug == ledger(tab).piled and number_in(ledger(tab).dug) > 300
  expect ledger(tab).drained == "{400 - water} L"
  expect darkest(column_of_picture(tab, 31.0, 21.3)) < darkest(on_route) - 15
  expect column_of_picture(tab, 31.0, 30.0) == elsewhere
}

test "the picture's figures and caption tell of a rescue in the clay pit" {
  set_time_limit(120s)
  tab = open_menu()
  tab.click("The Clay Pit")
  hold(tab, "up", 15500ms)
  bogged = Progress {
    time: "0:15",
    to_ramp: "53 m",
    water: "345 L",
    rescues: "0",
    planks: "0 of 2",
  }

  expect progress(tab) == bogged
  tab.press("t")
  wait(9s)
  expect progress(tab)
    == Progress { ..bogged, time: "0:38", to_ramp: "62 m", water: "343 L", rescues: "1" }
  tab.press("o")
  expect ledger(tab)
    == Ledger { dug: "744 L", piled: "744 L", drained: "57 L", rescues: "1", planks: "0" }
  expect tab.name_of(css("#photograph"))
    == "The Clay Pit from above. Still in after 0:38, with 1 rescue and 744 litres of mud moved"
}

test "the picture stops the clock and the car, and the tractor can't be called behind it" {
  set_time_limit(120s)
  tab = open_game()
  hold(tab, "up", 9500ms)
  before = progress(tab)
  expect before.time == "0:09" and tab.count(css(".wheels .soft")) > 0
  tab.press("o")
  tab.press("t")
  wait(3s)
  tab.click("Keep driving")
  expect progress(tab) == before
}

test "on a phone, no button covers the picture" {
  set_time_limit(120s)
  tab = open_game(has_touch_screen: true)
  tab.resize(390, 800)
  tab.click("Overhead")
  expect fit_apart(tab, css("#photograph, .overhead button"), 390, 800)
}

test "in any window, the finished picture and all that's round it fit, and nothing covers another" {
  set_time_limit(6m)
  tab = open_game()
  drive_out(tab)
  wait(2s)
  for (width, height) in windows {
    tab.resize(width, height)
    expect fit_apart(tab, css("#photograph, .overhead button, h2, .ledger"), width, height)
  }
}

test "on the smallest touch screens, a first finish shows its time and has nothing to scroll" {
  set_time_limit(6m)
  tab = open_game(has_touch_screen: true)
  tab.resize(568, 320)
  drive_out(tab)
  expect progress(tab).time == "0:31"
  wait(2s)
  for (width, height) in [(568, 320), (320, 568)] {
    tab.resize(width, height)
    for key in ["o", "o"] { tab.press(key) }
    wait(500ms)
    expect tab.texts(css("h2 .badge, .row button"))
      == ["Your best", "Save picture", "Drive it again", "On to Heron Reservoir"]
    expect tab.count(css(".zoomable-buttons button")) == 3 and tab.count(css(".ledger dd")) == 5
    parts = css("#photograph, .overhead button, h2, .ledger > div")
    expect fit_apart(tab, parts, width, height)
    places = tab.bounding_boxes(parts)
    for way in [-200.0, 200.0] {
      tab.scroll_by(css(".ledger"), 0.0, way)
      expect tab.bounding_boxes(parts) == places
    }
  }
}

test "the picture can be saved, which isn't taken for leaving the crossing" {
  set_time_limit(120s)
  tab = open_game()
  hold(tab, "up", 500ms)
  tab.click("Overhead")
  tab.click("Save picture")

  // The browser encodes the picture in real time, while the test's clock runs far faster than that.
  expect becomes_true(30m, () => not tab.downloads().is_empty())
  [file] = tab.downloads() else panic("there should be one download")
  expect file.name == "out-of-the-lake-bed-pond.png" and file.body[1..4] == "PNG".bytes
  expect (file.body.be32(16), file.body.be32(20)) == (some(2280), some(1350))
  expect tab.browser_messages().is_empty()
}

test "reaching the ramp shows the picture, saves the time, and leads on to the next lake" {
  set_time_limit(6m)
  tab = open_game()
  drive_out(tab)
  time = progress(tab).time
  wait(2s)
  expect tab.texts(css("h2")) == ["Out of the lake bed in {time} Your best"]
  tab.click("On to Heron Reservoir")
  expect progress(tab) == at_the_start("67 m")
  tab.reload()
  expect tab.texts(css(".best")) == ["Best {time} →", "Drive →", "Drive →", "Drive →"]
}

test "a slower finish leaves the best time, and driving it again starts afresh without asking" {
  set_time_limit(6m)
  tab = open_menu()
  tab.store(:local, "records", `{"best":{"pond":20}}`)
  tab.click("Miller’s Pond")
  drive_out(tab)
  wait(2s)
  expect tab.texts(css("h2")) == ["Out of the lake bed in 0:31"]
  tab.click("Drive it again")
  expect tab.count(css("dialog[open]")) == 0 and progress(tab) == at_the_start("65 m")
  tab.press("o")
  expect ledger(tab).dug == "0 L"
  tab.press("o")
  tab.click("Menu")
  expect tab.texts(css(".best")) == ["Best 0:20 →", "Drive →", "Drive →", "Drive →"]
}

test "the clay pit is red, and crossing it on planks leaves prints and a best time" {
  set_time_limit(8m)
  tab = open_menu()
  tab.click("The Clay Pit")
  tab.point_at(css(".pedal .track"), 20.0, 80.0)
  tab.pointer_down()
  var laid = 0
  while tab.count(css(".compass")) > 0 {
    wait(500ms)
    if tab.has_text(css(".advice"), "Pick up the outlined plank") {
      for key in ["p", "p", "l", "l"] { tab.press(key) }
      laid += 2
    }

    expect laid < 20 and not progress(tab).time.starts_with("3:")
  }

  tab.pointer_up()
  time = progress(tab).time
  wait(2s)
  expect laid >= 8 and ledger(tab).rescues == "0" and ledger(tab).planks == "{laid}"
  clay = color_in_picture(tab, 44.0, 34.0)
  expect clay.r > clay.g + 45

  // Where no wheel touched the clay, the prints are paler than the strip between them.
  for east in [26.0, 36.0, 54.0] {
    between = color_in_picture(tab, east, 24.0)
    expect [23.3, 24.7].all(south => color_in_picture(tab, east, south).g > between.g + 10)
  }

  tab.click("Choose a lake")
  expect tab.texts(css(".best")) == ["Drive →", "Drive →", "Drive →", "Best {time} →"]
}
