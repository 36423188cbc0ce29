import test_tabs { BoundingBox, BrowserTab, css, wait }
import ./picture/camera { Camera }
import ./player {
  at_the_start, drive_out, fit_apart, hold, metres_left, number_in, open_game, open_menu, progress,
  windows,
}
import ./rules/chassis { Wheel }
import ./rules/crossing { Crossing }
import ./rules/grid { Point, point }
import ./rules/lakes { Lake }
import ./twin { Steering, drive_both }

with test_tabs

// The full car weighs 1,280 kg, with 45% of that in front, and crust gives 68% of a load as grip.
test "the dashboard starts with a full car on crust, and waits for the pedal" {
  set_time_limit(120s)
  tab = open_game()
  hold(tab, "left", 2s)
  expect progress(tab) == at_the_start("65 m")
  expect tab.texts(css(".wheels .name")) == ["Front left", "Front right", "Rear left", "Rear right"]
  expect tab.texts(css(".footing")) == ["Crust", "Crust", "Crust", "Crust"]
  (front, rear) = ("288 kg · 1921 N grip", "352 kg · 2348 N grip")
  expect tab.texts(css(".figures")) == [front, front, rear, rear]
}

test "at full throttle the rear wheels spin and dig themselves in, and the water runs out" {
  set_time_limit(120s)
  tab = open_game()
  hold(tab, "up", 14500ms)
  expect progress(tab).time == "0:14" and 35 < metres_left(tab) < 42
  expect tab.texts(css(".spinning .name")) == ["Rear left", "Rear right"]
  expect tab.texts(css(".spinning .footing")).all(text => text.starts_with("Silt 2"))
  expect tab.texts(css(".advice")) == ["Wheelspin is digging you in. Ease off!"]
  litres = number_in(progress(tab).water)
  expect litres < 370 and tab.texts(css(".figures")).sum(number_in) == 880 + litres
}

test "in any window the instruments fit, and none covers another" {
  set_time_limit(120s)
  tab = open_game()

  // The advice and the wheels' readings are at their longest once the car is stuck.
  if each(false, true) {
    hold(tab, "up", 15s)
    wait(4s)
  }

  for (width, height) in windows {
    tab.resize(width, height)
    expect fit_apart(tab, css(".panel"), width, height)
  }
}

// A part of the car or its gauge, which reaches `half` each way from a point, in metres.
data Part { at: Point, half: Point }

// The gauge floats 2.6 m south of the car's middle.
fn gauge_of(car: Point) -> Part { Part { at: car + point(0.0, 2.6), half: point(1.38, 0.28) } }

fn Part.on_screen(self, camera: Camera) -> BoundingBox {
  (corner, size) = ((@at - @half - camera.area().from) * camera.scale, @half * 2.0 * camera.scale)
  BoundingBox { x: corner.x, y: corner.y, width: size.x, height: size.y }
}

fn Part.is_in_sight(self, camera: Camera, panels: [BoundingBox]) -> Bool {
  box = @on_screen(camera)
  0.0 <= box.x <= camera.size.x - box.width
    and 0.0 <= box.y <= camera.size.y - box.height
    and not panels.any(panel => panel.overlaps(box))
}

fn bog_by_the_bank(tab: BrowserTab, turn: Steering) -> Crossing {
  tab.click("Heron Reservoir")
  var twin = Crossing(Lake.reservoir.terrain())
  drive_both(tab, edit twin, 3500ms, is_floored: true, steering: turn)
  drive_both(tab, edit twin, 6500ms, is_floored: true)
  drive_both(tab, edit twin, 4s)
  twin
}

test "a car that's bogged by the south bank or the north one can be seen, and so can its gauge" {
  set_time_limit(120s)
  tab = open_menu(has_touch_screen: true)
  (turn, metres) = each((Steering.right, 57), (Steering.left, 61))
  car = bog_by_the_bank(tab, turn).car.pose
  expect metres_left(tab) == metres
  for (width, height) in [(390, 800), (320, 568), (800, 600)] {
    tab.resize(width, height)
    wait(200ms)
    camera = Camera.following(car.at, point(F64(width), F64(height)))
    panels = tab.bounding_boxes(css(".panel"))
    for wheel in Wheel.all {
      expect Part { at: car.place_of(wheel), half: point(0.39, 0.39) }.is_in_sight(camera, panels)
    }

    expect gauge_of(car.at).is_in_sight(camera, panels)

    // The gauge's red end is drawn just where that was worked out.
    gauge = gauge_of(car.at).on_screen(camera)
    red = tab.color_at(css(".stage"), gauge.x + gauge.width * 0.9, gauge.y + gauge.height / 2.0)
    expect (red.r, red.g, red.b) == (143, 58, 36)

    // Beyond the bank there's grass or a tree, right to the window's edge.
    y = if turn == :right { F64(height - 1) } else { 0.0 }
    for x in 0..width by 40 {
      land = tab.color_at(css(".stage"), F64(x), y)
      expect land.g > land.r and land.g > land.b + 15
    }
  }
}

// However the car is turned or steered, no part of a tyre is farther than this from its middle.
const wheels_reach = 1.78

// Whether the wheels would be in sight with the car at every second metre of the map, and with them
// its gauge, if that's asked for.
fn is_car_always_in_sight(tab: BrowserTab, width: Int, height: Int, with_gauge: Bool) -> Bool {
  tab.resize(width, height)
  panels = tab.bounding_boxes(css(".panel"))
  for east in 0..=88 by 2 {
    for south in 0..=48 by 2 {
      car = point(F64(east), F64(south))
      camera = Camera.following(car, point(F64(width), F64(height)))
      wheels = Part { at: car, half: point(wheels_reach, wheels_reach) }
      if not wheels.is_in_sight(camera, panels) { return false }
      if with_gauge and not gauge_of(car).is_in_sight(camera, panels) { return false }
    }
  }

  true
}

// The tightest window of each layout in layouts.css, and two very large ones.
const other_windows = [
  (351, 568), (568, 520), (568, 521), (760, 521), (761, 521), (1040, 521), (1041, 521), (1200, 320),
  (1920, 1080), (3440, 1440),
]

fn expect_car_always_in_sight(tab: BrowserTab, advice: Str) {
  expect tab.has_text(css(".advice"), advice)
  for (width, height) in windows { expect is_car_always_in_sight(tab, width, height, true) }
  for (width, height) in other_windows { expect is_car_always_in_sight(tab, width, height, false) }
  tab.resize(568, 320)
}

test "wherever the car is, in any window and under the longest advice, the dashboard is clear of it" {
  set_time_limit(3m)
  tab = open_game(has_touch_screen: each(false, true))
  expect_car_always_in_sight(tab, "It starts!")
  hold(tab, "up", 15s)
  wait(4s)
  expect_car_always_in_sight(tab, "Pick up the outlined plank")
  tab.press("p")
  wait(2s)
  expect_car_always_in_sight(tab, "Lay a plank")
  tab.press("t")
  wait(200ms)
  expect_car_always_in_sight(tab, "The tractor is taking you")
}

test "the buttons that take the levers' places are clear of a car that's rolling up the ramp" {
  set_time_limit(6m)
  tab = open_game(has_touch_screen: true)
  tab.resize(568, 320)
  drive_out(tab)
  expect tab.is_visible("See the picture")
  for (width, height) in windows[..] + other_windows {
    expect is_car_always_in_sight(tab, width, height, false)
  }
}
