import test_tabs { BoundingBox, BrowserTab, css, wait }
import ./picture/camera { Camera }
import ./player { hold, metres_left, open_menu }
import ./rules/chassis { Wheel }
import ./rules/crossing { Crossing }
import ./rules/grid { Point, point }
import ./rules/handling
import ./rules/lakes { Lake }

with test_tabs

// A part of the car or its gauge, which reaches `half` each way from a point, in metres.
data Part { at: Point, half: Point }

// The gauge floats 2.6 m south of the car's middle.
fn gauge_of(car: Point) -> Part { Part { at: car + point(0.0, 2.6), half: point(1.38, 0.28) } }

fn Part.on_screen(self, camera: Camera) -> BoundingBox {
  (corner, size) = ((@at - @half - camera.area().from) * camera.scale, @half * 2.0 * camera.scale)
  BoundingBox { x: corner.x, y: corner.y, width: size.x, height: size.y }
}

fn Part.is_in_sight(self, camera: Camera, panels: [BoundingBox]) -> Bool {
  box = @on_screen(camera)
  0.0 <= box.x <= camera.size.x - box.width
    and 0.0 <= box.y <= camera.size.y - box.height
    and not panels.any(panel => panel.overlaps(box))
}

// Drives both the page and a twin of its crossing, which says where the car is.
fn bog_by_the_bank(tab: BrowserTab, turn: Str) -> Crossing {
  tab.click("Heron Reservoir")
  tab.key_down("up")
  hold(tab, turn, 3500ms)
  wait(6500ms)
  tab.key_up("up")
  wait(4s)

  var twin = Crossing(Lake.reservoir.terrain())
  for tick in 0..14 * 60 {
    pedal = if tick < 600 { 1.0 } else { 0.0 }
    steering = if tick >= 210 { 0.0 } else if turn == "right" { 1.0 } else { -1.0 }
    twin.advance(handling.eased(twin.car.controls, :keys(pedal), :keys(steering)))
  }

  twin
}

test "a car that's bogged by the south bank or the north one can be seen, and so can its gauge" {
  set_time_limit(120s)
  tab = open_menu(has_touch_screen: true)
  (turn, metres) = each(("right", 57), ("left", 61))
  car = bog_by_the_bank(tab, turn).car.pose
  expect metres_left(tab) == metres
  for (width, height) in [(390, 800), (320, 568), (800, 600)] {
    tab.resize(width, height)
    wait(200ms)
    camera = Camera.following(car.at, point(F64(width), F64(height)))
    panels = tab.bounding_boxes(css(".panel"))
    for wheel in Wheel.all {
      expect Part { at: car.place_of(wheel), half: point(0.39, 0.39) }.is_in_sight(camera, panels)
    }

    expect gauge_of(car.at).is_in_sight(camera, panels)

    // The gauge's red end is drawn just where that was worked out.
    gauge = gauge_of(car.at).on_screen(camera)
    red = tab.color_at(css(".stage"), gauge.x + gauge.width * 0.9, gauge.y + gauge.height / 2.0)
    expect (red.r, red.g, red.b) == (143, 58, 36)
  }
}
