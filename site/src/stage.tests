import test_tabs { BrowserTab, TestColor, css, wait }
import ./player { color_in_picture, color_near_car, hold, open_game, open_menu }
import ./rules/chassis { Pose }
import ./rules/crossing { Crossing }
import ./rules/grid { Point, spots_around }
import ./rules/ground { Ground }
import ./rules/helpers { boards_in }
import ./rules/lakes { Lake }
import ./rules/terrain { Slab }
import ./twin { drive_both }

with test_tabs

fn is_car_paint(color: TestColor) -> Bool { color.g > color.r + 50 }

test "the car starts on pale crust, with dark silt to the south-east" {
  set_time_limit(120s)
  tab = open_game()
  expect color_near_car(tab, -2.0, -5.0).r > 160
  expect color_near_car(tab, 9.0, 7.0).r < 140
}

test "the view follows the car into the silt, where it leaves ruts" {
  set_time_limit(120s)
  tab = open_game()
  hold(tab, each("up", "w"), 10s)
  expect is_car_paint(color_near_car(tab, 1.1, -0.05))
  untouched = color_near_car(tab, -1.2, -3.0)
  expect untouched.r < 125
  expect color_near_car(tab, -4.0, -0.15) != untouched
}

// With the steering a tenth of the way to the right, the car runs over the valley's first planks.
fn open_valley() -> BrowserTab {
  tab = open_menu()
  tab.click("The Drowned Valley")
  tab.point_at(css(".steering .track"), 84.0, 20.0)
  tab.pointer_down()
  wait(500ms)
  tab
}

test "mud that's thrown onto a plank shows there, in play and in the picture" {
  set_time_limit(120s)
  tab = open_valley()
  hold(tab, "up", 20s)
  tab.press("t")
  wait(9s)

  // The car is set down at about (13.5, 23). The plank's red is 154, and mud's is under 110.
  expect color_near_car(tab, 8.2, 5.9).r < 110 and color_near_car(tab, 6.4, 5.5).r > 130
  tab.press("o")
  expect color_in_picture(tab, 21.7, 28.9).r < 110 and color_in_picture(tab, 19.9, 28.5).r > 130
}

// A spot of wood in the overhead picture, and the millimetres of mud that have been thrown onto it.
data Sample { red: Int, is_board: Bool, mud: Int, most_mud_nearby: Int }

// `boarded` is the ground as it was when the boards had just been laid.
fn sample_wood(tab: BrowserTab, twin: Crossing, boarded: Ground) -> List<Sample> {
  var samples = List<Sample>()
  for i, slab in boards_in(twin) + twin.terrain.planks[..2] {
    is_board = i < boards_in(twin).size
    for spot in spots_around(slab.pose.at, slab.length) {
      // This leaves out the edges, the nails and what the car hides, and takes every other spot.
      at = spot.centre()
      is_inside = slab.margin(at) > 0.08 and (at - slab.pose.at).length() < slab.length / 2.0 - 0.3
      is_hidden = (at - twin.car.pose.at).length() < 2.2
      if not is_inside or is_hidden or (spot.column + spot.row) % 2 == 1 { continue }
      nearby = spots_around(at, 0.25).filter(it => slab.margin(it.centre()) >= 0.0)
      depths = ([spot] + nearby).map(it => {
        (twin.ground.mud_at(it) - (if is_board { boarded.mud_at(it) } else { 4000 })) / 10
      })

      red = color_in_picture(tab, at.x, at.y).r
      samples.push(Sample {
        red,
        is_board,
        mud: depths[0],
        most_mud_nearby: depths.sorted()[nearby.size],
      })
    }
  }

  samples
}

fn mean_red(samples: [Sample]) -> Int { samples.sum(sample => sample.red) / samples.size }

test "planks and boards show the mud that's been thrown onto them, and no other" {
  set_time_limit(3m)
  tab = open_valley()
  var twin = Crossing(Lake.valley.terrain())
  drive_both(tab, edit twin, 1s, steering: :dragged(84.0))
  drive_both(tab, edit twin, 20s, is_floored: true, steering: :dragged(84.0))
  tab.press("t")
  twin.call_tractor()
  drive_both(tab, edit twin, 9s, steering: :dragged(114.0))
  boarded = twin.ground
  drive_both(tab, edit twin, 12s, is_floored: true, steering: :dragged(114.0))
  tab.press("o")

  samples = sample_wood(tab, twin, boarded)
  for is_board in [false, true] {
    wood = samples.filter(sample => sample.is_board == is_board)
    (bare, muddy) = (wood.filter(it => it.most_mud_nearby == 0), wood.filter(it => it.mud >= 30))
    expect not bare.is_empty() and bare.all(it => it.red > 125)
    expect not muddy.is_empty() and muddy.all(it => it.red < 125)
  }

  planks = samples.filter(sample => not sample.is_board)
  (thin, thick) = (planks.filter(it => 0 < it.mud < 20), planks.filter(it => it.mud >= 60))
  expect mean_red(thick) < mean_red(thin) - 15
}

// Bogs both the page and a twin of its crossing in the pond, and lets the flying mud settle.
fn bog_both(tab: BrowserTab) -> Crossing {
  var twin = Crossing(Lake.pond.terrain())
  drive_both(tab, edit twin, 15s, is_floored: true)
  drive_both(tab, edit twin, 4s)
  twin
}

fn color_at(tab: BrowserTab, twin: Crossing, at: Point) -> TestColor {
  color_near_car(tab, at.x - twin.car.pose.at.x, at.y - twin.car.pose.at.y)
}

// How many of twenty points, along the last two metres of a slab's left side, pass a test.
fn along_edge(tab: BrowserTab, twin: Crossing, slab: Slab, passes: fn(TestColor) -> Bool) -> Int {
  var count = 0
  for step in 0..20 {
    at = slab.pose.offset(slab.length / 2.0 - F64(step) * 0.1, -slab.width / 2.0 - 0.06)
    if passes(color_at(tab, twin, at)) { count += 1 }
  }

  count
}

fn is_yellow(color: TestColor) -> Bool { color.r > 220 and color.b < 90 }

fn is_blue(color: TestColor) -> Bool { color.b > 200 and color.r < 130 }

fn is_wood(color: TestColor) -> Bool { color.r > 135 and color.r > color.b + 40 }

test "a plank is outlined, rides on the roof, and is laid where its next outline was" {
  set_time_limit(120s)
  tab = open_game()
  var twin = bog_both(tab)
  first = twin.plank_to_pick_up() else panic("there's a plank in reach")
  (lying, overhang) = (first.pose.offset(2.3, 0.0), twin.car.pose.offset(2.3, -0.3))
  expect along_edge(tab, twin, first, is_yellow) == 20
  expect is_wood(color_at(tab, twin, lying)) and not is_wood(color_at(tab, twin, overhang))

  tab.press("p")
  twin.pick_up()
  wait(200ms)
  expect not is_wood(color_at(tab, twin, lying)) and is_wood(color_at(tab, twin, overhang))
  expect along_edge(tab, twin, first, is_yellow) == 0

  // The wheels' loads decide which side is outlined, and the twin's may differ by a kilogram.
  tab.press("p")
  twin.pick_up()
  wait(200ms)
  sides = [-0.7, 0.7].map(right => Slab {
    ..first,
    pose: Pose { ..twin.car.pose, at: twin.car.pose.offset(1.3, right) },
  })

  dots = sides.map(side => along_edge(tab, twin, side, is_blue))
  expect dots.min() == 0 and 5 <= dots.sum() <= 15

  tab.press("l")
  wait(200ms)
  for i, side in sides {
    expect is_wood(color_at(tab, twin, side.pose.offset(2.3, 0.0))) == (dots[i] > 0)
  }

  tab.press("l")
  wait(200ms)
  expect sides.all(side => along_edge(tab, twin, side, is_blue) == 0)
  expect not is_wood(color_at(tab, twin, twin.car.pose.offset(-3.0, -0.3)))
}

test "the picture shows planks where they are now, a faint print where they were, and no outline" {
  set_time_limit(120s)
  tab = open_game()
  twin = bog_both(tab)
  first = twin.plank_to_pick_up() else panic("there's a plank in reach")
  (was, beside) = (first.pose.offset(2.3, 0.0), first.pose.offset(2.3, 0.65))
  (edge, now) = (first.pose.offset(2.3, -0.37), twin.car.pose.offset(3.6, 0.7))
  tab.press("o")
  expect is_wood(color_in_picture(tab, was.x, was.y))
    and not is_wood(color_in_picture(tab, now.x, now.y))
  expect color_in_picture(tab, edge.x, edge.y).r < 180

  for key in ["o", "p", "p", "l", "l", "o"] { tab.press(key) }
  (print, silt) = (color_in_picture(tab, was.x, was.y), color_in_picture(tab, beside.x, beside.y))
  expect not is_wood(print) and 10 < print.g - silt.g < 35
  expect is_wood(color_in_picture(tab, now.x, now.y))
}
