import test_tabs { BrowserTab, css, wait }
import ./player { color_in_picture, color_near_car, hold, open_menu }
import ./rules/crossing { Crossing, boards_in }
import ./rules/grid { Spot, spots_around }
import ./rules/ground { Ground }
import ./rules/handling
import ./rules/lakes { Lake }

with test_tabs

// With the steering a tenth of the way to the right, the car runs over the valley's first planks.
fn open_valley() -> BrowserTab {
  tab = open_menu()
  tab.click("The Drowned Valley")
  tab.point_at(css(".steering .track"), 84.0, 20.0)
  tab.pointer_down()
  wait(500ms)
  tab
}

test "mud that's thrown onto a plank shows there, in play and in the picture" {
  set_time_limit(120s)
  tab = open_valley()
  hold(tab, "up", 20s)
  tab.press("t")
  wait(9s)

  // The car is set down at about (13.5, 23). The plank's red is 154, and mud's is under 110.
  expect color_near_car(tab, 8.2, 5.9).r < 110 and color_near_car(tab, 6.4, 5.5).r > 130
  tab.press("o")
  expect color_in_picture(tab, 21.7, 28.9).r < 110 and color_in_picture(tab, 19.9, 28.5).r > 130
}

// Drives both the page and a twin of its crossing, which the test can look into. The steering is
// held `x` pixels along its track, which is 152 wide.
fn drive_both(tab: BrowserTab, edit twin: Crossing, is_floored: Bool, x: F64, seconds: Int) {
  tab.point_at(css(".steering .track"), x, 20.0)
  if is_floored { hold(tab, "up", 1s * seconds) } else { wait(1s * seconds) }
  key = if is_floored { 1.0 } else { 0.0 }
  for _ in 0..seconds * 60 {
    twin.advance(handling.eased(twin.car.controls, :keys(key), :lever(x / 76.0 - 1.0)))
  }
}

// A spot of wood in the overhead picture, and the millimetres of mud that have been thrown onto it.
data Sample { red: Int, is_board: Bool, mud: Int, most_mud_nearby: Int }

// `boarded` is the ground as it was when the boards had just been laid.
fn sample_wood(tab: BrowserTab, twin: Crossing, boarded: Ground) -> List<Sample> {
  var samples = List<Sample>()
  for i, slab in boards_in(twin) + twin.terrain.planks[..2] {
    is_board = i < boards_in(twin).size
    for spot in spots_around(slab.pose.at, slab.length) {
      // This leaves out the edges, the nails and what the car hides, and takes every other spot.
      at = spot.centre()
      is_inside = slab.margin(at) > 0.08 and (at - slab.pose.at).length() < slab.length / 2.0 - 0.3
      is_hidden = (at - twin.car.pose.at).length() < 2.2
      if not is_inside or is_hidden or (spot.column + spot.row) % 2 == 1 { continue }
      nearby = spots_around(at, 0.25).filter(it => slab.margin(it.centre()) >= 0.0)
      depths = ([spot] + nearby).map(it => {
        (twin.ground.mud_at(it) - (if is_board { boarded.mud_at(it) } else { 4000 })) / 10
      })

      red = color_in_picture(tab, at.x, at.y).r
      samples.push(Sample {
        red,
        is_board,
        mud: depths[0],
        most_mud_nearby: depths.sorted()[nearby.size],
      })
    }
  }

  samples
}

fn mean_red(samples: [Sample]) -> Int { samples.sum(sample => sample.red) / samples.size }

test "planks and boards show the mud that's been thrown onto them, and no other" {
  set_time_limit(3m)
  tab = open_valley()
  var twin = Crossing(Lake.valley.terrain())
  drive_both(tab, edit twin, false, 84.0, 1)
  drive_both(tab, edit twin, true, 84.0, 20)
  tab.press("t")
  twin.call_tractor()
  drive_both(tab, edit twin, false, 114.0, 9)
  boarded = twin.ground
  drive_both(tab, edit twin, true, 114.0, 12)
  tab.press("o")

  samples = sample_wood(tab, twin, boarded)
  for is_board in [false, true] {
    wood = samples.filter(sample => sample.is_board == is_board)
    (bare, muddy) = (wood.filter(it => it.most_mud_nearby == 0), wood.filter(it => it.mud >= 30))
    expect not bare.is_empty() and bare.all(it => it.red > 125)
    expect not muddy.is_empty() and muddy.all(it => it.red < 125)
  }

  planks = samples.filter(sample => not sample.is_board)
  (thin, thick) = (planks.filter(it => 0 < it.mud < 20), planks.filter(it => it.mud >= 60))
  expect mean_red(thick) < mean_red(thin) - 15
}
