import ./chassis { Wheel }
import ./grid { Spot, rows }
import ./terrain { ramp }
import ./wood { untouched_ground }

expect Lake.all.map(lake => lake.next())
  == [some(Lake.reservoir), some(Lake.valley), some(Lake.clay_pit), none]

test "every lake starts with the car on thick crust, and ends at a stone ramp" (lake: Lake) {
  terrain = lake.terrain()
  ground = untouched_ground(terrain)
  for wheel in Wheel.all {
    soil = ground.soil_at(Spot.under(terrain.start.place_of(wheel)))
    expect soil.surface == :crust and soil.strength > 450
  }

  expect ground.soil_at(Spot.under(ramp.pose.at)).surface == :stone
  expect terrain.shore_gap(ramp.pose.offset(-ramp.length / 2.0, 0.0)) > 1.0
}

test "planks and obstacles lie inside the shore, and planks are ground" (lake: Lake) {
  terrain = lake.terrain()
  ground = untouched_ground(terrain)
  expect terrain.obstacles.all(obstacle => terrain.shore_gap(obstacle.at) > 0.0)
  for stranded in terrain.planks {
    expect terrain.shore_gap(stranded.pose.at) > 2.0
    expect ground.soil_at(Spot.under(stranded.pose.offset(1.2, 0.0))).surface == :wood
  }
}

test "the pond has open silt in its stream bed, and thin crust in the north-east" {
  ground = untouched_ground(Lake.pond.terrain())
  stream = ground.soil_at(Spot.under(point(37.0, 22.0)))
  expect stream.surface == :silt and 73 <= stream.softness <= 81
  thin = ground.soil_at(Spot.under(point(62.0, 10.0)))
  expect thin.surface == :crust and thin.strength == 300
}

// Silt that's as wet as it can be still varies by a few percent from place to place.
test "the clay pit has 40 m of the wettest silt, no way round, and two long planks" {
  terrain = Lake.clay_pit.terrain()
  ground = untouched_ground(terrain)
  for row in 0..rows {
    for column in 25 * 8..=65 * 8 {
      soil = ground.soil_at(Spot { column, row })
      expect soil.surface == :silt and soil.softness >= 96
    }
  }

  expect terrain.start.at.x < 25.0 and terrain.planks.size == 2
  expect terrain.planks.all(it => it.length == 8.0 and it.distance_to(terrain.start.at) < 6.0)
}
