import ./chassis { Wheel }
import ./grid { Spot }
import ./terrain { ramp }

expect Lake.all.map(lake => lake.next()) == [some(Lake.reservoir), some(Lake.valley), none]

test "every lake starts with the car on thick crust, and ends at a stone ramp" (lake: Lake) {
  terrain = lake.terrain()
  ground = terrain.untouched_ground()
  for wheel in Wheel.all {
    soil = ground.soil_at(Spot.under(terrain.start.place_of(wheel)))
    expect soil.surface == :crust and soil.strength > 450
  }

  expect ground.soil_at(Spot.under(ramp.pose.at)).surface == :stone
  expect terrain.shore_gap(ramp.pose.offset(-ramp.length / 2.0, 0.0)) > 1.0
}

test "planks and obstacles lie inside the shore, and planks are ground" (lake: Lake) {
  terrain = lake.terrain()
  ground = terrain.untouched_ground()
  expect terrain.obstacles.all(obstacle => terrain.shore_gap(obstacle.at) > 0.0)
  for board in terrain.planks {
    expect terrain.shore_gap(board.pose.at) > 2.0
    expect ground.soil_at(Spot.under(board.pose.offset(1.2, 0.0))).surface == :plank
  }
}

test "the pond has open silt in its stream bed, and thin crust in the north-east" {
  ground = Lake.pond.terrain().untouched_ground()
  stream = ground.soil_at(Spot.under(point(37.0, 22.0)))
  expect stream.surface == :silt and 73 <= stream.softness <= 81
  thin = ground.soil_at(Spot.under(point(62.0, 10.0)))
  expect thin.surface == :crust and thin.strength == 300
}
