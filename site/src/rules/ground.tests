import ./grid { rows }

fn silt_bed() -> Ground { Ground(_ => Soil { surface: :silt }) }

const middle = Spot { column: 100, row: 100 }

test "mud that's dug is piled where it was thrown" {
  var ground = silt_bed()
  beside = Spot { column: 103, row: 99 }
  ground.dig(middle, beside, 250)
  expect ground.mud_at(middle) == 3750 and ground.mud_at(beside) == 4250
  expect ground.earthworks() == Earthworks { dug: 250, piled: 250 }
}

test "mud that's thrown too far falls a metre away" {
  var ground = silt_bed()
  ground.dig(middle, Spot { column: 400, row: 100 }, 250)
  expect ground.mud_at(Spot { column: 108, row: 100 }) == 4250
}

test "digging stops at the bottom of the mud" {
  var ground = silt_bed()
  ground.dig(middle, Spot { column: 101, row: 100 }, 9999)
  expect ground.mud_at(middle) == 0
  expect ground.earthworks() == Earthworks { dug: 4000, piled: 4000 }
}

test "mud that's thrown off the edge of the map stays on it" {
  var ground = silt_bed()
  ground.dig(Spot { column: 1, row: rows - 2 }, Spot.under(point(-5.0, 900.0)), 100)
  expect ground.mud_at(Spot { column: 0, row: rows - 1 }) == 4100
}

test "heights blend between spots, and a plank bridges a hole" {
  var ground = silt_bed()
  ground.dig(middle, Spot { column: 105, row: 100 }, 2000)
  expect ground.height_at(middle.centre()).is_near(-0.2, 1e-9)
  expect ground.height_at(middle.centre() + point(0.0625, 0.0)).is_near(-0.1, 1e-9)
  ground.set_soil(middle, Soil { surface: :wood })
  expect ground.height_at(middle.centre()) == 0.0
}

test "a change revises its own tile and one that it borders, and no other" {
  var ground = silt_bed()
  ground.set_soil(middle, Soil { surface: :silt })
  ground.dig(Spot { column: 4, row: 4 }, Spot { column: 7, row: 4 }, 10)
  revised = List.filled_by(88 * 48, tile => tile).filter(tile => ground.revision_of(tile) > 0)
  expect revised == [0, 1]
}

test "new soil in the corner of a tile revises the four tiles that meet there" {
  var ground = silt_bed()
  ground.set_soil(Spot { column: 9, row: 14 }, Soil { surface: :wood })
  revised = List.filled_by(88 * 48, tile => tile).filter(tile => ground.revision_of(tile) > 0)
  expect revised == [88, 89, 176, 177]
}
