import ../rules/chassis { Pose }
import ../rules/drivers { attempt }
import ../rules/grid { spots_around }
import ../rules/soil { Soil }
import ../rules/terrain { ramp }
import ../rules/wood { cover_ground }

test "a crossing of the valley leaves mud on the planks that it used, and none on the others" {
  crossing = attempt(:valley, :rock)
  splats = crossing.terrain.planks.flat_map(plank => splats_on(plank, crossing.ground))
  at = Spot.under(point(53.3, 18.4)).centre()
  expect splats.any(splat => splat.at == at and splat.depth.is_near(0.1, 0.01))
  expect splats.all(splat => splat.at.y < 24.0)
  expect crossing.terrain.planks.count(plank => plank.pose.at.y > 24.0) == 9
}

test "a board is laid clean on a heap or a hole, and all that lands on it afterward shows" {
  board = Slab {
    pose: Pose { at: point(20.0, 20.0), heading: each(0.0, 0.8, 2.0, -1.6) },
    length: 2.0,
    width: 0.5,
  }

  var ground = Ground(_ => Soil { surface: :silt })
  (heap, hole) = (Spot.under(board.pose.offset(0.3, 0.0)), Spot.under(board.pose.offset(-0.3, 0.0)))
  ground.dig(hole, heap, 1500)
  cover_ground(edit ground, board)
  expect splats_on(board, ground).is_empty()

  for spot in spots_around(board.pose.at, 2.0) {
    if ground.soil_at(spot).surface != :wood { continue }
    ground.dig(
      Spot.under(spot.centre() + direction(board.pose.heading).perpendicular() * 0.8),
      spot,
      200,
    )
    expect splats_on(board, ground).has(Splat { at: spot.centre(), depth: 0.02 })
  }

  // So is one that's laid on another.
  cover_ground(edit ground, board)
  expect splats_on(board, ground).is_empty()
}

test "mud that lands on the ramp shows too" {
  var ground =
    Ground(spot => Soil { surface: if ramp.margin(spot.centre()) >= 0.0 { :stone } else { :silt } })
  foot = Spot.under(point(77.2, 24.0))
  ground.dig(Spot.under(point(76.5, 24.0)), foot, 200)
  expect splats_on(ramp, ground) == [Splat { at: foot.centre(), depth: 0.02 }]
}
