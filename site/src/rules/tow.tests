import ./grid { point }

fn tow_over(metres: F64) -> Tow {
  Tow {
    from: Pose { at: point(10.0 + metres, 20.0), heading: 1.0 },
    to: Pose { at: point(10.0, 20.0) },
  }
}

test "a haul starts where the car is, and brings it to the refuge without a jump" {
  var tow = tow_over(each(0.0, 0.1, 8.0, 70.0))
  var pose = tow.from
  while not tow.has_delivered() {
    next = if tow.is_hauling() { tow.car_pose() } else { pose }
    expect 0.0 <= pose.at.x - next.at.x < 0.3 and next.at.y == 20.0
    expect 0.0 <= pose.heading - next.heading < 0.03 and not tow.is_over()
    pose = next
    tow.ticks += 1
  }

  expect (pose.at - tow.to.at).length() < 1e-9 and pose.heading.abs() < 1e-9
}

test "round a bend, the car goes by the corner, and neither it nor the tractor jumps" {
  corner = Pose { at: point(20.0, 28.0), heading: 2.0 }
  var tow = Tow { ..tow_over(10.0), bends: [corner], ticks: arriving_ticks }, closest = 99.0
  while not tow.has_delivered() {
    next = Tow { ..tow, ticks: tow.ticks + 1 }
    expect tow.car_pose().travel_to(next.car_pose()) < 0.12

    // The tractor swings wide, but no faster than it drives up.
    expect tow.tractor_pose().travel_to(next.tractor_pose()) < 0.43
    closest = min(closest, tow.car_pose().travel_to(corner))
    tow = next
  }

  expect closest < 0.06
}
