import ./grid { point }

fn tow_over(metres: F64) -> Tow {
  Tow {
    from: Pose { at: point(10.0 + metres, 20.0), heading: 1.0 },
    to: Pose { at: point(10.0, 20.0) },
  }
}

test "a haul starts where the car is, and brings it to the refuge without a jump" {
  var tow = tow_over(each(0.0, 0.1, 8.0, 70.0))
  var pose = tow.from
  while not tow.has_delivered() {
    next = if tow.is_hauling() { tow.car_pose() } else { pose }
    expect 0.0 <= pose.at.x - next.at.x < 0.3 and next.at.y == 20.0
    expect 0.0 <= pose.heading - next.heading < 0.03 and not tow.is_over()
    pose = next
    tow.ticks += 1
  }

  expect (pose.at - tow.to.at).length() < 1e-9 and pose.heading.abs() < 1e-9
}
