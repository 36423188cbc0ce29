fn after(start: Controls, pedal: Input, ticks: Int) -> Controls {
  var controls = start
  for _ in 0..ticks { controls = eased(controls, pedal, :keys(0.0)) }
  controls
}

test "a held key floors the pedal in under two seconds, and letting go lifts it" {
  expect 0.4 < after(Controls {}, :keys(1.0), 30).pedal < 0.6
  expect after(Controls {}, :keys(1.0), 110).pedal == 1.0
  expect after(Controls { pedal: 1.0, steering: -1.0 }, :keys(0.0), 80) == Controls {}
}

test "tapping a key three times a second keeps the pedal near half" {
  var controls = Controls {}
  for tap in 0..30 {
    pressed = after(controls, :keys(1.0), 11)
    controls = after(pressed, :keys(0.0), 9)
    if tap > 15 { expect 0.38 < controls.pedal and pressed.pedal < 0.6 }
  }
}

test "the other key reaches reverse quickly enough to rock" {
  expect after(Controls { pedal: 0.5 }, :keys(-1.0), 30).pedal < -0.4
}

test "a lever puts the pedal just where it's held" {
  expect after(Controls {}, :lever(0.37), 5).pedal == 0.37
}
