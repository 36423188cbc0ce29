// Turns what the player is holding into a pedal and a steering position. A key is only up or down,
// so the pedal travels while one is held, and tapping it keeps the pedal part of the way.
import ./car { Controls, tick }

// One control's input. Keys give -1, 0 or 1, and a lever that's being dragged gives its position.
pub type Input = keys(F64) | lever(F64)

// The controls one tick later.
pub fn eased(controls: Controls, pedal: Input, steering: Input) -> Controls {
  Controls {
    pedal: match pedal {
      :keys(way) => toward(controls.pedal, way, pedal_speed(controls.pedal, way))
      :lever(position) => toward(controls.pedal, position, 8.0)
    },
    steering: match steering {
      :keys(way) => toward(controls.steering, way, 3.0)
      :lever(position) => toward(controls.steering, position, 8.0)
    },
  }
}

// The pedal stiffens as it goes down, and a change of gear lifts it at once.
fn pedal_speed(pedal: F64, way: F64) -> F64 {
  if way == 0.0 { return 0.35 + pedal.abs() * 1.2 }
  if way * pedal < 0.0 { 7.0 } else { 1.3 - pedal.abs() * 1.05 }
}

fn toward(from: F64, to: F64, speed: F64) -> F64 {
  step = speed * tick
  if (to - from).abs() <= step { to } else { from + step.copysign(to - from) }
}
