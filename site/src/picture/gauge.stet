// A small copy of the pedal that floats by the car on soft ground, where the player is looking.
import ../rules/car { Car }
import ../rules/ground { Ground }
import ./shapes { Pen, block }

const length = 2.6

pub fn draw(pen: Pen, car: Car, ground: Ground) {
  pedal = car.controls.pedal.abs()
  safe = car.safe_pedal(ground, car.controls.pedal < 0.0)
  (left, y) = (car.pose.at.x - length / 2.0, car.pose.at.y + 2.6)
  block(pen, "#261c14", car.pose.at.x, y, length + 0.16, 0.4, round: 0.12)
  block(pen, "#8f3a24", car.pose.at.x, y, length, 0.24)
  block(pen, "#7db552", left + safe * length / 2.0, y, safe * length, 0.24)
  knob = if pedal > safe { "#ff8566" } else { "#f4e9d2" }
  block(pen, knob, left + pedal * length, y, 0.16, 0.56, round: 0.06)
}
