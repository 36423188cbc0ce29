// Puts the whole picture together, from the ground up.
import ../rules/car { Car }
import ../rules/crossing { Crossing }
import ./relief { Area, Relief }
import ./scenery
import ./shapes { Pen }
import ./vehicles

pub fn draw(pen: Pen, area: Area, crossing: Crossing, car: Car, edit relief: Relief) {
  relief.draw(pen, area, crossing)
  scenery.draw_low(pen, crossing.terrain, area)
  for board in crossing.boards { scenery.draw_plank(pen, board, "#dcbd7e") }
  scenery.draw_high(pen, crossing.terrain, area)
  vehicles.draw_car(pen, car)
}
