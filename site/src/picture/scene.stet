// Puts the whole picture together, from the ground up.
import ../rules/car { Car }
import ../rules/crossing { Crossing }
import ../rules/terrain { Slab }
import ./land { Area }
import ./planks
import ./relief { Relief }
import ./rescue
import ./scenery
import ./shapes { Pen }
import ./vehicles

pub fn draw(
  pen: Pen,
  area: Area,
  crossing: Crossing,
  car: Car,
  edit relief: Relief,
  prints: [Slab] = [],
) {
  relief.draw(pen, area, crossing)
  for print in prints { planks.draw_print(pen, print) }
  scenery.draw_low(pen, crossing.terrain, crossing.wood, crossing.ground, area)
  if crossing.can_call_tractor() or crossing.stage is :towed(_) {
    rescue.draw_refuge(pen, crossing.refuge.pose)
  }

  scenery.draw_high(pen, crossing.terrain, area)
  for at in crossing.rescues { rescue.draw_flag(pen, at) }
  if crossing.stage is :towed(tow) { rescue.draw_chain(pen, tow, car.pose) }
  if crossing.tractor_pose() is some(tractor) { rescue.draw_tractor(pen, tractor) }
  vehicles.draw_car(pen, car)
  planks.draw_on_roof(pen, car, crossing.terrain)
}
