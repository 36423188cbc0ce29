// Calling the tractor, and being hauled back to the refuge.
part of crossing

// A car that stands firm is already where the tractor would take it.
pub fn Crossing.can_call_tractor(self) -> Bool {
  claim result
    == (@stage is :driving and any wheel: Wheel { not @car.contact(wheel, @ground).soil.is_firm() })

  @stage is :driving and not stands_firm(@car.pose, @ground)
}

pub fn Crossing.call_tractor(edit self) {
  claim if old @can_call_tractor() {
    @stage is :towed(tow) and tow.ticks == 0
  } else {
    identical(self, old self)
  }

  claim if old @can_call_tractor() { @seconds() == old @seconds() + 20 and @car.is_at_rest() }
  claim identical(@car.pose, old @car.pose) and identical(@car.roof, old @car.roof)
  claim identical(@ground, old @ground) and identical(@wood, old @wood)

  if not @can_call_tractor() { return }
  @rescues.push(@car.pose.at)
  @car.park(@car.pose)
  bends = @refuge.bends_back(@terrain)
  tractor_from = @departure.take().map(departure => departure.tractor_pose())
  @stage = :towed(Tow { from: @car.pose, bends, to: @refuge.pose, tractor_from })
}

// This is none if the tractor isn't about.
pub fn Crossing.tractor_pose(self) -> Pose? {
  if @stage is :towed(tow) { return tow.tractor_pose() }
  @departure.map(departure => departure.tractor_pose())
}

// The car's wheels go on marking the mud as it's dragged.
fn Crossing.haul(edit self, tow: Tow) {
  proved require identical(tow.to, @refuge.pose)
  proved require @stage is :towed(was)
    and tow.ticks == was.ticks + 1
    and identical(tow.from, was.from)

  if not tow.is_coming() { @refuge = Refuge(@refuge.pose) }
  if tow.has_delivered() {
    @car.park(tow.to)
    shore_up(edit @wood, edit @ground, tow.to)
  } else if tow.is_hauling() {
    pose = tow.car_pose()
    @car.velocity = (pose.at - @car.pose.at) / tick
    @car.pose = pose
    ruts.mark(edit @ground, @car)
  }

  @stage = if tow.is_over() { :parked } else { :towed(tow) }
}

// The refuge may have been dug up since the car stood there, and a rescue that left it in a hole
// would be no rescue. So a board goes under each wheel whose ground is no longer firm.
fn shore_up(edit wood: List<Timber>, edit ground: Ground, refuge: Pose) {
  claim stands_firm(refuge, ground)
  claim only_gains_wood(old ground, ground) and is_same_bed(old ground, ground)
  claim if lies_on(old wood, old ground) { lies_on(wood, ground) }
  claim (wood.size == old wood.size) == stands_firm(refuge, old ground)
  claim if wood.size == old wood.size { identical(ground, old ground) }

  // All that it adds is boards.
  claim every number: Int {
    wood.count(timber => timber.number == number)
      == (old wood).count(timber => timber.number == number)
  }

  claim every i, timber in wood {
    timber.number is none or (i < old wood.size and identical(timber, (old wood)[i]))
  }

  for done, wheel in Wheel.all {
    invariant every earlier: Wheel {
      Int(earlier) >= done or ground.soil_at(Spot.under(refuge.place_of(earlier))).is_firm()
    }

    at = refuge.place_of(wheel)
    if ground.soil_at(Spot.under(at)).is_firm() { continue }
    board = Slab { pose: Pose { ..refuge, at }, length: 2.0, width: 0.5 }
    spec before = ground
    put_down(edit wood, board, none, edit ground)
    proof wood_keeps_firm(before, ground, refuge)
  }
}
