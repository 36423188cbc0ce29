// Calling the tractor, and being hauled back to the refuge.
part of crossing

// A car that stands firm is already where the tractor would take it.
pub fn Crossing.can_call_tractor(self) -> Bool {
  claim result
    == (@stage is :driving and any wheel: Wheel { not @car.contact(wheel, @ground).soil.is_firm() })

  @stage is :driving and not stands_firm(@car.pose, @ground)
}

pub fn Crossing.call_tractor(edit self) {
  claim if old @can_call_tractor() {
    @stage is :towed(tow) and tow.ticks == 0
  } else {
    identical(self, old self)
  }

  claim if old @can_call_tractor() { @seconds() == old @seconds() + 20 and @car.is_at_rest() }
  claim identical(@car.pose, old @car.pose) and identical(@car.roof, old @car.roof)
  claim identical(@ground, old @ground) and identical(@wood, old @wood)

  if not @can_call_tractor() { return }
  @rescues.push(@car.pose.at)
  @car.park(@car.pose)
  bends = @refuge.bends_back(@terrain)
  tractor_from = @departure.take().map(departure => departure.tractor_pose())
  @stage = :towed(Tow { from: @car.pose, bends, to: @refuge.pose, tractor_from })
}

// This is none if the tractor isn't about.
pub fn Crossing.tractor_pose(self) -> Pose? {
  if @stage is :towed(tow) { return tow.tractor_pose() }
  @departure.map(departure => departure.tractor_pose())
}

// The car's wheels go on marking the mud as it's dragged.
fn Crossing.haul(edit self, tow: Tow) {
  proved require identical(tow.to, @refuge.pose)
  proved require @stage is :towed(was)
    and tow.ticks == was.ticks + 1
    and identical(tow.from, was.from)

  if not tow.is_coming() { @refuge = Refuge(@refuge.pose) }
  if tow.has_delivered() {
    @car.park(tow.to)
    shore_up(edit @wood, edit @ground, tow.to)
  } else if tow.is_hauling() {
    pose = tow.car_pose()
    @car.velocity = (pose.at - @car.pose.at) / tick
    @car.pose = pose
    ruts.mark(edit @ground, @car)
  }

  @stage = if tow.is_over() { :parked } else { :towed(tow) }
}

// The refuge may have been dug up since the car stood there, and a rescue that left it in a hole
// would be no rescue. So a board goes under each wheel whose ground is no longer firm.
fn shore_up(edit wood: List<Timber>, edit ground: Ground, refuge: Pose) {
  claim stands_firm(refuge, ground)
  claim only_gains_wood(old ground, ground) and is_same_bed(old ground, ground)
  claim if lies_on(old wood, old ground) { lies_on(wood, ground) }
  claim (wood.size == old wood.size) == stands_firm(refuge, old ground)
  claim if wood.size == old wood.size { identical(ground, old ground) }

  // All that it adds is boards.
  claim every number: Int {
    wood.count(timber => timber.number == number)
      == (old wood).count(timber => timber.number == number)
  }

  claim every i, timber in wood {
    timber.number is none or (i < old wood.size and identical(timber, (old wood)[i]))
  }

  for done, wheel in Wheel.all {
    invariant every earlier: Wheel {
      Int(earlier) >= done or ground.soil_at(Spot.under(refuge.place_of(earlier))).is_firm()
    }

    at = refuge.place_of(wheel)
    if ground.soil_at(Spot.under(at)).is_firm() { continue }
    board = Slab { pose: Pose { ..refuge, at }, length: 2.0, width: 0.5 }
    spec before = ground
    put_down(edit wood, board, none, edit ground)
    proof wood_keeps_firm(before, ground, refuge)
  }
}

// The trail leads from the refuge to the car. It's kept until the tractor hooks on, in case that's
// called off and called again.
spec fn trail_is_ready_for_the_tractor(now: Crossing) -> Bool {
  match now.stage {
    :waiting | :driving | :parked => now.refuge.leads_to(now.car.pose)
    :towed(tow) => now.refuge.leads_to(if tow.is_coming() { now.car.pose } else { now.refuge.pose })
    :out => true
  }
}

// The tractor is only ever headed for the refuge. From the moment that the car is set down, it's
// there, with all four wheels on firm ground.
spec fn tow_leads_to_the_refuge(now: Crossing) -> Bool {
  :towed(tow) = now.stage else return true
  identical(tow.to, now.refuge.pose) and (not tow.has_delivered() or is_firm_at_the_refuge(now))
}

spec fn is_firm_at_the_refuge(now: Crossing) -> Bool {
  identical(now.car.pose, now.refuge.pose) and stands_firm(now.car.pose, now.ground)
}

// A rescue does end. It never lasts nine seconds, nothing sets it back, and `advance` moves it on.
spec fn tow_is_within_its_time(now: Crossing) -> Bool {
  :towed(tow) = now.stage else return true
  0 <= tow.ticks < 9 * ticks_per_second
}

spec fn tow_is_never_set_back(before: Crossing, after: Crossing) -> Bool {
  (:towed(was), :towed(now)) = (before.stage, after.stage) else return true
  now.ticks >= was.ticks
}

// A rescue only ends with the car parked at the refuge, unless it's called off in time.
spec fn rescue_ends_at_the_refuge(before: Crossing, after: Crossing) -> Bool {
  before.stage is not :towed(_)
    or after.stage is :towed(_)
    or (after.stage is :parked and identical(after.car.pose, before.refuge.pose))
    or (before.can_call_off() and after.stage is :driving)
}

spec fn parked_car_rests_at_the_refuge(now: Crossing) -> Bool {
  now.stage is not :parked or (is_firm_at_the_refuge(now) and now.car.is_at_rest())
}

// Moving a plank does change the ground, so the claim leaves that out.
spec fn nothing_moves_while_parked(before: Crossing, after: Crossing) -> Bool {
  if before.stage is not :parked or after.stage is not :parked { return true }
  identical(after.car.pose, before.car.pose) and identical(after.ground, before.ground)
}
