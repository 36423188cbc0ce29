// Calling the tractor off, before it hooks on.
part of crossing

// Any later, the car would be left short of its refuge, or be hauled there for nothing.
pub fn Crossing.can_call_off(self) -> Bool {
  claim result == (@stage is :towed(tow) and tow.ticks <= 90)

  @stage is :towed(tow) and tow.is_coming()
}

pub fn Crossing.call_off(edit self) {
  claim if old @can_call_off() {
    @seconds() == old @seconds() - 20
  } else {
    identical(self, old self)
  }

  claim if old @can_call_off() {
    @stage is :driving and @car.is_at_rest() and @can_call_tractor()
  }

  // It moves no mud and no plank, and nor does it move the car or the refuge.
  claim identical(self, Crossing {
    ..old self,
    stage: @stage,
    rescues: @rescues,
    departure: @departure,
  })

  if not @can_call_off() { return }
  if @stage is :towed(tow) { @departure = Departure { tow } }
  _ = @rescues.pop()
  @stage = :driving
}

// Until the tractor hooks on, the car is at rest where it was called, and nothing is moved. So a
// call that's taken back has done nothing but stop the car.
spec fn car_waits_where_it_was_called(now: Crossing) -> Bool {
  :towed(tow) = now.stage else return true
  if not tow.is_coming() { return true }
  identical(now.car.pose, tow.from)
    and now.car.is_at_rest()
    and not stands_firm(now.car.pose, now.ground)
}

spec fn nothing_moves_before_hooking_on(before: Crossing, after: Crossing) -> Bool {
  is_unhooked = before.can_call_off() and (after.can_call_off() or after.stage is :driving)
  if not is_unhooked { return true }
  identical(after.car, before.car)
    and identical(after.ground, before.ground)
    and identical(after.wood, before.wood)
}

// Each call is counted as the tractor sets out. Only calling that same tractor off uncounts it, so
// no call is refunded twice, and earlier rescues stand.
spec fn tow_is_the_last_rescue(now: Crossing) -> Bool {
  :towed(tow) = now.stage else return true
  identical(now.rescues.last(), some(tow.from.at))
}

spec fn only_calls_change_the_rescues(before: Crossing, after: Crossing) -> Bool {
  if before.stage is not :towed(_) and after.stage is :towed(_) {
    identical(after.rescues, before.rescues + [after.car.pose.at])
  } else if before.stage is :towed(tow) and after.stage is :driving {
    identical(after.rescues + [tow.from.at], before.rescues)
  } else {
    identical(after.rescues, before.rescues)
  }
}

// A refund only comes with the car where it was at the call.
spec fn nobody_is_hauled_for_free(before: Crossing, after: Crossing) -> Bool {
  after.rescues.size >= before.rescues.size
    or identical(before.rescues.last(), some(after.car.pose.at))
}
