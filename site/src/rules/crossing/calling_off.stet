// Calling the tractor off, before it hooks on.
part of crossing

// Any later, the car would be left short of its refuge, or be hauled there for nothing.
pub fn Crossing.can_call_off(self) -> Bool {
  claim result == (@stage is :towed(tow) and tow.ticks <= 90)

  @stage is :towed(tow) and tow.is_coming()
}

pub fn Crossing.call_off(edit self) {
  claim if old @can_call_off() {
    @seconds() == old @seconds() - 20
  } else {
    identical(self, old self)
  }

  claim if old @can_call_off() {
    @stage is :driving and @car.is_at_rest() and @can_call_tractor()
  }

  // It moves no mud and no plank, and nor does it move the car or the refuge.
  claim identical(self, Crossing {
    ..old self,
    stage: @stage,
    rescues: @rescues,
    departure: @departure,
  })

  if not @can_call_off() { return }
  if @stage is :towed(tow) { @departure = Departure { tow } }
  _ = @rescues.pop()
  @stage = :driving
}
