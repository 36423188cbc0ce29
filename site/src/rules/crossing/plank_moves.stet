// Picking up planks and laying them. Which plank, and where, is worked out in ../planks.stet.
part of crossing

// Planks can only be moved below this many metres a second.
const crawl = 0.5

spec fn Crossing.is_still_enough(self) -> Bool {
  @stage is :parked or (@stage is :driving and @car.speed() < 0.5)
}

fn Crossing.check_still(self) {
  claim succeeds == @is_still_enough()

  match @stage {
    :parked => {}
    :driving if @car.speed() < crawl => {}
    :driving => fail Refusal.too_fast
    :waiting => fail Refusal.not_started
    :towed(_) => fail Refusal.under_tow
    :out => fail Refusal.already_out
  }
}

// Where in `wood` the plank is that `pick_up` would take.
fn Crossing.choose_plank(self) -> Int {
  @check_still()
  if @car.roof.size == planks_on_a_roof { fail Refusal.roof_full }
  nearest_plank(@wood, @car.pose) else fail Refusal.none_in_reach
}

// This is none if `pick_up` would be refused.
pub fn Crossing.plank_to_pick_up(self) -> Slab? {
  claim (result is not none) == @could_pick_up()

  @wood[@choose_plank() catch _ { return none }].slab
}

spec fn Crossing.could_pick_up(self) -> Bool {
  @is_still_enough()
    and @car.roof.size < 2
    and any timber in @wood { can_be_taken(timber, @car.pose) }
}

pub fn Crossing.pick_up(edit self) {
  claim succeeds == (old self).could_pick_up()
  claim if fails { identical(self, old self) } else { @seconds() == old @seconds() + 2 }
  claim if succeeds {
    nearest_plank(old @wood, @car.pose) is some(i)
      and (old @wood)[i].number is some(number)
      and @car.roof == old @car.roof + [number]
      and identical(@pick_ups, old @pick_ups + [(old @wood)[i].slab])
  }

  // It moves no mud and mends no rut. Nor does it move the car or the refuge, or end a wait.
  claim is_same_bed(old @ground, @ground)
  claim identical(@car, Car { ..old @car, roof: @car.roof })
  claim identical(@refuge.pose, old @refuge.pose) and identical(@stage, old @stage)

  index = @choose_plank()
  @car.roof.push(@wood[index].number else panic("a board is never chosen"))
  @pick_ups.push(@wood[index].slab)
  lift(edit @wood, index, edit @ground)
}

fn Crossing.choose_place(self) -> Slab {
  @check_still()
  number = @car.roof.last() else fail Refusal.roof_empty
  place_for(@terrain.planks[number], @car, @ground, @terrain)
}

// This is none if `lay` would be refused.
pub fn Crossing.place_to_lay(self) -> Slab? {
  @choose_place() catch _ { return none }
}

pub fn Crossing.lay(edit self) {
  claim succeeds == ((old self).place_to_lay() is not none)
  claim if fails { identical(self, old self) } else { @seconds() == old @seconds() + 2 }
  claim if succeeds {
    (old self).is_still_enough() and @planks_laid == old @planks_laid + 1
  }

  // It's the plank that was last picked up, and it goes where it was outlined.
  claim if succeeds {
    @wood.last() is some(laid)
      and laid.number is some(number)
      and old @car.roof == @car.roof + [number]
      and identical(some(laid.slab), (old self).place_to_lay())
  }

  // It moves no mud and mends no rut. Nor does it move the car, or end a wait.
  claim is_same_bed(old @ground, @ground)
  claim identical(@car, Car { ..old @car, roof: @car.roof }) and identical(@stage, old @stage)

  place = @choose_place()
  put_down(edit @wood, place, @car.roof.pop(), edit @ground)
  proof wood_keeps_firm(old @ground, @ground, @car.pose)
  @planks_laid += 1
  _ = @refuge.move_if_firm(@car.pose, @ground)
}

// Each of the lake's planks is on the roof or in one place on the ground, and there are no others.
spec fn each_plank_is_in_one_place(now: Crossing) -> Bool {
  every number: Int {
    lying = now.wood.count(timber => timber.number == number)
    aboard = now.car.roof.count(carried => carried == number)
    lying + aboard == (if 0 <= number < now.terrain.planks.size { 1 } else { 0 })
  }
}

// A plank keeps its size.
spec fn is_whole(timber: Timber, terrain: Terrain) -> Bool {
  number = timber.number else return true
  plank = terrain.planks.get(number) else return false
  identical(timber.slab.length, plank.length) and identical(timber.slab.width, plank.width)
}

// Picking up a plank does take wood away, so the claim leaves that out.
spec fn no_wood_is_taken_away(before: Crossing, after: Crossing) -> Bool {
  only_gains_wood(before.ground, after.ground)
    or identical(after.ground, marked(before.ground, after.car))
}
