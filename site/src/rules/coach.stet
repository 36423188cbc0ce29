// Watches the driving, and picks the one piece of advice that would help most.
import ./bumps { is_up_against_something }
import ./chassis { Wheel }
import ./crossing { Crossing }

pub table Advice | words: Str {
  start          | "It starts! Hold ↑ or slide the pedal, and head east for the boat ramp."
  firm           | "Firm ground. Gather speed before the silt."
  soft           | "Soft going. Feather the pedal, and keep it in the green."
  spinning       | "Wheelspin is digging you in. Ease off!"
  stuck          | "Stuck? Rock it: back up gently, then take a run. Or call the tractor."
  fetch_plank    | "Stuck? Pick up the outlined plank, rock it, or call the tractor."
  lay_plank      | "Stuck? Lay a plank under the wheels, rock it, or call the tractor."
  rutted         | "Caught in your own ruts? Rock it: back up gently, then take a run."
  blocked        | "Something’s in the way. Back up and steer round it."
  towed          | "The tractor is taking you back to where all four wheels last stood firm."
  out            | "Out of the lake bed!"
}

// Advice stays up for at least this many ticks, so that it can be read.
const reading_ticks = 100

// A car that has crawled for this many ticks is going nowhere.
const patience = 110

pub type Coach {
  pub readonly advice: Advice = :start,
  shown_ticks: Int = 0,
  stalled_ticks: Int = 0,
}

pub fn Coach.new() -> Coach { Coach {} }

// Lets one tick pass.
pub fn Coach.watch(edit self, crossing: Crossing) {
  // Planks are only mentioned for as long as one could be picked up or laid.
  claim if @advice is :fetch_plank { crossing.plank_to_pick_up() is not none }
  claim if @advice is :lay_plank { crossing.place_to_lay() is not none }

  is_trying = crossing.can_call_tractor() or crossing.car.controls.pedal.abs() > 0.2
  @stalled_ticks = if is_trying and crossing.car.speed() < 0.3 { @stalled_ticks + 1 } else { 0 }
  @shown_ticks += 1
  best = best_advice(crossing, @stalled_ticks > patience)
  is_urgent = best is :spinning | :towed | :out or not can_follow(@advice, crossing)
  if best != @advice and (@shown_ticks >= reading_ticks or is_urgent) {
    (@advice, @shown_ticks) = (best, 0)
  }
}

fn can_follow(advice: Advice, crossing: Crossing) -> Bool {
  match advice {
    :fetch_plank => crossing.plank_to_pick_up() is not none
    :lay_plank => crossing.place_to_lay() is not none
    :towed => crossing.stage is :towed(_)
    else => true
  }
}

fn best_advice(crossing: Crossing, is_stalled: Bool) -> Advice {
  // Advice never names an obstacle that isn't there, or offers a tractor that wouldn't come.
  claim if result is :blocked { is_up_against_something(crossing.car, crossing.terrain) }
  claim if result is :stuck | :fetch_plank | :lay_plank { crossing.can_call_tractor() }

  match crossing.stage {
    :waiting => :start
    :towed(_) => :towed
    :out => :out
    :driving | :parked => {
      is_spinning = Wheel.all.any(wheel => crossing.car.is_spinning(wheel))
      is_blocked = is_up_against_something(crossing.car, crossing.terrain)
      advice = while_driving(crossing.can_call_tractor(), is_stalled, is_spinning, is_blocked)
      if advice != :stuck { return advice }
      [Advice.lay_plank, :fetch_plank].first_where(way => can_follow(way, crossing)) else :stuck
    }
  }
}

table while_driving(
  is_soft: Bool,
  is_stalled: Bool,
  is_spinning: Bool,
  is_blocked: Bool,
) -> Advice {
  false | true  | _     | true  => :blocked
  false | true  | _     | false => :rutted
  false | false | _     | _     => :firm
  true  | _     | true  | _     => :spinning
  true  | true  | false | _     => :stuck
  true  | false | false | _     => :soft
}
