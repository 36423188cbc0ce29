import ../helpers { be_rescued, depth_in_anything, floored, hold, is_about }
import ../readings { Summary }

fn Crossing.wait(edit self, ticks: Int) {
  for _ in 0..ticks { @advance(Controls {}) }
}

fn Crossing.call_and_call_off(edit self) {
  @call_tractor()
  @wait(30)
  @call_off()
}

test "calling the tractor off gives back its twenty seconds, once, and it's no rescue" {
  var crossing = floored(:pond, 15)
  crossing.call_tractor()
  expect crossing.seconds() == 35 and crossing.rescues.size == 1 and crossing.can_call_off()
  crossing.wait(30)
  for _ in 0..2 { crossing.call_off() }
  expect crossing.seconds() == 15 and crossing.rescues.is_empty() and not crossing.can_call_off()
  expect is_about(crossing.car.pose.at, 39.5, 21.3) and crossing.car.flood.litres() == 318
  expect Summary(crossing).caption()
    == "Still in after 0:15, with no help and 796 litres of mud moved"
}

test "after calling off, planks can be moved at once, and the clock runs" {
  var crossing = floored(:pond, 15)
  crossing.call_and_call_off()
  for _ in 0..2 { crossing.pick_up() }
  expect crossing.car.roof.size == 2 and crossing.seconds() == 19
  expect crossing.tractor_pose() is not none
  crossing.wait(5 * ticks_per_second)
  expect crossing.seconds() == 24 and crossing.tractor_pose() is none
  crossing.lay()
  expect crossing.planks_laid == 1
}

test "calling off five times over leaves a moving car at rest, and costs nothing" {
  var crossing = floored(:pond, 7)
  expect crossing.car.speed().is_near(2.4, 0.05)
  for _ in 0..5 { crossing.call_and_call_off() }
  expect crossing.car.is_at_rest() and is_about(crossing.car.pose.at, 35.6, 21.8)
  expect crossing.seconds() == 7 and crossing.rescues.is_empty()
}

test "a tractor that's called again hauls the car round the boulder, as after a single call" {
  var once = floored(:valley, 8, steering: -1.0)
  var twice = copy once
  twice.call_and_call_off()
  expect be_rescued(edit twice) == be_rescued(edit once) and twice == once
  expect is_about(twice.car.pose.at, 14.1, 19.7) and twice.seconds() == 28
  expect twice.rescues.size == 1 and Summary(twice).litres_dug == 411
}

test "the way back round the boulder is kept when the car drives on after calling off" {
  var crossing = floored(:valley, 8, steering: -1.0)
  crossing.call_and_call_off()
  hold(edit crossing, Controls { pedal: 0.3 }, 1)
  for pose in be_rescued(edit crossing) { expect depth_in_anything(pose, crossing.terrain) < 0.01 }
  expect is_about(crossing.car.pose.at, 14.1, 19.7)
}

test "an earlier rescue still counts, and keeps its flag" {
  var crossing = floored(:reservoir, 15)
  _ = be_rescued(edit crossing)
  hold(edit crossing, Controls { pedal: 1.0 }, 10)
  crossing.call_and_call_off()
  crossing.call_off()
  expect crossing.seconds() == 45 and crossing.rescues.size == 1
  expect is_about(crossing.rescues[0], 31.3, 20.4)
}

test "the tractor can be called off for a second and a half, and then not at all" {
  var crossing = floored(:pond, 15)
  bogged = crossing
  crossing.call_tractor()
  for ticks in 0..410 {
    var pressed = copy crossing
    pressed.call_off()
    if ticks <= 90 {
      expect pressed.stage == :driving and pressed.seconds() == 15
      expect pressed.car.pose == bogged.car.pose and pressed.ground == bogged.ground
    } else {
      expect pressed == crossing
    }

    crossing.advance(Controls { pedal: 1.0 })
  }

  expect crossing.stage == :driving and crossing.rescues.size == 1
}

fn Crossing.tractor(self) -> Pose { @tractor_pose() else panic("the tractor isn't about") }

// Lets so many ticks pass, or fewer if the tractor goes. Returns how far from the car it is after
// each, and checks that it never jumps.
fn Crossing.watch_tractor(edit self, ticks: Int) -> List<F64> {
  var gaps = List<F64>()
  for _ in 0..ticks {
    was = @tractor()
    @advance(Controls {})
    now = @tractor_pose() else break
    expect was.travel_to(now) < 0.6
    gaps.push((now.at - @car.pose.at).length())
  }

  gaps
}

test "a tractor that's called off pulls up in sight of the car, and drives far away" {
  var crossing = floored(:pond, 15)
  crossing.call_tractor()
  crossing.wait(each(0, 30, 90))
  was = crossing.tractor()
  crossing.call_off()
  expect crossing.tractor() == was
  gaps = crossing.watch_tractor(3 * ticks_per_second)
  expect gaps.any(gap => gap < 6.0) and gaps[gaps.size - 1] > 31.0
  expect crossing.tractor_pose() is none
}

test "called again before it has gone, the same tractor comes back from where it is" {
  var crossing = floored(:valley, 8, steering: -1.0)
  crossing.call_and_call_off()
  crossing.wait(each(0, 60, 100, 129))
  was = crossing.tractor()
  crossing.call_tractor()
  expect crossing.tractor() == was
  gaps = crossing.watch_tractor(9 * ticks_per_second)
  expect gaps[89].is_near(5.5, 1e-9) and crossing.stage == :parked
  expect crossing.tractor_pose() is none
}

type Step = call | call_off | pick_up | lay | wait(u8) | drive(pedal: i8, steering: i8)

// The tally is what a bystander with a stopwatch would note down.
test "however the tractor is called and called off, the clock adds up" (steps: [Step; 24]) {
  set_time_limit(120s)
  var crossing = floored(:pond, 9), ticks = 9 * 60, planks = 0, flags = List<Point>()
  var since_call: Int? = none
  for step in steps {
    before = crossing
    match step {
      :call => {
        crossing.call_tractor()
        if crossing != before {
          flags.push(before.car.pose.at)
          since_call = 0
        }
      }
      :call_off => {
        crossing.call_off()
        if since_call.take() is some(0..=90) { _ = flags.pop() } else { expect crossing == before }
        expect crossing.ground == before.ground and crossing.wood == before.wood
        expect crossing.car == before.car
      }
      :pick_up => crossing.pick_up() catch _ { continue }
      :lay => crossing.lay() catch _ { continue }
      else => {}
    }

    if step is :pick_up | :lay { planks += 1 }
    (controls, length) = match step {
      :wait(length) => (Controls {}, Int(length))
      :drive(pedal, steering) =>
        (Controls { pedal: F64(pedal) / 128.0, steering: F64(steering) / 128.0 }, 45)
      else => (Controls {}, 0)
    }

    for _ in 0..length {
      if crossing.stage is :driving | :parked { ticks += 1 }
      since_call = since_call.map(waited => waited + 1)
      crossing.advance(controls)
    }

    expect crossing.rescues == flags
    expect crossing.seconds() == ticks / 60 + 2 * planks + 20 * flags.size
  }
}
