import ./car { Controls }
import ./chassis { Pose }
import ./grid { point }
import ./lakes { Lake }
import ./terrain { Terrain }

data Lesson { crossing: Crossing, coach: Coach = Coach() }

// Holds the pedal, and returns each new piece of advice that's given.
fn Lesson.hold(edit self, pedal: F64, seconds: Int) -> List<Advice> {
  var given = List<Advice>()
  for _ in 0..seconds * 60 {
    before = @coach.advice
    @crossing.advance(Controls { pedal })
    @coach.watch(@crossing)
    if @coach.advice != before { given.push(@coach.advice) }
  }

  given
}

test "the advice follows a car into trouble and out again" {
  var lesson = Lesson { crossing: Crossing(Lake.pond.terrain()) }
  expect lesson.hold(0.0, 3).is_empty() and lesson.coach.advice == :start
  expect lesson.hold(1.0, 15) == [:firm, :soft, :spinning]
  expect lesson.hold(0.0, 5) == [:fetch_plank]
  lesson.crossing.call_tractor()
  expect lesson.hold(0.0, 12) == [:towed, :firm]
}

test "the advice stops telling of the tractor as soon as that's called off" {
  var lesson = Lesson { crossing: Crossing(Lake.pond.terrain()) }
  _ = lesson.hold(1.0, 15)
  lesson.crossing.call_tractor()
  lesson.coach.watch(lesson.crossing)
  expect lesson.coach.advice == :towed
  lesson.crossing.call_off()
  lesson.coach.watch(lesson.crossing)
  expect lesson.coach.advice == :soft
}

test "a stuck car with no plank in reach isn't told of planks" {
  var lesson = Lesson { crossing: Crossing(Lake.reservoir.terrain()) }
  _ = lesson.hold(1.0, 15)
  expect lesson.hold(0.0, 5) == [:stuck] and not Advice.stuck.words.contains("plank")
}

test "the advice says to lay a plank once one is aboard, and stops as soon as none could be" {
  var lesson = Lesson { crossing: Crossing(Lake.pond.terrain()) }
  _ = lesson.hold(1.0, 15)
  _ = lesson.hold(0.0, 5)
  for _ in 0..2 { lesson.crossing.pick_up() }
  lesson.coach.watch(lesson.crossing)
  expect lesson.coach.advice == :lay_plank
  for _ in 0..2 { lesson.crossing.lay() }
  lesson.coach.watch(lesson.crossing)
  expect lesson.coach.advice == :firm
}

test "a car that's pushing at the bank is told to back up" {
  var lesson = Lesson { crossing: Crossing(Lake.pond.terrain()) }
  expect lesson.hold(-0.4, 10).last() == :blocked
}

// The pond has a boulder at (24, 15), on thick crust.
test "so is one that's pushing at a boulder, with its nose or its tail" {
  (heading, pedal) = each((0.0, 0.4), (180.0, -0.4))
  start = Pose { at: point(20.0, 15.0), heading: heading.to_radians() }
  var lesson = Lesson { crossing: Crossing(Terrain { ..Lake.pond.terrain(), start }) }
  expect lesson.hold(pedal, 6).last() == :blocked
}

test "a car that's stalled in ruts that it has packed isn't told that something's in the way" {
  var lesson = Lesson { crossing: Crossing(Lake.pond.terrain()) }
  _ = lesson.hold(1.0, 15)

  // Gentle rocking packs the holes that it has dug, without getting it out of them.
  for pedal in [-0.3, 0.3, -0.3, 0.3, -0.3, 0.3] { _ = lesson.hold(pedal, 3) }
  expect not lesson.crossing.can_call_tractor() and lesson.crossing.car.speed() < 0.1
  expect lesson.coach.advice.words.contains("Rock it")
}
