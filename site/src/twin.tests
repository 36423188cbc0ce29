// A twin is a crossing that's driven just as the page's is, and that a test can look into.
import test_tabs { BrowserTab, css, wait }
import ./rules/crossing { Crossing }
import ./rules/handling { Input }

// The steering is left alone, turned by a key, or dragged to so many pixels along its track, which
// is 152 wide. To drag it, the test must have taken hold of it already.
pub type Steering = straight | left | right | dragged(x: F64)

pub fn drive_both(
  tab: BrowserTab,
  edit twin: Crossing,
  time: Duration,
  is_floored: Bool = false,
  steering: Steering = :straight,
) {
  var keys: List<Text> = if is_floored { ["up"] } else { [] }
  turn: Input = match steering {
    :straight => :keys(0.0)
    :left => {
      keys.push("left")
      :keys(-1.0)
    }
    :right => {
      keys.push("right")
      :keys(1.0)
    }
    :dragged(x) => {
      tab.point_at(css(".steering .track"), x, 20.0)
      :lever(x / 76.0 - 1.0)
    }
  }

  for key in keys { tab.key_down(key) }
  wait(time)
  for key in keys { tab.key_up(key) }

  pedal: Input = :keys(if is_floored { 1.0 } else { 0.0 })
  for _ in 0..time.ms() * 60 / 1000 { twin.advance(handling.eased(twin.car.controls, pedal, turn)) }
}
