// A browser only makes a click of a tap if no other finger touched the screen meanwhile, and this
// game is driven with two thumbs. So the page clicks any button that's tapped in company.
import browser
import ./rules/grid { Point, point }

// A finger that's lifted more than this many pixels from where it landed was sliding, not tapping.
const slack = 24.0

// The taps of a double tap are less than this far apart.
const double_tap = 500ms

// Where each finger landed, and whether more than one has been down since the screen was last bare.
var landings = Map<Int, Point>()
var has_company = false

data Tap { button: HTMLButtonElement, finger: Touch, time: MonotonicTime }

var last_tap: Tap? = none

pub fn listen() {
  document.on_touchstart(event => land(event))
  document.on_touchend(event => lift(event))
}

fn land(event: TouchEvent) {
  @has_company = event.touches.size > 1
  if not @has_company { @landings = Map() }
  for finger in event.changed_touches { @landings[finger.identifier] = place_of(finger) }
}

fn lift(event: TouchEvent) {
  // Fingers that are lifted together are all listed in each one's event.
  for finger in event.changed_touches.filter(it => it.target == event.target) {
    landing = @landings.swap_remove(finger.identifier) else continue
    button = finger.target.as<HTMLButtonElement>() else continue
    if (place_of(finger) - landing).length() > slack { continue }
    tap = Tap { button, finger, time: Clock.monotonic() }
    is_unseen = @last_tap is some(last) and tap.is_on_what_replaced(last)

    // Whatever the page decides, the browser mustn't click as well.
    if (@has_company or is_unseen) and event.cancelable { event.prevent_default() }
    if is_unseen { continue }
    @last_tap = tap
    if @has_company { click(button) }
  }
}

// The first half of a double tap may put a button such as "Give up" under the second half. Stet
// guards against that, but not for the clicks that are made here.
fn Tap.is_on_what_replaced(self, last: Tap) -> Bool {
  there_now = document.element_from_point(last.finger.client_x, last.finger.client_y)
  @time - last.time < double_tap
    and (place_of(@finger) - place_of(last.finger)).length() <= slack
    and @button != last.button
    and there_now?.as<HTMLButtonElement>() == @button
}

fn place_of(finger: Touch) -> Point { point(finger.screen_x, finger.screen_y) }

action click(button: HTMLButtonElement) {
  overlap if running

  await button.click()
}
