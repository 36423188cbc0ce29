// Steps that the page's tests share.
import test_tabs { BrowserTab, TestColor, css, open_blank_tab, wait }

pub const called_off = "Tractor called off. No time lost."
pub const too_late = "It’s too late to call off: the tractor has moved the car."

// In a window of this size, a metre is 40 pixels.
pub fn open_menu(has_touch_screen: Bool = false) -> BrowserTab {
  tab = open_blank_tab()
  if has_touch_screen { tab.add_touch_screen() }
  tab.resize(960, 960)
  tab.set_frame_rate(10)
  tab.visit("/")
  wait(300ms)
  tab
}

pub fn open_game(has_touch_screen: Bool = false) -> BrowserTab {
  tab = open_menu(has_touch_screen: has_touch_screen)
  tab.click("Miller’s Pond")
  tab
}

// The car is bogged in the pond's stream bed, with two planks to the north.
pub fn open_bogged(window: (Int, Int) = (960, 960), has_touch_screen: Bool = false) -> BrowserTab {
  tab = open_game(has_touch_screen: has_touch_screen)
  tab.resize(window.0, window.1)
  hold(tab, "up", 15500ms)
  tab
}

pub fn hold(tab: BrowserTab, key: Str, time: Duration) {
  tab.key_down(key)
  wait(time)
  tab.key_up(key)
}

// Puts a finger on the middle of something, and keeps it there.
pub fn touch(tab: BrowserTab, target: Str, finger: Int) {
  box = tab.bounding_box(target)
  tab.finger_down(target, box.width / 2.0, box.height / 2.0, finger: finger)
}

// The color of the stage, so many metres east and south of the middle of the car.
pub fn color_near_car(tab: BrowserTab, east: F64, south: F64) -> TestColor {
  tab.color_at(css(".stage"), 394.7 + east * 40.0, 440.0 + south * 40.0)
}

// The print is 2,280 pixels wide, with a border of 40, and 25 to a metre.
pub fn color_in_picture(tab: BrowserTab, east: F64, south: F64) -> TestColor {
  scale = tab.bounding_box(css("#photograph")).width / 2280.0
  tab.color_at(css("#photograph"), (40.0 + east * 25.0) * scale, (40.0 + south * 25.0) * scale)
}

// Phones both ways up, a tablet and a laptop.
pub const windows = [
  (390, 800), (360, 640), (320, 568), (740, 360), (667, 375), (568, 320), (800, 600), (768, 1024),
  (1280, 800),
]

// Whether everything that matches is inside the window, and clear of the others.
pub fn fit_apart(tab: BrowserTab, target: Str, width: Int, height: Int) -> Bool {
  boxes = tab.bounding_boxes(target)
  for i, box in boxes {
    if box.x < 0.0 or box.x + box.width > F64(width) { return false }
    if box.y < 0.0 or box.y + box.height > F64(height) { return false }
    if boxes[..i].any(other => other.overlaps(box)) { return false }
  }

  true
}

// The figures at the top of the dashboard. `planks` are those on the roof.
pub data Progress { time: Text, to_ramp: Text, water: Text, rescues: Text, planks: Text }

pub fn progress(tab: BrowserTab) -> Progress {
  [time, to_ramp, water, rescues, planks] =
    tab.texts(css(".progress dd")) else panic("the dashboard should have five figures")
  Progress { time, to_ramp, water, rescues, planks }
}

// What those say before the pedal is touched.
pub fn at_the_start(to_ramp: Str) -> Progress {
  Progress { time: "0:00", to_ramp, water: "400 L", rescues: "0", planks: "0 of 2" }
}

// The figures that go with the overhead picture. `planks` are those that were laid.
pub data Ledger { dug: Text, piled: Text, drained: Text, rescues: Text, planks: Text }

pub fn ledger(tab: BrowserTab) -> Ledger {
  [dug, piled, drained, rescues, planks] =
    tab.texts(css(".ledger dd")) else panic("the picture should have five figures")
  Ledger { dug, piled, drained, rescues, planks }
}

// The number that a figure such as "65 m" begins with.
pub fn number_in(figure: Str) -> Int { figure.cut(' ').0.to_int() else panic("it's no number") }

pub fn metres_left(tab: BrowserTab) -> Int { number_in(progress(tab).to_ramp) }

// Where the pedal or the steering is, from -100 to 100.
pub fn position_of(tab: BrowserTab, lever: Str) -> Int {
  number_in(tab.attribute(css("{lever} .track"), "aria-valuenow") else panic("it's no lever"))
}

// What percentage of its half of the pedal's track a green band fills.
pub fn percent_green(tab: BrowserTab, band: Str) -> F64 {
  half_track = tab.bounding_box(css(".pedal .track")).height / 2.0
  tab.bounding_box(css(band)).height * 100.0 / half_track
}

// Drives to the ramp as the page says to: by the compass, with the pedal in the green, and backing
// up for another run whenever the car stalls.
pub fn drive_out(tab: BrowserTab) {
  for _ in 0..50 {
    before = metres_left(tab)
    for _ in 0..10 {
      if tab.count(css(".compass")) == 0 { return }
      compass = tab.name_of(css(".compass"))
      steer = if compass.ends_with("left") { "left" } else { "right" }
      if number_in(compass) > 3 { tab.key_down(steer) }
      feather(tab, "up", ".safe.ahead")
      if number_in(compass) > 3 { tab.key_up(steer) }
    }

    if metres_left(tab) != before { continue }
    for _ in 0..12 { feather(tab, "down", ".safe.astern") }
  }

  panic("the car didn't get out: {tab.screen()}")
}

fn feather(tab: BrowserTab, key: Str, band: Str) {
  is_in_green = F64(position_of(tab, ".pedal").abs()) < percent_green(tab, band)
  if is_in_green { hold(tab, key, 200ms) } else { wait(200ms) }
}
