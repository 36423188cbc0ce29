// What the player is holding down.
import ./rules/handling { Input }

// Keys go by their place on the keyboard, so that WASD is the same shape in every layout.
table DrivingKey | codes: [Str; 2] {
  forward        | ["ArrowUp", "KeyW"]
  backward       | ["ArrowDown", "KeyS"]
  left           | ["ArrowLeft", "KeyA"]
  right          | ["ArrowRight", "KeyD"]
}

var held_codes = Set<Text>()

pub type Lever = pedal | steering

// Each lever can have a finger of its own on it.
data Grasp { pointer: Int, position: F64 }

var grasps = Map<Lever, Grasp>()

pub fn pedal() -> Input { input_of(:pedal, axis(:backward, :forward)) }

pub fn steering() -> Input { input_of(:steering, axis(:left, :right)) }

fn input_of(lever: Lever, keys: F64) -> Input {
  if @grasps.get(lever) is some(grasp) { :lever(grasp.position) } else { :keys(keys) }
}

fn axis(negative: DrivingKey, positive: DrivingKey) -> F64 { weight(positive) - weight(negative) }

fn weight(key: DrivingKey) -> F64 {
  if key.codes.any(code => @held_codes.has(code)) { 1.0 } else { 0.0 }
}

pub fn is_driving_key(event: KeyEvent) -> Bool {
  DrivingKey.all.any(key => key.codes.has(event.code))
}

pub fn press(event: KeyEvent) {
  // A Mac reports no key's release while Command is down, so a key would stick.
  if event.meta { let_go() }
  if event.meta or event.ctrl or event.alt { return }
  if not is_driving_key(event) { return }
  event.prevent_default()
  @held_codes.add(event.code)
}

pub fn release(event: KeyEvent) { @held_codes.swap_remove(event.code) }

pub fn grab(lever: Lever, event: PointerEvent) {
  if event.button == 0 { follow(lever, event) }
}

pub fn drag(lever: Lever, event: PointerEvent) {
  if is_holding(lever, event) { follow(lever, event) }
}

fn follow(lever: Lever, event: PointerEvent) {
  share = if lever == :pedal { 1.0 - event.y / event.height } else { event.x / event.width }
  @grasps[lever] = Grasp { pointer: event.id, position: (share * 2.0 - 1.0).clamp(-1.0, 1.0) }
}

pub fn drop(lever: Lever, event: PointerEvent) {
  if is_holding(lever, event) { @grasps.swap_remove(lever) }
}

fn is_holding(lever: Lever, event: PointerEvent) -> Bool { @grasps.get(lever)?.pointer == event.id }

pub fn let_go() {
  @held_codes = Set<Text>()
  @grasps = Map<Lever, Grasp>()
}

// A key that's released in another window is never reported, and nor is one that's released while
// the browser asks whether to leave the page.
task let_go_when_away {
  loop {
    await Window.wait_for(["blur", "beforeunload"])
    let_go()
  }
}
