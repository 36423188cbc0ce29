// What the player is holding down.
import ./rules/handling { Input }

// Keys go by their place on the keyboard, so that WASD is the same shape in every layout.
table DrivingKey | codes: [Str; 2] {
  forward        | ["ArrowUp", "KeyW"]
  backward       | ["ArrowDown", "KeyS"]
  left           | ["ArrowLeft", "KeyA"]
  right          | ["ArrowRight", "KeyD"]
}

var held_codes = Set<Text>()

pub fn pedal() -> Input { :keys(axis(:backward, :forward)) }

pub fn steering() -> Input { :keys(axis(:left, :right)) }

fn axis(negative: DrivingKey, positive: DrivingKey) -> F64 { weight(positive) - weight(negative) }

fn weight(key: DrivingKey) -> F64 {
  if key.codes.any(code => @held_codes.has(code)) { 1.0 } else { 0.0 }
}

pub fn press(event: KeyEvent) {
  // A Mac reports no key's release while Command is down, so a key would stick.
  if event.meta { let_go() }
  if event.meta or event.ctrl or event.alt { return }
  if not DrivingKey.all.any(key => key.codes.has(event.code)) { return }
  event.prevent_default()
  @held_codes.add(event.code)
}

pub fn release(event: KeyEvent) { @held_codes.swap_remove(event.code) }

pub fn let_go() { @held_codes = Set<Text>() }

// A key that's released in another window is never reported.
task let_go_on_blur {
  loop {
    await Window.wait_for(["blur"])
    let_go()
  }
}
