// What the player can do besides driving, by a button or by its key.
import icons { Icon }
import widgets/shortcuts
import ./game
import ./input
import ./notices
import ./sound

// `keys` is what a command's key types, and `place` is where that is on a US keyboard.
pub table Command | label: Str | keys: Str | place: Str? {
  pick_up         | "Pick up"  | "p"       | "KeyP"
  lay             | "Lay"      | "l"       | "KeyL"
  tractor         | "Tractor"  | "t"       | "KeyT"
  overhead        | "Overhead" | "o"       | "KeyO"
  mute            | "Mute"     | "m"       | "KeyM"
  menu            | "Menu"     | "escape"  | none
}

// The command that a key does, on any screen. Some layouts put a command's letter on a driving key,
// and driving comes first.
pub fn command_for(event: KeyEvent) -> Command? {
  // No key does two things, or is taken from the browser.
  spec is_taken = input.is_driving_key(event) or event.ctrl or event.alt or event.meta
  claim if is_taken { result is none }

  // Whatever they type, these five keys are never left with nothing to do.
  claim if not is_taken and event.code is "KeyP" | "KeyL" | "KeyT" | "KeyO" | "KeyM" {
    result is not none
  }

  if input.is_driving_key(event) or event.ctrl or event.alt or event.meta { return none }
  if Command.all.first_where(command => command.is_typed(event)) is some(typed) { return typed }
  Command.all.first_where(command => command.place == event.code)
}

// Shift only makes a letter a capital, but with Escape it's the browser's shortcut.
fn Command.is_typed(self, event: KeyEvent) -> Bool {
  event.key.lower_ascii() == @keys and not (event.shift and self == :menu)
}

pub fn press(event: KeyEvent) {
  if command_for(event) is some(command) {
    event.prevent_default()
    if not event.repeat { run(command) }
  } else {
    input.press(event)
  }
}

fn run(command: Command) {
  match command {
    // The crossing is paused behind the menu and the picture, and nothing may change it there.
    :pick_up | :lay | :tractor if game.screen != :driving => {}
    :pick_up => game.pick_up() catch refusal { notices.show(:refused(refusal.words)) }
    :lay => game.lay() catch refusal { notices.show(:refused(refusal.words)) }
    :tractor => call_or_call_off()
    :overhead => game.show(:overhead)
    :mute => sound.toggle()
    :menu => game.show(:menu)
  }
}

fn call_or_call_off() {
  if game.crossing.can_call_tractor() {
    game.call_tractor()
  } else if game.crossing.can_call_off() {
    game.call_off()
    notices.show(:called_off)
  } else {
    why = match game.crossing.stage {
      :waiting | :driving | :parked => "All four wheels are on firm ground already."
      :towed(_) => "It’s too late to call off: the tractor has moved the car."
      :out => "The car is out, and needs no tractor."
    }

    notices.show(:refused(why))
  }
}

// A dim button can still be pressed, and then says why it's dim.
pub view PlankTools() {
  <div class="plank-tools" role="group" aria-label="Planks">
    <Tool
      command={:pick_up}
      icon={icons.arrow_up_from_line}
      aria-disabled={game.crossing.plank_to_pick_up() is none}
    />
    <Tool
      command={:lay}
      icon={icons.arrow_down_to_line}
      aria-disabled={game.crossing.place_to_lay() is none}
    />
  </div>
}

pub view Tools() {
  <nav class="tools" aria-label="Tools">
    if game.crossing.stage is not :out { <TractorTool/> }
    <Tool command={:overhead} icon={icons.camera}/>
    <Tool
      command={:mute}
      icon={if sound.is_muted.value { icons.volume_x } else { icons.volume_2 }}
      aria-pressed={sound.is_muted.value}
    />
    <Tool command={:menu} icon={icons.menu}/>
  </nav>
}

view TractorTool() {
  live is_coming = game.crossing.can_call_off()

  <Tool
    command={:tractor}
    icon={if @is_coming { icons.ban } else { icons.tractor }}
    label={if @is_coming { "Call off" } else { Command.tractor.label }}
    class="tractor"
    class.coming={@is_coming}
  />
}

view Tool(command: Command, icon: icons.Drawing, label: Str? = none, ...button) {
  words = label else command.label
  <button class="panel" aria-label={words} on.click={run(command)} ...>
    <Icon name={icon}/>
    <span class="words">{words}<shortcuts.KeyCaps keys={command.keys}/></span>
  </button>
}
