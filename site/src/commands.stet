// What the player can do besides driving, by a button or by its key.
import icons { Icon }
import widgets/shortcuts
import widgets/toasts
import ./game
import ./input
import ./sound

pub table Command | label: Str | keys: Str {
  tractor         | "Tractor"  | "t"
  overhead        | "Overhead" | "o"
  mute            | "Mute"     | "m"
  menu            | "Menu"     | "escape"
}

live commands = Command.all.map(id => shortcuts.Command { id, label: id.label, keys: id.keys })

var listener = shortcuts.Listener()

// Commands go by the letter that's typed, and some layouts put one of those on a driving key.
// Driving comes first, since a command also has its button.
pub fn press(event: KeyEvent) {
  if not input.is_driving_key(event) and @listener.press(event, @commands) is some(command) {
    if not event.repeat { run(command) }
  } else {
    input.press(event)
  }
}

pub fn Command.is_typed(self, event: KeyEvent) -> Bool {
  not event.repeat and shortcuts.keys_of(event) is some(keys) and keys == @keys
}

fn run(command: Command) {
  match command {
    :tractor => call_tractor()
    :overhead => game.show(:overhead)
    :mute => sound.toggle()
    :menu => game.show(:menu)
  }
}

fn call_tractor() {
  if game.crossing.can_call_tractor() {
    game.call_tractor()
  } else if game.crossing.stage is :waiting | :driving | :parked {
    toasts.show("All four wheels are on firm ground already.", duration: 3s)
  }
}

pub view Tools() {
  <nav class="tools" aria-label="Tools">
    <Tool command={:tractor} icon={icons.tractor}/>
    <Tool command={:overhead} icon={icons.camera}/>
    <Tool
      command={:mute}
      icon={if sound.is_muted.value { icons.volume_x } else { icons.volume_2 }}
      aria-pressed={sound.is_muted.value}
    />
    <Tool command={:menu} icon={icons.menu}/>
  </nav>
}

view Tool(command: Command, icon: icons.Drawing, ...button) {
  <button class="panel" aria-label={command.label} on.click={run(command)} ...>
    <Icon name={icon}/>
    <span class="words">{command.label}<shortcuts.KeyCaps keys={command.keys}/></span>
  </button>
}
