// The pedal and the steering. They show where the keys have put them, and they can be dragged.
import ./game
import ./input { Lever }

pub view Levers() {
  live controls = game.crossing.car.controls
  live safe_ahead = percent(game.crossing.car.safe_pedal(game.crossing.ground, false))
  live safe_astern = percent(game.crossing.car.safe_pedal(game.crossing.ground, true))
  live pedal = percent(@controls.pedal)

  <div class="panel steering">
    <Track lever={:steering} label="Steering" position={percent(@controls.steering)}>
      <span class="knob" style.left="{50.0 + @controls.steering * 50.0}%"></span>
    </Track>
    <span class="caption">"Steer"</span>
  </div>
  <div class="panel pedal">
    <span class="caption">"Ahead"</span>
    <Track lever={:pedal} label="Pedal" position={@pedal}>
      <span class="safe ahead" style.height="{@safe_ahead}%"></span>
      <span class="safe astern" style.height="{@safe_astern}%"></span>
      <span
        class="knob"
        class.over={@pedal > @safe_ahead or -@pedal > @safe_astern}
        style.top="{50.0 - @controls.pedal * 50.0}%"
      ></span>
    </Track>
    <span class="caption">"Back"</span>
  </div>
}

// These take the levers' places once the car is out.
pub view WaysOn() {
  <button class="panel see" on.click={game.show(:overhead)}>"See the picture"</button>
  <button class="panel choose" on.click={game.show(:menu)}>"Choose a lake"</button>
}

fn percent(share: F64) -> Int { (share * 100.0).round().to_int_clamped(-100, 100) }

// A lever follows the pointer that took hold of it, and springs back when that lets go.
view Track(lever: Lever, label: Str, position: Int, children: view()) {
  <div
    class="track"
    role="meter"
    aria-label={label}
    aria-valuemin="-100"
    aria-valuemax="100"
    aria-valuenow={position}
    on.pointerdown={input.grab(lever, event)}
    on.pointermove={input.drag(lever, event)}
    on.pointerup={input.drop(lever, event)}
    on.pointercancel={input.drop(lever, event)}
    on.contextmenu.prevent={}
  >
    children()
  </div>
}
