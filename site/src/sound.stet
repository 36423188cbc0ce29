// The engine's note and the hiss of flying mud, which let the player hear the wheels break loose.
import browser
import storage
import ./game
import ./picture/shapes { scramble }
import ./rules/car { Car }

pub live is_muted = storage.slot("muted", false)

pub fn toggle() { @is_muted.set(not @is_muted.value) }

data Rig { context: AudioContext, pitch: AudioParam, engine: AudioParam, hiss: AudioParam }

var rig: Rig? = none

task play {
  run while game.screen == :driving and not @is_muted.value

  if @rig is none and window.supports("AudioContext") { @rig = Rig(AudioContext()) }
  playing = @rig else return
  loop {
    _ = await Window.next_frame()
    playing.follow(game.crossing.car)
  }
}

// A browser holds sound back until a click or a key press, which Escape doesn't count as, and it
// may stop it again later. So each one is a chance to start it.
task wake_on_input {
  loop {
    await Window.wait_for(["keydown", "pointerdown", "pointerup"])
    if @rig is some(rig) and rig.context.state != :running { wake(rig.context) }
  }
}

// A browser that still won't allow sound doesn't answer, so the next try takes this one's place.
action wake(context: AudioContext) {
  restart if running

  // The game can be played without sound.
  await context.resume() catch _ {}
}

fn Rig.new(context: AudioContext) -> Rig {
  motor = OscillatorNode(context, type: :sawtooth, frequency: 28)
  noise = AudioBufferSourceNode(context, buffer: white_noise(), loop_value: true)
  motor.start()
  noise.start()
  Rig {
    context,
    pitch: motor.frequency,
    engine: voice(context, motor, BiquadFilterNode(context, type: :lowpass, frequency: 320, q: 4)),
    hiss: voice(context, noise, BiquadFilterNode(context, type: :bandpass, frequency: 900)),
  }
}

// Plays a source through a filter, and returns its volume, which starts at nothing.
fn voice(context: AudioContext, source: AudioNode, filter: BiquadFilterNode) -> AudioParam {
  volume = GainNode(context, gain: 0)
  source.connect(filter)
  filter.connect(volume)
  volume.connect(context.destination)
  volume.gain
}

fn white_noise() -> AudioBuffer {
  samples = List.filled_by(22_050, i => F32(scramble(F64(i)) * 2.0 - 1.0))
  buffer = AudioBuffer(length: samples.size, sample_rate: 22_050)
  buffer.copy_to_channel(Float32Array(samples), 0)
  buffer
}

fn Rig.follow(self, car: Car) {
  now = @context.current_time
  pedal = car.controls.pedal.abs()
  slip = max(car.slip(:rear_left).abs(), car.slip(:rear_right).abs())
  @pitch.set_target_at_time(28.0 + pedal * 22.0 + (car.speed() + slip * 1.6) * 11.0, now, 0.06)
  sustain(@engine, 0.07 + pedal * 0.09, now)
  sustain(@hiss, min(slip * 0.045, 0.15), now)
}

// Holds a volume for a moment. Unless the next frame renews it, it then fades away, so a game
// that's paused, muted or hidden falls silent by itself.
fn sustain(volume: AudioParam, level: F64, now: F64) {
  volume.cancel_scheduled_values(now)
  volume.set_target_at_time(level, now, 0.05)
  volume.set_target_at_time(0, now + 0.2, 0.05)
}
