// The instruments: how the crossing is going, and what's under each wheel.
import icons { Icon }
import ./game
import ./rules/chassis { Wheel, planks_on_a_roof }
import ./rules/readings { WheelReading, bearing_of_ramp, clock, turn_to_ramp, wheel_reading }

pub view Progress() {
  <dl class="panel progress">
    <Figure name="Time">{clock(game.crossing.seconds())}</Figure>
    <Figure name="To the ramp">
      "{game.crossing.metres_left().to_fixed(0)} m"
      if game.crossing.stage is not :out { <Compass/> }
    </Figure>
    <Figure name="Water" class="water">"{game.crossing.car.flood.litres()} L"</Figure>
    <Figure name="Rescues">"{game.crossing.rescues.size}"</Figure>
    <Figure name="Planks">"{game.crossing.car.roof.size} of {planks_on_a_roof}"</Figure>
  </dl>
}

view Figure(name: Str, children: view(), ...div) {
  <div ...><dt class="caption">{name}</dt><dd>children()</dd></div>
}

view Compass() {
  live bearing = bearing_of_ramp(game.crossing.car.pose).to_int_clamped(-180, 180)
  live turn = turn_to_ramp(game.crossing.car.pose)

  <span
    class="compass"
    role="img"
    aria-label="{@turn.abs()} degrees to the car’s {if @turn < 0 { "left" } else { "right" }}"
    style.rotate="{@bearing}deg"
  >
    <Icon name={icons.arrow_right}/>
  </span>
}

pub view Advice() {
  <p
    class="panel advice"
    class.urgent={game.coach.advice is :spinning | :stuck | :fetch_plank | :lay_plank | :rutted}
    role="status"
  >
    {game.coach.advice.words}
  </p>
}

pub view Wheels() {
  live readings = Wheel.all.map(wheel => wheel_reading(game.crossing, wheel))

  <ul class="panel wheels" aria-label="Wheels">
    for reading in @readings { <WheelGauge reading={reading}/> }
  </ul>
}

// A grip of this many newtons fills a tyre's gauge.
const full_grip = 2400

view WheelGauge(reading: WheelReading) {
  <li class.soft={not reading.is_firm} class.spinning={reading.is_spinning}>
    <span class="tyre" aria-hidden="true">
      <span style.height="{min(100, reading.grip * 100 / full_grip)}%"></span>
    </span>
    <div>
      <span class="caption name">{reading.wheel.label}</span>
      <strong class="footing">
        {reading.footing}
        if reading.centimetres_sunk > 0 { " {reading.centimetres_sunk} cm" }
      </strong>
      <span class="figures">"{reading.load} kg · {reading.grip} N grip"</span>
    </div>
  </li>
}
