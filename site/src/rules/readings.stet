// The figures that the dashboard and the overhead picture show.
import ./chassis { Pose, Wheel, flooded_litres }
import ./crossing { Crossing, finish }
import ./ground { units_per_litre }
import ./soil { Soil }

pub data WheelReading {
  key wheel: Wheel,
  footing: Text,
  is_firm: Bool,
  is_spinning: Bool,
  load: Int,
  grip: Int,
  centimetres_sunk: Int,
}

pub fn wheel_reading(crossing: Crossing, wheel: Wheel) -> WheelReading {
  spec actual = crossing.car.contact(wheel, crossing.ground)
  claim result.load == actual.load and result.grip == actual.grip
  claim result.is_firm == actual.soil.is_firm() and result.footing == footing(actual.soil)
  claim result.wheel == wheel and result.is_spinning == crossing.car.is_spinning(wheel)

  contact = crossing.car.contact(wheel, crossing.ground)
  height = crossing.ground.height_at(crossing.car.pose.place_of(wheel))
  WheelReading {
    wheel,
    footing: footing(contact.soil),
    is_firm: contact.soil.is_firm(),
    is_spinning: crossing.car.is_spinning(wheel),
    load: contact.load,
    grip: contact.grip,
    centimetres_sunk: (height * -100.0).round().to_int_clamped(0, 100),
  }
}

fn footing(soil: Soil) -> Str {
  if soil.surface == :silt and soil.is_firm() { "Packed" } else { soil.surface.label }
}

pub data Summary {
  seconds: Int,
  is_out: Bool,
  rescues: Int,
  planks_laid: Int,
  litres_dug: Int,
  litres_piled: Int,
  litres_drained: Int,
}

// The ruts and the heaps are each measured from the ground itself.
pub fn Summary.new(crossing: Crossing) -> Summary {
  claim result.litres_dug == result.litres_piled
  claim result.litres_dug == crossing.ground.missing_mud() / 640
  claim result.is_out == (crossing.stage is :out) and result.seconds == crossing.seconds()
  claim result.planks_laid == crossing.planks_laid

  earthworks = crossing.ground.earthworks()
  Summary {
    seconds: crossing.seconds(),
    is_out: crossing.stage is :out,
    rescues: crossing.rescues.size,
    planks_laid: crossing.planks_laid,
    litres_dug: earthworks.dug / units_per_litre,
    litres_piled: earthworks.piled / units_per_litre,
    litres_drained: flooded_litres - crossing.car.flood.litres(),
  }
}

pub fn Summary.caption(self) -> Text {
  outcome = if @is_out { "Out in" } else { "Still in after" }
  help = if @rescues == 0 { "no help" } else { @rescues.with_noun("rescue", "rescues") }
  planks = if @planks_laid == 0 { "" } else { ", {@planks_laid.with_noun("plank", "planks")} laid" }
  mud = "{@litres_dug.with_commas()} litres of mud moved"
  "{outcome} {clock(@seconds)}, with {help}{planks} and {mud}"
}

// How many degrees the car would have to turn to the right, to face the ramp.
pub fn turn_to_ramp(car: Pose) -> Int {
  (bearing_of_ramp(car) - car.heading.to_degrees() + 180.0).floor_mod(360.0)
      .round()
      .to_int_clamped(0, 360)
    - 180
}

// The way to the ramp, in degrees clockwise from east.
pub fn bearing_of_ramp(car: Pose) -> F64 {
  way = finish - car.at
  way.y.atan2(way.x).to_degrees()
}

pub fn clock(seconds: Int) -> Text { "{seconds / 60}:{(seconds % 60).zero_pad(2)}" }
