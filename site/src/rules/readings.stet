// The figures that the dashboard shows.
import ./chassis { Wheel }
import ./crossing { Crossing }
import ./soil { Soil }

pub data WheelReading {
  key wheel: Wheel,
  footing: Text,
  is_firm: Bool,
  is_spinning: Bool,
  load: Int,
  grip: Int,
  centimetres_sunk: Int,
}

pub fn wheel_reading(crossing: Crossing, wheel: Wheel) -> WheelReading {
  spec actual = crossing.car.contact(wheel, crossing.ground)
  claim result.load == actual.load and result.grip == actual.grip
  claim result.is_firm == actual.soil.is_firm()

  contact = crossing.car.contact(wheel, crossing.ground)
  height = crossing.ground.height_at(crossing.car.pose.place_of(wheel))
  WheelReading {
    wheel,
    footing: footing(contact.soil),
    is_firm: contact.soil.is_firm(),
    is_spinning: crossing.car.is_spinning(wheel),
    load: contact.load,
    grip: contact.grip,
    centimetres_sunk: (height * -100.0).round().to_int_clamped(0, 100),
  }
}

fn footing(soil: Soil) -> Str {
  if soil.surface == :silt and soil.is_firm() { "Packed" } else { soil.surface.label }
}

pub fn clock(seconds: Int) -> Text { "{seconds / 60}:{(seconds % 60).zero_pad(2)}" }

expect [0, 59, 61, 3725].map(clock) == ["0:00", "0:59", "1:01", "62:05"]
expect footing(Soil { surface: :silt, packing: 699 }) == "Silt"
expect footing(Soil { surface: :silt, packing: 700 }) == "Packed"
