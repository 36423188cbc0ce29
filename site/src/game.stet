// The state of play.
import ./rules/crossing { Crossing }
import ./rules/lakes { Lake }

pub var lake = Lake.pond
pub var crossing = Crossing(Lake.pond.terrain())
