// The colors of the ground, in each kind of place.
import vectors { Vec3, vec3 }
import ../rules/terrain { Setting }

pub type Color = Vec3<F64>

// `smear` and `clod` are for mud that has landed on wood or stone. `steps` is how plainly the land
// above the shore has been cut into terraces.
pub data Palette {
  thick_crust: Color,
  thin_crust: Color,
  damp_silt: Color,
  wet_silt: Color,
  packed_silt: Color,
  turned_mud: Color,
  puddle: Color,
  shingle: Color,
  land: Color,
  steps: F64,
  smear: Text,
  clod: Text,
}

const woodland = Palette {
  thick_crust: vec3(214.0, 192.0, 152.0),
  thin_crust: vec3(166.0, 139.0, 101.0),
  damp_silt: vec3(143.0, 117.0, 86.0),
  wet_silt: vec3(84.0, 70.0, 57.0),
  packed_silt: vec3(158.0, 130.0, 94.0),
  turned_mud: vec3(112.0, 84.0, 58.0),
  puddle: vec3(124.0, 142.0, 146.0),
  shingle: vec3(176.0, 168.0, 150.0),
  land: vec3(108.0, 122.0, 66.0),
  steps: 0.0,
  smear: "#694d34",
  clod: "#4a3422",
}

// Red clay with milky green pools, in a pit whose sides are ochre.
const brickworks = Palette {
  thick_crust: vec3(228.0, 180.0, 140.0),
  thin_crust: vec3(192.0, 130.0, 94.0),
  damp_silt: vec3(168.0, 102.0, 72.0),
  wet_silt: vec3(122.0, 62.0, 46.0),
  packed_silt: vec3(186.0, 120.0, 84.0),
  turned_mud: vec3(148.0, 76.0, 50.0),
  puddle: vec3(128.0, 178.0, 166.0),
  shingle: vec3(222.0, 208.0, 186.0),
  land: vec3(192.0, 148.0, 88.0),
  steps: 0.3,
  smear: "#8a4630",
  clod: "#642f20",
}

pub fn palette_of(setting: Setting) -> read Palette {
  match setting {
    :woodland => woodland
    :brickworks => brickworks
  }
}
