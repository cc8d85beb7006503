// The grass wears away under the crowd's feet, and grows back wherever they stop going.
import shading { Vec2, vec2 }
import ./field { Field }

const wear_per_unit_walked: F32 = 0.3
const regrowth_seconds: F32 = 75

// Wear is 0 on fresh grass and 1 on bare earth.
pub type Lawn { pub readonly wear: Field }

pub fn Lawn.new() -> Lawn { Lawn { wear: Field(1, 0) } }

pub fn Lawn.tread(edit self, at: Vec2, walked: F32) {
  for foot in [vec2(-0.6, -0.5), vec2(0.6, 0.5)] {
    @wear.deposit(at + foot, walked * wear_per_unit_walked / 2)
  }
}

pub fn Lawn.regrow(edit self, seconds: F32) {
  kept = (-seconds / regrowth_seconds).exp()
  for edit wear in @wear.values { wear = min(wear, 1) * kept }
}
