// Bananas, on the stalls and in the gangs' hoards.
import shading { Rgb, Vec2, random, srgb, vec2 }
import ../life/terrace { Gang, Place }
import ./sketch { Sketch }

pub const yellow = srgb(0xffdf3a)
const planks = srgb(0xa8713f)
const canvas = srgb(0xfff6e6)
const awning = srgb(0x1f9e96)

pub fn add_banana(edit sketch: Sketch, at: Vec2, tilt: F32, color: Rgb = yellow) {
  sketch.add(:crescent, at, vec2(1.1, 0.48), color, tilt: tilt)
}

// A bunch fans out from the hand that holds it.
pub fn add_bunch(edit sketch: Sketch, hand: Vec2, count: Int) {
  for index in 0..count {
    offset = vec2(0.5 + F32(index % 4) * 0.22, F32(index % 4) * -0.3 + F32(index / 4) * 0.8 + 0.4)
    add_banana(edit sketch, hand + offset, 0.3 - F32(index % 4) * 0.3)
  }
}

// Every banana in a heap is drawn, in rows that narrow toward the top.
pub fn add_heap(edit sketch: Sketch, base: Vec2, count: Int, widest: Int) {
  var left = count, row = 0
  while left > 0 {
    in_row = min(left, max(widest - row, 2))
    for column in 0..in_row {
      offset = vec2((F32(column) - F32(in_row - 1) / 2) * 1.05, F32(row) * 0.6)
      add_banana(edit sketch, base + offset, random(row * 20 + column) * 1.2 - 0.2)
    }

    left -= in_row
    row += 1
  }
}

pub fn stall(place: Place, stock: Int) -> Sketch {
  var sketch = Sketch { at: place.counter() }
  for side in [vec2(-1, 1), vec2(1, 1)] {
    sketch.limb(vec2(5.3, 0.2) * side, vec2(5.3, 8.5) * side, 0.28, planks * 0.6)
  }

  sketch.slab(vec2(0, 4.9), vec2(5.2, 3.2), planks * 0.25)
  add_heap(edit sketch, vec2(0, 3.5), stock, 9)
  for board in 0..3 {
    sketch.slab(vec2(0, 0.6 + F32(board)), vec2(5.7, 0.58), planks)
  }

  for stripe in -3..=3 {
    color = if stripe % 2 == 0 { awning } else { canvas }
    sketch.dot(vec2(F32(stripe) * 1.85, 8), 0.95, color)
    sketch.limb(
      vec2(F32(stripe) * 1.85, 8.4),
      vec2(F32(stripe) * 1.55, 9.8),
      0.95,
      color,
      taper: 0.85,
    )
  }

  sketch
}

pub fn hoard(gang: Gang, count: Int) -> Sketch {
  var sketch = Sketch { at: gang.tree + vec2(0, 2) }
  add_heap(edit sketch, vec2(0, 0.4), count, (F32(count) * 2).sqrt().to_int_clamped() + 1)
  sketch
}
