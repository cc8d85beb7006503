// The balustrade, the gates, the shrine, the fountain and the lanterns.
import shading { Vec2, fract, random, srgb, vec2 }
import ../life/terrace
import ./sketch { Sketch, scatter }

const limestone = srgb(0xf0e2c8)
const brick = srgb(0xc9744e)
const thatch = srgb(0x54423e)
const gold = srgb(0xf2bc3c)
const timber = srgb(0x5e4034)
const lily_pad = srgb(0x5fb060)
const lotus = srgb(0xffa0c4)
const spray = srgb(0xe0f8ff)
const unlit_paper = srgb(0xe8583c)
const lit_paper = srgb(0xffdc8c)

// Where the lantern posts stand.
pub const lanterns = [
  vec2(10, 9),
  vec2(42, 9),
  vec2(92, 9),
  vec2(128, 9),
  vec2(168, 9),
  vec2(9, 44),
  vec2(62, 36),
  vec2(114, 40),
  vec2(167, 46),
  vec2(34, 66),
  vec2(96, 67),
  vec2(142, 66),
]

pub fn all() -> List<Sketch> {
  pillars =
    terrace.gates.flat_map(gate => [pillar(gate.at - vec2(0, 7)), pillar(gate.at + vec2(0, 11))])
  pillars + [balustrade(), shrine(), basin()]
}

fn balustrade() -> Sketch {
  var sketch = Sketch { at: vec2(0, 0.3), finish: :solid }
  for baluster in -40..160 {
    sketch.oval(vec2(F32(baluster) * 1.5, 1.6), vec2(0.4, 1.5), limestone * 0.8)
  }

  sketch.finish = :outlined
  for bay in -5..20 {
    x = F32(bay) * 12
    sketch.slab(vec2(x + 6, 0.3), vec2(6.2, 0.45), limestone * 0.85)
    sketch.slab(vec2(x + 6, 3.1), vec2(6.2, 0.45), limestone)
    sketch.slab(vec2(x, 1.9), vec2(0.9, 2.2), limestone)
    sketch.dot(vec2(x, 4.6), 0.7, limestone)
  }

  sketch
}

fn pillar(at: Vec2) -> Sketch {
  var sketch = Sketch { at }
  for tier in 0..4 {
    (half_width, y) = (2.6 - F32(tier) * 0.5, F32(tier) * 2.5)
    sketch.slab(vec2(0, y + 1.1), vec2(half_width, 1.3), brick)
    sketch.slab(vec2(0, y + 2.3), vec2(half_width + 0.5, 0.35), limestone, taper: 1.12)
  }

  sketch.slab(vec2(0, 11.2), vec2(0.7, 1.1), gold, taper: 0.2)
  sketch
}

fn shrine() -> Sketch {
  var sketch = Sketch { at: terrace.shrine.center + vec2(0, 2) }
  sketch.slab(vec2(0, 0.6), vec2(5.8, 0.7), limestone)
  sketch.slab(vec2(0, 1.8), vec2(4.8, 0.7), limestone)
  sketch.slab(vec2(0, 5), vec2(3.4, 2.7), brick)
  sketch.slab(vec2(0, 4.4), vec2(1.3, 2), gold)
  for tier in 0..4 {
    (half_width, y) = (6.4 - F32(tier) * 1.2, 8.4 + F32(tier) * 2.7)
    sketch.slab(vec2(0, y - 1.2), vec2(half_width * 0.55, 0.5), gold)
    sketch.slab(vec2(0, y), vec2(half_width, 1), thatch, taper: 0.4)
  }

  sketch.slab(vec2(0, 18.4), vec2(0.6, 1.1), gold, taper: 0.2)
  sketch
}

fn basin() -> Sketch {
  var sketch = Sketch { at: terrace.pond.center, finish: :flat }
  for pad in 0..9 {
    center = scatter(pad + 60).normalize_or_zero() * vec2(9, 3.6) * (0.7 + random(pad) * 0.3)
    sketch.oval(center - vec2(0, 0.4), vec2(1.2, 0.6), lily_pad * (0.7 + random(pad) * 0.4))
    if pad % 2 == 0 { sketch.add(:bush, center, vec2(0.6, 0.5), lotus) }
  }

  sketch.finish = :outlined
  sketch.slab(vec2(0, 1.6), vec2(1.3, 1.9), limestone, taper: 0.5)
  sketch.slab(vec2(0, 3.6), vec2(3, 0.7), limestone, taper: 2)
  sketch
}

// The fountain's drops, each of which flies over the same arc again and again.
pub fn fountain(time: F32) -> Sketch {
  var sketch = Sketch { at: terrace.pond.center + vec2(0, 0.1), finish: :flat, opacity: 0.8 }
  for drop in 0..70 {
    flown = fract(time * 0.6 + random(drop))
    landing = scatter(drop).normalize_or_zero() * vec2(5, 2)
    arc = vec2(0, 4.3 * (1 - flown) + 17 * flown * (1 - flown))
    sketch.dot(landing * flown + arc, 0.2, spray)
  }

  sketch
}

// `glow` runs from 0 by day to 1 by night.
pub fn lantern(at: Vec2, glow: F32) -> Sketch {
  var sketch = Sketch { at, finish: :solid }
  sketch.limb(vec2(0, 0), vec2(0, 9), 0.24, timber, taper: 0.7)
  sketch.limb(vec2(-0.3, 8.8), vec2(1.6, 9.1), 0.15, timber)
  sketch.sway = 0.06
  sketch.finish = :glowing
  sketch.oval(vec2(1.3, 7.8), vec2(0.85, 1), unlit_paper.mix(lit_paper, glow))
  sketch.finish = :flat
  for y in [6.8, 8.8] { sketch.slab(vec2(1.3, F32(y)), vec2(0.45, 0.14), timber) }
  sketch
}
