// The visitors. Each one's looks follow from their number, and their pose from their errand.
import shading { Rgb, Vec2, abs, cos, random, saturate, sin, srgb, vec2 }
import ../life/visitor { Visitor }
import ./belongings { Thing, Wearer }
import ./sketch { Sketch, pick }

const skins = [srgb(0xffd8b8), srgb(0xf0b890), srgb(0xcf9264), srgb(0x9c643e), srgb(0x7a4a30)]
const hairs = [srgb(0x2c2228), srgb(0x5a3624), srgb(0xe0b050), srgb(0xb4502c), srgb(0xdcdce0)]
const trousers = [srgb(0x38486e), srgb(0xf0e6d0), srgb(0x5c5068), srgb(0x4878a8)]

const shirts = [
  srgb(0xf06456),
  srgb(0x3c9ce0),
  srgb(0xfaf4e8),
  srgb(0xf898b4),
  srgb(0x28b8b0),
  srgb(0x8a6cd8),
  srgb(0xff9e48),
  srgb(0x3858a8),
]

const ink = srgb(0x2c2228)

const head = vec2(0.1, 5.9)
const shoulder = vec2(0, 4.3)

pub data Looks { skin: Rgb, hair: Rgb, shirt: Rgb, legs: Rgb, has_dress: Bool, height: F32 }

pub fn Looks.new(id: Int) -> Looks {
  seed = id * 10
  (skin, has_dress) = (pick(skins, seed), random(seed + 1) < 0.45)
  Looks {
    skin,
    hair: pick(hairs, seed + 2),
    shirt: pick(shirts, seed + 3),
    legs: if has_dress { skin } else { pick(trousers, seed + 4) },
    has_dress,
    height: if id % 9 == 0 { 0.76 } else { 0.92 + random(seed + 5) * 0.14 },
  }
}

pub fn sketch_of(visitor: Visitor, id: Int, things: [Thing], time: F32) -> Sketch {
  (looks, body) = (Looks(id), visitor.body)
  (stride, briskness) = (body.walked * 1.5 / looks.height, saturate(body.speed() / 4))
  swing = sin(stride) * briskness
  var sketch = Sketch {
    at: body.at,
    scale: looks.height,
    facing: body.facing,
    opacity: visitor.presence,
  }

  add_leg(edit sketch, looks, -0.3, -swing, max(-cos(stride), 0) * briskness)
  add_leg(edit sketch, looks, 0.3, swing, max(cos(stride), 0) * briskness)
  sketch.origin.y = abs(cos(stride)) * briskness * 0.18 + sin(time * 2 + F32(id)) * 0.04

  wearer = pose(things, swing)
  add_arm(edit sketch, looks, shoulder + vec2(0.6, 0), wearer.hand)
  add_torso(edit sketch, looks)
  add_head(edit sketch, looks, id)
  add_arm(edit sketch, looks, shoulder - vec2(0.6, 0), wearer.other_hand)
  wearer.put_on(edit sketch, things, time)
  sketch
}

fn pose(things: [Thing], swing: F32) -> Wearer {
  has_parasol = things.any(thing => thing.kind == :parasol)
  Wearer {
    head,
    chest: vec2(0, 3.5),
    hand: if has_parasol { vec2(1.5, 3.6) } else { vec2(1 - swing * 0.7, 2.5) },
    other_hand: vec2(swing * 0.9 - 0.9, 2.4),
  }
}

fn add_leg(edit sketch: Sketch, looks: Looks, hip_x: F32, swing: F32, lift: F32) {
  foot = vec2(hip_x + swing * 0.95, 0.3 + lift * 0.4)
  sketch.limb(vec2(hip_x, 2.4), foot, 0.42, looks.legs, taper: 0.75)
  sketch.oval(foot + vec2(0.2, -0.1), vec2(0.52, 0.28), ink)
}

fn add_arm(edit sketch: Sketch, looks: Looks, from: Vec2, hand: Vec2) {
  sketch.limb(from, hand, 0.33, looks.skin)
  sketch.limb(from, from.mix(hand, 0.35), 0.42, looks.shirt)
}

fn add_torso(edit sketch: Sketch, looks: Looks) {
  if looks.has_dress {
    sketch.slab(vec2(0, 3.2), vec2(1.55, 1.7), looks.shirt, taper: 0.48)
  } else {
    sketch.slab(vec2(0, 3.5), vec2(1.05, 1.4), looks.shirt, taper: 0.92)
  }
}

fn add_head(edit sketch: Sketch, looks: Looks, id: Int) {
  if looks.has_dress and id % 2 == 0 {
    sketch.oval(head + vec2(-0.55, -0.5), vec2(0.95, 1.35), looks.hair)
  } else if looks.has_dress {
    sketch.dot(head + vec2(-1.2, 0.5), 0.6, looks.hair)
  }

  sketch.dot(head + vec2(-0.15, 0.15), 1.22, looks.hair)
  sketch.oval(head + vec2(0.2, -0.17), vec2(1, 0.98), looks.skin)
  for eye in [vec2(0.1, 0), vec2(0.78, 0)] { sketch.paint(head + eye, vec2(0.13, 0.17), ink) }
}
