// The visitors. Each one's looks follow from their number, and their pose from their errand.
import shading { Rgb, Vec2, abs, cos, random, saturate, sin, srgb, vec2 }
import ../life/visitor { Visitor }
import ../rules/kinds { Kind }
import ./belongings { Load, Wearer }
import ./fruit
import ./sketch { Sketch, pick }

const skins = [srgb(0xffd8b8), srgb(0xf0b890), srgb(0xcf9264), srgb(0x9c643e), srgb(0x7a4a30)]
const hairs = [srgb(0x2c2228), srgb(0x5a3624), srgb(0xe0b050), srgb(0xb4502c), srgb(0xdcdce0)]
const trousers = [srgb(0x38486e), srgb(0xf0e6d0), srgb(0x5c5068), srgb(0x4878a8)]

const shirts = [
  srgb(0xf06456),
  srgb(0x3c9ce0),
  srgb(0xfaf4e8),
  srgb(0xf898b4),
  srgb(0x28b8b0),
  srgb(0x8a6cd8),
  srgb(0xff9e48),
  srgb(0x3858a8),
]

const ink = srgb(0x2c2228)

const head = vec2(0.1, 5.9)
const shoulder = vec2(0, 4.3)

pub data Looks { skin: Rgb, hair: Rgb, shirt: Rgb, legs: Rgb, has_dress: Bool, height: F32 }

pub fn Looks.new(id: Int) -> Looks {
  seed = id * 10
  (skin, has_dress) = (pick(skins, seed), random(seed + 1) < 0.45)
  Looks {
    skin,
    hair: pick(hairs, seed + 2),
    shirt: pick(shirts, seed + 3),
    legs: if has_dress { skin } else { pick(trousers, seed + 4) },
    has_dress,
    height: if id % 9 == 0 { 0.76 } else { 0.92 + random(seed + 5) * 0.14 },
  }
}

pub fn sketch_of(visitor: Visitor, id: Int, load: Load, time: F32) -> Sketch {
  (looks, body) = (Looks(id), visitor.body)
  (stride, briskness) = (body.walked * 1.5 / looks.height, saturate(body.speed() / 4))
  swing = sin(stride) * briskness
  var sketch = Sketch {
    at: body.at,
    scale: looks.height,
    facing: body.facing,
    opacity: visitor.presence,
  }

  add_leg(edit sketch, looks, -0.3, -swing, max(-cos(stride), 0) * briskness)
  add_leg(edit sketch, looks, 0.3, swing, max(cos(stride), 0) * briskness)
  sketch.origin.y = abs(cos(stride)) * briskness * 0.18 + sin(time * 2 + F32(id)) * 0.04

  if visitor.errand is :startled(_) | :relieved {
    sketch.origin.y = abs(sin(visitor.wait * 8)) * 0.8
  }

  wearer = pose(visitor, load.has_parasol, swing, time)
  add_far_arm(edit sketch, looks, wearer.hand)
  add_torso(edit sketch, looks)
  add_head(edit sketch, looks, id)
  if not visitor.is_at_leisure() { add_mouth(edit sketch, visitor.errand == :relieved) }
  wearer.put_on(edit sketch, load.things, time)
  if visitor.errand is :pleading(_) { fruit.add_bunch(edit sketch, wearer.hand, load.fruit) }
  add_near_arm(edit sketch, looks, wearer.other_hand)
  sketch
}

fn pose(visitor: Visitor, has_parasol: Bool, swing: F32, time: F32) -> Wearer {
  var wearer = Wearer {
    head,
    chest: vec2(0, 3.5),
    hand: vec2(1 - swing * 0.7, 2.5),
    other_hand: vec2(swing * 0.9 - 0.9, 2.4),
  }

  if has_parasol { wearer.hand = vec2(1.5, 3.6) }
  if visitor.clutching is some(kind) { wearer.other_hand = grip_on(wearer, kind) }
  if visitor.errand is :pleading(_) { wearer.hand = vec2(2.2, 3.7 + sin(time * 5) * 0.2) }
  if visitor.errand is :startled(_) | :relieved {
    (wearer.hand, wearer.other_hand) = (vec2(2, 6.2), vec2(-2, 6.2))
  }

  wearer
}

// Where the free hand goes to hold something tightly.
fn grip_on(wearer: Wearer, kind: Kind) -> Vec2 {
  match kind {
    :hat | :crown => head + vec2(-0.6, 1.5)
    :spectacles => head + vec2(-0.8, 0.1)
    :camera => wearer.chest + vec2(0, 0.2)
    :parasol => wearer.hand + vec2(-0.2, 0.7)
    :balloon => wearer.chest + vec2(-0.2, 0.5)
  }
}

// A raised arm sticks its elbow out, so that a hand on a hat can be seen from far away.
fn add_near_arm(edit sketch: Sketch, looks: Looks, hand: Vec2) {
  from = shoulder - vec2(0.6, 0)
  elbow = if hand.y > head.y {
    vec2(-2.1, 5.4)
  } else if hand.y > 3 {
    vec2(-1.5, 3.1)
  } else {
    from.mix(hand, 0.5)
  }

  sketch.limb(elbow, hand, 0.33, looks.skin)
  sketch.limb(from, elbow, 0.42, looks.shirt, taper: 0.9)
  sketch.dot(hand, 0.4, looks.skin)
}

fn add_mouth(edit sketch: Sketch, is_smiling: Bool) {
  if is_smiling {
    sketch.add(:crescent, head + vec2(0.45, -0.6), vec2(0.45, 0.2), ink)
  } else {
    sketch.paint(head + vec2(0.45, -0.68), vec2(0.24, 0.28), ink)
  }
}

fn add_leg(edit sketch: Sketch, looks: Looks, hip_x: F32, swing: F32, lift: F32) {
  foot = vec2(hip_x + swing * 0.95, 0.3 + lift * 0.4)
  sketch.limb(vec2(hip_x, 2.4), foot, 0.42, looks.legs, taper: 0.75)
  sketch.oval(foot + vec2(0.2, -0.1), vec2(0.52, 0.28), ink)
}

fn add_far_arm(edit sketch: Sketch, looks: Looks, hand: Vec2) {
  from = shoulder + vec2(0.6, 0)
  sketch.limb(from, hand, 0.33, looks.skin)
  sketch.limb(from, from.mix(hand, 0.35), 0.42, looks.shirt)
}

fn add_torso(edit sketch: Sketch, looks: Looks) {
  if looks.has_dress {
    sketch.slab(vec2(0, 3.2), vec2(1.55, 1.7), looks.shirt, taper: 0.48)
  } else {
    sketch.slab(vec2(0, 3.5), vec2(1.05, 1.4), looks.shirt, taper: 0.92)
  }
}

fn add_head(edit sketch: Sketch, looks: Looks, id: Int) {
  if looks.has_dress and id % 2 == 0 {
    sketch.oval(head + vec2(-0.55, -0.5), vec2(0.95, 1.35), looks.hair)
  } else if looks.has_dress {
    sketch.dot(head + vec2(-1.2, 0.5), 0.6, looks.hair)
  }

  sketch.dot(head + vec2(-0.15, 0.15), 1.22, looks.hair)
  sketch.oval(head + vec2(0.2, -0.17), vec2(1, 0.98), looks.skin)
  for eye in [vec2(0.1, 0), vec2(0.78, 0)] { sketch.paint(head + eye, vec2(0.13, 0.17), ink) }
}
