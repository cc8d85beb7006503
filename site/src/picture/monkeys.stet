// The monkeys. Each wears a scarf in its gang's color, and whatever it has stolen.
import math { pi }
import shading { Rgb, Vec2, abs, cos, direction, mix, saturate, sin, smoothstep, srgb, vec2 }
import ../life/monkey { Monkey, childhood, leap_seconds, lifespan }
import ./belongings { Load, Wearer }
import ./fruit
import ./plants
import ./sketch { Sketch }

const brown_fur = srgb(0x86502c)
const baby_fur = srgb(0xd08838)
const gray_fur = srgb(0x8c8078)
const bare_skin = srgb(0xf8cfa4)
const ink = srgb(0x2c1c18)

// The joints of a monkey that's sitting, running, or somewhere between the two.
data Pose { hip: Vec2, shoulder: Vec2, head: Vec2, hands: [Vec2; 2], feet: [Vec2; 2], run: F32 }

pub fn sketch_of(monkey: Monkey, id: Int, load: Load, time: F32) -> Sketch {
  grown = saturate(monkey.age / childhood)
  scale = if monkey.is_young() {
    mix(0.6, 0.85, grown)
  } else {
    mix(0.85, 1.12, saturate((monkey.age - childhood) / 10))
  }

  var sketch = Sketch { at: monkey.body.at, scale, facing: monkey.body.facing }
  own_time = time + F32(id) * 1.7
  pose = pose_of(monkey, own_time)
  fur = baby_fur
    .mix(brown_fur, grown)
    .mix(gray_fur, smoothstep(lifespan - 80, lifespan, monkey.age))
  sketch.origin.y = abs(sin(monkey.body.walked * 0.55)) * pose.run * 0.7
    + sin(monkey.airborne / leap_seconds * pi) * 4.5

  add_tail(edit sketch, pose, fur, own_time)
  add_limbs(edit sketch, pose, 0, fur * 0.7)
  sketch.limb(pose.hip, pose.shoulder, 1, fur, taper: 0.8)
  sketch.paint(
    pose.hip.mix(pose.shoulder, 0.4) + vec2(0.35, -0.25),
    vec2(0.5, 0.6),
    fur.mix(bare_skin, 0.5),
  )
  add_limbs(edit sketch, pose, 1, fur)
  sketch.oval(pose.head + vec2(-0.25, -1), vec2(1.1, 0.55), plants.color_of(monkey.gang))
  add_head(edit sketch, pose.head, fur)
  if monkey.task == :eating {
    fruit.add_banana(edit sketch, pose.hands[1] + vec2(0.2, 0.3), 1.4)
  }

  wearer = Wearer {
    head: pose.head,
    chest: pose.hands[1],
    hand: pose.hands[1],
    other_hand: pose.hands[1],
  }

  wearer.put_on(edit sketch, load.things, time)
  fruit.add_bunch(edit sketch, pose.hands[1], load.fruit)
  sketch
}

fn pose_of(monkey: Monkey, time: F32) -> Pose {
  run = saturate(monkey.body.speed() / 3 + monkey.airborne * 6)
  gallop = direction(monkey.body.walked * 1.1)
  is_carrying = monkey.loot() is not none or monkey.task == :bringing_fruit
  running_hand = if is_carrying { vec2(2.4, 1.2) } else { vec2(1 + gallop.x, 0.3) }
  sitting_hand = match monkey.task {
    :eating => vec2(1.5, 2.2 + sin(time * 9) * 0.25)
    :waiting(_) | :haggling(_) | :bringing_fruit => vec2(1.7, 1.9)
    // Now and then it scratches its head.
    else =>
      vec2(1.2, 0.5).mix(vec2(-0.9, 3.4 + sin(time * 16) * 0.2), saturate(sin(time * 0.7) * 9 - 8))
  }

  // It shakes its head at each offer that it refuses.
  shake = if monkey.task is :haggling(talks) and talks.refusals_left() > 0 {
    sin(time * 18) * saturate(0.6 - monkey.wait) * 0.5
  } else {
    0
  }

  Pose {
    hip: vec2(-0.3, 1).mix(vec2(-1.1, 1.7), run),
    shoulder: vec2(0, 2).mix(vec2(0.7, 1.8), run),
    head: vec2(0.25 + shake, 3.4 + sin(time * 2.2) * 0.06).mix(vec2(1.7, 2.8), run),
    hands: [vec2(0.9, 0.4).mix(vec2(1 + gallop.y, 0.3), run), sitting_hand.mix(running_hand, run)],
    feet: [
      vec2(1.1, 0.35).mix(vec2(-1.2 - gallop.y, 0.3), run),
      vec2(0.6, 0.2).mix(vec2(-1.2 - gallop.x, 0.3), run),
    ],
    run,
  }
}

// The tail curls more and more tightly toward its tip.
fn add_tail(edit sketch: Sketch, pose: Pose, fur: Rgb, time: F32) {
  var joint = pose.hip - vec2(0.6, 0.2), angle = mix(3.3, 2.7, pose.run)
  sketch.finish = :solid
  for segment in 0..8 {
    next = joint + direction(angle) * (0.8 - F32(segment) * 0.05)
    sketch.limb(joint, next, 0.22, fur * 0.6)
    joint = next
    angle -= 0.15 + F32(segment) * (0.14 + cos(time * 1.8) * 0.03)
  }

  sketch.finish = :outlined
}

fn add_limbs(edit sketch: Sketch, pose: Pose, side: Int, fur: Rgb) {
  sketch.limb(pose.hip, pose.feet[side], 0.55, fur, taper: 0.5)
  sketch.limb(pose.shoulder, pose.hands[side], 0.33, fur, taper: 0.8)
  for paw in [pose.feet[side], pose.hands[side]] { sketch.paint(paw, vec2(0.32, 0.24), bare_skin) }
}

fn add_head(edit sketch: Sketch, head: Vec2, fur: Rgb) {
  for ear in [vec2(-1.2, 0), vec2(1.15, 0.05)] { sketch.dot(head + ear, 0.48, bare_skin * 0.85) }
  sketch.dot(head, 1.18, fur)
  sketch.paint(head + vec2(0.3, -0.42), vec2(0.78, 0.55), bare_skin)
  for eye in [vec2(-0.08, 0.12), vec2(0.62, 0.12)] {
    sketch.paint(head + eye, vec2(0.46, 0.52), bare_skin)
    sketch.paint(head + eye, vec2(0.15, 0.2), ink)
  }

  sketch.paint(head + vec2(0.35, -0.55), vec2(0.3, 0.08), ink)
}
