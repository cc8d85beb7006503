// Short animations of what has just happened. They're drawn over the figures.
import math { tau }
import shading { Rgb, Vec2, direction, saturate, smoothstep, srgb, vec2, white }
import ../life/events { Happening }
import ../life/world { World }
import ./belongings { Thing }
import ./bubbles
import ./fruit
import ./sketch { Sketch, scatter }

// How long anything that's tossed stays in the air. The ledger has it in its new hands already.
pub const toss_seconds: F32 = 0.7

pub const idea = srgb(0xfff07a)
const safe = srgb(0x7af0c8)
const pink = srgb(0xff8cb4)

pub fn all(world: World, time: F32) -> List<Sketch> {
  world.happenings.map(happening => sketch_of(happening, world, time))
}

fn sketch_of(happening: Happening, world: World, time: F32) -> Sketch {
  var sketch = Sketch { at: happening.at, finish: :glowing }
  age = happening.age
  match happening.event {
    :snatched(_, _) => add_burst(edit sketch, vec2(0, 6), bubbles.alarm, age)
    :foiled(_, _) => add_ripple(edit sketch, vec2(0, 5), 4.5, safe, age)
    :dropped(_, _) => add_burst(edit sketch, vec2(0, 4), white, age)
    :born(_) => add_burst(edit sketch, vec2(0, 2), pink, age / 2)
    :refused(_, _, _) => add_cross(edit sketch, age)
    :ransomed(_, item, price) => add_exchange(edit sketch, world, item, price, age, time)
    :watched(youngster, _) => add_bulb(edit sketch, world.monkeys[youngster].body.at, age)
    :clapped => add_clap(edit sketch, age)
    :stocked(count) => add_crateful(edit sketch, count, age)
    :given(item) => add_gift(edit sketch, world, item, age, time)
    :craze_began(_) | :craze_ended(_) => {}
  }

  sketch
}

// A point of a throw, as `flown` goes from 0 to 1.
fn arc(from: Vec2, to: Vec2, height: F32, flown: F32) -> Vec2 {
  from.mix(to, flown) + vec2(0, height * 4 * flown * (1 - flown))
}

// Where a belonging's owner has their head, in a sketch that stands at `at`.
fn owners_head(world: World, item: Size, at: Vec2) -> Vec2 {
  (world.visitors[world.owner_of(item)].body.at - at) * vec2(1, -1) + vec2(0, 6)
}

// The belonging and the fruit cross in the air.
fn add_exchange(edit sketch: Sketch, world: World, item: Size, price: Int, age: F32, time: F32) {
  owner = owners_head(world, item, sketch.at)
  if age >= toss_seconds {
    return add_burst(edit sketch, owner, safe, age - toss_seconds)
  }

  (flown, paws) = (age / toss_seconds, vec2(0, 2.5))
  sketch.finish = :inked
  belongings.add(edit sketch, Thing.of(world, item), arc(paws, owner, 6, flown), time)
  for index in 0..price {
    at = arc(owner - vec2(0, 2), paws, 1 + F32(index) * 0.5, flown)
    fruit.add_banana(edit sketch, at, flown * 6 + F32(index))
  }
}

fn add_gift(edit sketch: Sketch, world: World, item: Size, age: F32, time: F32) {
  owner = owners_head(world, item, sketch.at)
  if age >= toss_seconds {
    return add_burst(edit sketch, owner, idea, age - toss_seconds)
  }

  sketch.finish = :inked
  at = arc(Vec2.zero(), owner, 7, age / toss_seconds)
  belongings.add(edit sketch, Thing.of(world, item), at, time)
}

fn add_crateful(edit sketch: Sketch, count: Int, age: F32) {
  sketch.finish = :inked
  for index in 0..count {
    flown = (age - F32(index) * 0.03) / toss_seconds
    if not 0 <= flown < 1 { continue }
    at = arc(vec2(0, -6), vec2(0, 4.5) + scatter(index) * vec2(4, 0.5), 7, flown)
    fruit.add_banana(edit sketch, at, flown * 6 + F32(index))
  }
}

fn add_clap(edit sketch: Sketch, age: F32) {
  add_burst(edit sketch, Vec2.zero(), white, age)
  for echo in 0..2 {
    add_ripple(edit sketch, Vec2.zero(), events.earshot, white, age - F32(echo) * 0.12)
  }
}

fn add_ripple(edit sketch: Sketch, center: Vec2, radius: F32, color: Rgb, age: F32) {
  if not 0 <= age < 0.7 { return }
  spread = 1 - (1 - age / 0.7).powi(3)
  sketch.opacity = smoothstep(0.7, 0.35, age)
  sketch.add(:ring(0.5), center, vec2(1, 1) * (0.6 + spread * radius), color)
}

fn add_burst(edit sketch: Sketch, center: Vec2, color: Rgb, age: F32) {
  if age >= 0.5 { return }
  sketch.opacity = smoothstep(0.5, 0.3, age)
  for ray in 0..9 {
    outward = direction(F32(ray) * tau / 9)
    sketch.limb(
      center + outward * (2.6 + age * 4),
      center + outward * (1.3 + age * 6),
      0.24,
      color,
      taper: 0.4,
    )
  }
}

fn add_cross(edit sketch: Sketch, age: F32) {
  sketch.opacity = smoothstep(1.6, 1.2, age)
  sketch.origin = vec2(0, 8.5 + age)
  sketch.dot(Vec2.zero(), 1.8, bubbles.paper)
  for arm in [vec2(0.7, 0.7), vec2(0.7, -0.7)] { sketch.limb(arm, arm * -1, 0.3, bubbles.alarm) }
}

// A youngster has just learned a price.
fn add_bulb(edit sketch: Sketch, youngster: Vec2, age: F32) {
  (sketch.at, sketch.origin) = (youngster, vec2(0, 4 + saturate(age * 4) * 1.5))
  add_burst(edit sketch, Vec2.zero(), idea, age)
  (sketch.finish, sketch.opacity) =
    (:inked, smoothstep(events.lifetime, events.lifetime - 0.4, age))
  sketch.slab(vec2(0, -1), vec2(0.42, 0.45), bubbles.not_offered)
  sketch.dot(Vec2.zero(), 0.95, idea)
}
