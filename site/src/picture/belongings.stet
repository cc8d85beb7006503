// The belongings, each of which keeps its own colors whoever is wearing it.
import math { pi }
import shading { Rgb, Vec2, sin, srgb, vec2, white }
import ../life/world { World }
import ../rules/kinds { Kind }
import ./sketch { Sketch, pick }

const straws = [srgb(0xf6dc94), srgb(0xfff6e4), srgb(0xe8574c), srgb(0x3f5fa8), srgb(0xf0c070)]
const silks = [srgb(0xf0506e), srgb(0x40b8e0), srgb(0xff9a3c), srgb(0xb078e8), srgb(0xff8cc0)]
const ink = srgb(0x26222e)
const lens = srgb(0xc8f0ff)
pub const silver = srgb(0xc8ccd4)
const gold = srgb(0xffc820)
pub const sparkle = srgb(0xffffff)
pub const sparkle_edge = srgb(0x1c6cf0)

// `item` is its number in the ledger. It's prized while a craze counts toward its worth.
pub data Thing { item: Size, kind: Kind, is_prized: Bool = false }

pub fn Thing.of(world: World, item: Size) -> Thing {
  Thing { item, kind: world.kind_of(item), is_prized: world.is_prized(item) }
}

// All that a visitor or a monkey is carrying. A parasol sets the pose, so `has_parasol` is kept
// apart from the `things` to draw.
pub data Load { things: List<Thing>, fruit: Int, has_parasol: Bool }

pub fn Load.new(take things: List<Thing>, fruit: Int) -> Load {
  Load { has_parasol: things.any(thing => thing.kind == :parasol), things, fruit }
}

// Where things go on a visitor or a monkey, in its sketch.
pub data Wearer { head: Vec2, chest: Vec2, hand: Vec2, other_hand: Vec2 }

pub fn Wearer.place_for(self, kind: Kind) -> Vec2 {
  match kind {
    :hat => @head + vec2(0, 0.75)
    :crown => @head + vec2(0, 1.1)
    :spectacles => @head + vec2(0.4, 0.05)
    :camera => @chest + vec2(0.5, 0)
    :parasol => @hand
    :balloon => @other_hand
  }
}

pub fn Wearer.put_on(self, edit sketch: Sketch, things: [Thing], time: F32) {
  for thing in things.sorted_by(thing => Int(thing.kind)) {
    add(edit sketch, thing, @place_for(thing.kind), time)
  }
}

// Draws a thing so that the point by which it's worn or held is at `at`.
pub fn add(edit sketch: Sketch, thing: Thing, at: Vec2, time: F32) {
  silk = pick(silks, thing.item + 900)
  sketch.origin += at
  match thing.kind {
    :balloon => add_balloon(edit sketch, silk, time + F32(thing.item))
    :hat => add_hat(edit sketch, pick(straws, thing.item), silk)
    :parasol => add_parasol(edit sketch, silk)
    :spectacles => add_spectacles(edit sketch)
    :camera => add_camera(edit sketch)
    :crown => add_crown(edit sketch, silk)
  }

  if thing.is_prized { add_sparkles(edit sketch, thing, time) }
  sketch.origin -= at
}

// Where a thing's two sparkles go, which is at its edges, so that it can still be made out.
table sparkle_spots(kind: Kind) -> [Vec2; 2] {
  :balloon    => [vec2(-2.7, 7.4), vec2(0.2, 5.9)]
  :hat        => [vec2(-1.5, 1.6), vec2(2.1, 0.8)]
  :parasol    => [vec2(-3.3, 5.9), vec2(1.1, 6.2)]
  :spectacles => [vec2(-1.9, -0.2), vec2(1.8, 0.2)]
  :camera     => [vec2(-1.5, -0.6), vec2(1.5, 0.7)]
  :crown      => [vec2(-1.9, 1.8), vec2(1.9, 0.9)]
}

// One swells as the other shrinks, so there's always a large one. The edge shows by day, and the
// white by night.
fn add_sparkles(edit sketch: Sketch, thing: Thing, time: F32) {
  finish = sketch.finish
  sketch.finish = :glowing
  for index, spot in sparkle_spots(thing.kind) {
    radius = 0.95 + sin(time * 3 + F32(thing.item) + F32(index) * pi) * 0.3
    sketch.add(:star, spot, vec2(1, 1) * (radius + 0.4), sparkle_edge)
    sketch.add(:star, spot, vec2(1, 1) * radius, sparkle)
  }

  sketch.finish = finish
}

fn add_balloon(edit sketch: Sketch, color: Rgb, time: F32) {
  knot = vec2(sin(time * 1.3) * 0.5 - 1.2, 5.2)
  sketch.limb(Vec2.zero(), knot, 0.06, white * 3)
  sketch.oval(knot + vec2(0, 1.3), vec2(1.2, 1.45), color)
  sketch.paint(knot + vec2(0.4, 1.9), vec2(0.25, 0.35), color.mix(white, 0.7))
}

fn add_hat(edit sketch: Sketch, straw: Rgb, ribbon: Rgb) {
  sketch.oval(vec2(0, 0.05), vec2(2.1, 0.45), straw, tilt: 0.06)
  sketch.add(:dome, vec2(0, 0.7), vec2(1.15, 0.62), straw)
  sketch.paint(vec2(0, 0.32), vec2(1.12, 0.22), ribbon * 0.7)
}

fn add_parasol(edit sketch: Sketch, silk: Rgb) {
  top = vec2(-1.2, 5.4)
  sketch.limb(vec2(0.1, -0.4), top + vec2(-0.25, 1.2), 0.1, ink)
  sketch.add(:dome, top, vec2(3, 0.85), silk, tilt: 0.22)
  sketch.add(:dome, top, vec2(1.9, 0.85), silk.mix(white, 0.8), tilt: 0.22)
  sketch.add(:dome, top, vec2(0.7, 0.85), silk, tilt: 0.22)
}

fn add_spectacles(edit sketch: Sketch) {
  sketch.limb(vec2(-1.4, 0.15), vec2(0, 0.1), 0.09, ink)
  for center in [vec2(-0.5, 0), vec2(0.55, 0)] {
    sketch.dot(center, 0.58, ink)
    sketch.paint(center, vec2(0.4, 0.4), lens)
    sketch.paint(center + vec2(0.06, 0), vec2(0.13, 0.15), ink)
  }
}

fn add_camera(edit sketch: Sketch) {
  sketch.slab(vec2(-0.2, 0.65), vec2(0.4, 0.25), silver)
  sketch.slab(Vec2.zero(), vec2(1, 0.68), ink)
  sketch.dot(vec2(0.15, 0), 0.52, silver)
  sketch.paint(vec2(0.15, 0), vec2(0.27, 0.27), ink)
}

fn add_crown(edit sketch: Sketch, jewel: Rgb) {
  for point in -1..=1 {
    tip = vec2(F32(point) * 1.05, 1.6)
    sketch.limb(vec2(F32(point) * 0.65, 0.3), tip, 0.42, gold, taper: 0.3)
    sketch.dot(tip, 0.28, gold * 1.3)
  }

  sketch.slab(vec2(0, 0.15), vec2(1.15, 0.42), gold)
  sketch.paint(vec2(0, 0.2), vec2(0.28, 0.28), jewel)
}
