// The signs that show what's being asked, offered and missed. They're drawn over everything else.
import shading { Vec2, abs, sin, srgb, vec2, white }
import ../life/monkey { Monkey }
import ../life/terrace { distance }
import ../life/world { World }
import ../rules/kinds { Kind }
import ./fruit
import ./plants
import ./sketch { Sketch }

pub const paper = srgb(0xfffaf0)
pub const slate = srgb(0x30384c)
pub const not_offered = srgb(0xdccfae)
pub const alarm = srgb(0xf03c3c)
pub const thread_color = srgb(0xff6ee0)

const slot = vec2(1.5, 2.2)
const slots_in_a_row = 6
const thread_pieces = 12
const thread_clearance: F32 = 4

pub fn all(world: World, time: F32) -> List<Sketch> {
  var sketches = List<Sketch>()
  for monkey in world.monkeys {
    item = monkey.loot() else continue
    owner = world.visitors[world.owner_of(item)]
    if not owner.is_after(item) { continue }

    anchor = anchor_of(monkey, world.kind_of(item))
    if monkey.task is :haggling(talks) {
      sketches.push(
        price_tag(monkey, anchor, talks.demand.asking, talks.offer(), talks.refusals_left())
      )
    } else {
      sketches.push(exclamation(owner.body.at, time))
    }

    if monkey.task is :waiting(_) {
      demand = monkey.demand_for(world.kind_of(item))
      sketches.push(price_tag(monkey, anchor, demand.asking, 0, demand.refusals))
    }
  }

  sketches
}

// Where a price tag's sketch stands. It's raised to clear loot that's held aloft.
pub fn anchor_of(monkey: Monkey, loot: Kind) -> Vec2 {
  monkey.body.at - vec2(0, if loot is :balloon | :parasol { 3.5 } else { 0 })
}

// Where a banana goes on a price tag that has `slots` of them.
pub fn slot_at(index: Int, slots: Int) -> Vec2 {
  (columns, rows) = (min(slots, slots_in_a_row), slots.ceil_div(slots_in_a_row))
  (column, row) = (index % slots_in_a_row, index / slots_in_a_row)
  vec2(F32(column) - F32(columns - 1) / 2, F32(rows - row) - 0.5) * slot + vec2(0, 8.7)
}

// It has a banana for each fruit that's asked, and those that are on offer are lit. The dots under
// them count the most offers that the monkey will still refuse.
fn price_tag(
  monkey: Monkey,
  anchor: Vec2,
  asking: Int,
  offered: Int,
  refusals_left: Int,
) -> Sketch {
  grid = vec2(F32(min(asking, slots_in_a_row)), F32(asking.ceil_div(slots_in_a_row))) * slot
  (center, half) = (vec2(0, 8.7 + grid.y / 2), grid / 2 + vec2(0.8, 0.7))
  color = plants.color_of(monkey.gang)

  var sketch = Sketch { at: anchor, finish: :glowing }
  sketch.slab(vec2(0, 7.2), vec2(0.9, 0.9), color, taper: 6)
  sketch.slab(center, half + 0.25, color)
  sketch.slab(center, half, paper)
  for index in 0..asking {
    add_slot(edit sketch, slot_at(index, asking), index < offered)
  }

  // Whatever is offered beyond the price sits on top of the tag.
  extra = offered - asking
  for index in 0..extra {
    add_slot(edit sketch, slot_at(index, extra) + vec2(0, grid.y + 1), true)
  }

  sketch.finish = :glowing
  for index in 0..refusals_left {
    at = vec2((F32(index) - F32(refusals_left - 1) / 2) * 1.1, 7.9)
    sketch.dot(at, 0.5, paper)
    sketch.dot(at, 0.36, alarm)
  }

  sketch
}

fn add_slot(edit sketch: Sketch, at: Vec2, is_offered: Bool) {
  sketch.finish = :glowing
  sketch.limb(
    at + vec2(0.25, 0.8),
    at + vec2(0.2, 1.2),
    0.15,
    if is_offered { slate } else { not_offered },
  )
  if is_offered { sketch.finish = :inked }
  fruit.add_banana(
    edit sketch,
    at,
    1.05,
    color: if is_offered { fruit.yellow } else { not_offered },
  )
}

// A thread runs from each owner to the thief that they're after, until the two begin to haggle.
pub fn threads(world: World) -> List<Sketch> {
  world.monkeys.filter_map(monkey => {
    item = try monkey.loot()
    owner = world.visitors[world.owner_of(item)]
    if not owner.is_after(item) or monkey.task is :haggling(_) { return none }
    thread(owner.body.at, monkey.body.at)
  })
}

// It's an unbroken arch with a knot at each end. The dark edge shows by day, and the pink by night.
fn thread(owner: Vec2, thief: Vec2) -> Sketch {
  var sketch = Sketch { at: owner, finish: :glowing }

  // It begins at the owner's waist, and ends just short of the thief, so as not to hide the loot.
  (start, length) = (vec2(0, 2.6), max(distance(owner, thief) - thread_clearance, 0))
  end = start + (thief - owner).normalize_or_zero() * vec2(length, -length)
  points = List.filled_by(thread_pieces + 1, index => {
    along = F32(index) / F32(thread_pieces)
    start.mix(end, along) + vec2(0, along * (1 - along) * length * 0.3)
  })

  for (radius, color) in [(F32(0.46), slate), (F32(0.22), thread_color)] {
    for index in 0..thread_pieces { sketch.limb(points[index], points[index + 1], radius, color) }
    for knot in [start, end] { sketch.dot(knot, radius + 0.35, color) }
  }

  sketch
}

fn exclamation(at: Vec2, time: F32) -> Sketch {
  var sketch = Sketch { at, origin: vec2(0, 9.6 + abs(sin(time * 6)) * 0.4), finish: :glowing }
  sketch.dot(Vec2.zero(), 1.25, alarm)
  sketch.limb(vec2(0, 0.6), vec2(0, -0.05), 0.24, paper, taper: 0.7)
  sketch.dot(vec2(0, -0.65), 0.22, paper)
  sketch
}

// A ring around someone whom the viewer is looking at.
pub fn marker(at: Vec2, time: F32) -> Sketch {
  var sketch = Sketch { at, finish: :glowing }
  sketch.add(:ring(0.55), vec2(0, 3), vec2(5, 5) + sin(time * 4) * 0.1, white)
  sketch
}
