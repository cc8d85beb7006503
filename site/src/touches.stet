// What the viewer can do to the world. Each touch is at a point of the picture, where things stand
// above the ground that they're on, and a gift goes to whoever is drawn there. So this file joins
// life/ to picture/, and the world itself needs no picture.
import shading { Vec2, vec2 }
import ./life/events { earshot }
import ./life/market
import ./life/monkey { leap_seconds }
import ./life/promises/touching
import ./life/strays
import ./life/terrace { distance }
import ./life/world { World }
import ./picture/aim { subject_at }
import ./rules/kinds { Kind }
import ./rules/ledger { Purse, keeps_fruit }

const flight: F32 = 16
const crate = 12

// Scatters the monkeys in earshot, who drop their loot, and shakes trophies out of the trees.
pub fn clap(edit world: World, at: Vec2) {
  claim touching.does_no_harm(old world, world)
  claim identical(world.visitors, old world.visitors)
  claim keeps_fruit(old world.ledger, world.ledger)

  world.announce(:clapped, at)
  for id in 0..world.monkeys.size {
    if distance(world.monkeys[id].body.at, at) < earshot { startle(edit world, id, at) }
  }

  for item, stray in copy world.strays {
    is_hanging = world.ledger.belongings[item].holder is :tree(_)
    if is_hanging and distance(stray.at - vec2(0, stray.height), at) < earshot {
      strays.drop(edit world, item, stray.at, stray.height)
    }
  }
}

fn startle(edit world: World, id: Size, noise: Vec2) {
  at = world.monkeys[id].body.at
  if world.monkeys[id].loot() is some(item) {
    strays.drop(edit world, item, at, 5)
    world.announce(:dropped(id, item), at)
  }

  edit monkey = world.monkeys[id]
  monkey.spot = at + ((at - noise).normalize() else vec2(1, 0)) * flight
  if monkey.airborne == 0 { monkey.airborne = leap_seconds }
  monkey.begin(:scattering, 2.5)
}

// Brings a crate to the nearest stall. Returns false if that one is full.
pub fn stock(edit world: World, at: Vec2) -> Bool {
  claim touching.does_no_harm(old world, world)
  claim identical(world.visitors, old world.visitors)
  claim world.ledger.belongings == old world.ledger.belongings
  claim every purse: Purse {
    spec gain = world.ledger.fruit_in(purse) - (old world.ledger).fruit_in(purse)
    if purse is :stall(_) { gain >= 0 } else { gain == 0 }
  }

  stall =
    terrace.stalls.min_by(stall => distance(stall.counter(), at)) else panic("there are stalls")
  count = market.stock(edit world.ledger, stall, crate)
  if count > 0 { world.announce(:stocked(count), stall.counter()) }
  count > 0
}

// Gives something to the visitor who's tapped, or if they own one, to the nearest who doesn't, and
// puts them at ease. Returns false if none is in reach.
pub fn give(edit world: World, at: Vec2, kind: Kind) -> Bool {
  claim touching.does_no_harm(old world, world)
  claim if result { touching.gives_one_gift(old world, world) } else { identical(world, old world) }

  // It goes to the visitor whose card Look would open there, unless they have one already.
  claim if subject_at(old world, at) is some(:visitor(id))
      and not (old world.ledger).owns(id, kind) {
    result and world.owner_of(old world.ledger.belongings.size) == id
  }

  meant = aim.visitor_at(world, at) else return false
  owner = if world.ledger.owns(meant, kind) {
    aim.nearest_visitor(world, at, without: kind) else return false
  } else {
    meant
  }

  world.announce(:given(world.ledger.belongings.size), at)
  world.visitors[owner].wariness.ease(world.ledger.kinds_gone(owner))
  world.ledger.hand_out(owner, kind)
}
