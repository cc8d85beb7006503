// Growing up and growing old. A youngster steals nothing, but follows its elders and remembers the
// trades that it sees, so a gang's prices outlive the monkeys who found them.
import shading { vec2 }
import ../rules/ledger { Trade }
import ./monkey { Monkey, leap_seconds }
import ./ransom
import ./scaffolding
import ./terrace { distance }
import ./troop
import ./world { World }

pub const sight: F32 = 13

// Goes to sit by an elder of the gang who's about to trade. Returns false if there's none.
pub fn find_a_lesson(edit world: World, id: Size) -> Bool {
  gang = world.monkeys[id].gang
  teachers = List
    .filled_by(world.monkeys.size, other => other)
    .filter(other => world.monkeys[other].gang == gang and world.monkeys[other].is_trading())
  teacher = world.rng.choice(teachers) else return false

  // The owner will stand on the far side, so the youngster takes the side toward the tree.
  inward = ransom.owners_side(world.monkeys[teacher]) * -1
  seat = vec2(inward * (3.6 + F32(world.rng.float()) * 2.5), F32(world.rng.float()) * 5 - 1.5)
  world.monkeys[id].spot = world.monkeys[teacher].spot + seat
  world.monkeys[id].begin(:watching(teacher))
  true
}

pub fn watch(edit world: World, id: Size, teacher: Size) {
  if not world.monkeys[teacher].is_trading() { return troop.go_home(edit world, id, rest: 1) }

  lesson = world.monkeys[teacher].body.at
  edit monkey = world.monkeys[id]
  if monkey.body.approach(monkey.spot, troop.amble) { monkey.body.face(lesson) }
}

// Any youngster who's close enough learns from a trade, even one of another gang.
pub fn show_trade(edit world: World, elder: Size, trade: Trade) {
  spec were = old world.monkeys

  claim world.monkeys.size == were.size and every id in 0..were.size {
    scaffolding.learns_if_watching(were, world.monkeys, id, elder, trade)
  }

  scene = world.monkeys[elder].body.at
  for id in 0..world.monkeys.size {
    invariant every done in 0..id {
      scaffolding.learns_if_watching(were, world.monkeys, done, elder, trade)
    }

    invariant every later in id..were.size { identical(world.monkeys[later], were[later]) }

    if id == elder or not world.monkeys[id].is_young() { continue }
    if distance(world.monkeys[id].body.at, scene) > sight { continue }
    world.monkeys[id].memory.remember(trade)
    world.announce(:watched(id, trade.price), world.monkeys[id].body.at)
  }
}

// An old monkey climbs into the tree for good, and a baby who knows nothing comes down.
pub fn retire(edit world: World, id: Size) {
  gang = world.monkeys[id].gang
  doorstep = gang.tree + vec2(0, 3)
  if not world.monkeys[id].body.approach(doorstep, troop.amble / 2) { return }

  world.births += 1
  world.monkeys[id] = Monkey(world.births, gang, doorstep, 0)
  world.monkeys[id].airborne = leap_seconds / 2
  world.announce(:born(id), doorstep)
  troop.go_home(edit world, id)
}
