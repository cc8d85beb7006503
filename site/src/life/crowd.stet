// What each visitor does in one tick.
import shading { Vec2, clamp, saturate, vec2 }
import ../rules/kinds { Kind }
import ../rules/ledger { Purse, keeps_owners, returns_no_loot }
import ./market
import ./promises/worries
import ./promises/worths
import ./ransom
import ./strays
import ./terrace { Place, distance }
import ./ticker { tick, ticks_per_second }
import ./visitor { Errand }
import ./world { World }

// How much fruit a stroller picks up in passing.
const pocketful = 1

const elbow_room: F32 = 3.8
const berth: F32 = 9
pub const hurry: F32 = 11
const forgetting_ticks = 30 * ticks_per_second

// Within this distance of a place, a visitor makes straight for their own spot there.
const last_stretch: F32 = 12

pub fn step(edit world: World, id: Size) {
  claim keeps_owners(old world.ledger, world.ledger)
  claim returns_no_loot(old world.ledger, world.ledger)
  claim identical(world.monkeys, old world.monkeys)
  claim worries.forgets_nothing_that_is_gone(old world, world)
  claim worths.keeps_the_worth_of_what_is_gone(old world, world)
  claim world.history == old world.history and world.ticker == old world.ticker

  // They can buy fruit and pick things up, but they never get a ransom back, or lose anything.
  claim every purse: Purse {
    spec gain = world.ledger.fruit_in(purse) - (old world.ledger).fruit_in(purse)
    if purse == :visitor(id) { gain >= 0 } else { gain == 0 or purse is :stall(_) }
  }

  claim world.ledger.belongings.size == old world.ledger.belongings.size
  claim every item, thing in old world.ledger.belongings {
    (thing.holder == :ground and thing.owner == id) or world.ledger.belongings[item] == thing
  }

  claim every other, visitor in old world.visitors {
    other == id or identical(world.visitors[other], visitor)
  }

  world.visitors[id].wait -= tick
  world.visitors[id].jumpy_for -= tick
  if world.ticker.is_due(forgetting_ticks, offset: id * 31) {
    world.visitors[id].wariness.fade(world.ledger.kinds_gone(id))
  }

  if world.ticker.is_due(ticks_per_second / 2, offset: id) { mind_belongings(edit world, id) }
  match world.visitors[id].errand {
    :at_home => stay_home(edit world, id)
    :strolling => stroll(edit world, id)
    :admiring => admire(edit world, id)
    :startled(item) => if stand_a_while(edit world, id) { ransom.set_out(edit world, id, item) }
    :fetching_fruit(item, stall) => ransom.fetch_fruit(edit world, id, item, stall)
    :pleading(item) => ransom.plead(edit world, id, item)
    :relieved => if stand_a_while(edit world, id) { world.visitors[id].begin(:strolling) }
    :retrieving(item) => retrieve(edit world, id, item)
  }

  edit visitor = world.visitors[id]
  visitor.presence =
    saturate(visitor.presence + tick * (if visitor.errand == :at_home { -3 } else { 3 }))
  if visitor.is_at_leisure() {
    world.lawn.tread(visitor.body.at, visitor.body.speed() * tick)
  }
}

// Chooses what to hold tightly, and goes after anything of theirs that's lying on the grass.
fn mind_belongings(edit world: World, id: Size) {
  edit visitor = world.visitors[id]
  var carried = List<Kind>()
  for item, belonging in world.ledger.belongings {
    if belonging.owner != id { continue }
    if belonging.holder == :visitor(id) { carried.push(belonging.kind) }
    if belonging.holder == :ground and visitor.is_at_leisure() { visitor.begin(:retrieving(item)) }
  }

  visitor.clutching = visitor.wariness.tightest(carried)
}

// Returns true once the errand's time is up.
fn stand_a_while(edit world: World, id: Size) -> Bool {
  world.visitors[id].body.stand()
  world.visitors[id].wait <= 0
}

fn retrieve(edit world: World, id: Size, item: Size) {
  stray = world.strays.get(item) else panic("only its owner takes a thing from the ground")
  if world.visitors[id].body.approach(stray.at, hurry) and stray.height == 0 {
    strays.pick_up(edit world, item, id)
    world.visitors[id].begin(:strolling)
  }
}

fn stay_home(edit world: World, id: Size) {
  edit visitor = world.visitors[id]
  if visitor.wait <= 0 { visitor.arrive(edit world.rng) }
}

fn stroll(edit world: World, id: Size) {
  (goal, spot, pace) = (world.visitors[id].goal, world.visitors[id].spot, world.visitors[id].pace)
  if not travel(edit world, id, goal, spot, pace) { return }

  if goal.role == :stall { buy(edit world, id, goal, pocketful) }
  errand = if goal.role == :gate { Errand.at_home } else { :admiring }
  world.visitors[id].begin(errand, 4 + F32(world.rng.float()) * 7)
}

// Tops up a visitor's pocket to `wanted`, as far as the stall's stock allows.
pub fn buy(edit world: World, id: Size, stall: Place, wanted: Size) {
  missing = max(wanted - world.ledger.fruit_in(:visitor(id)), 0)
  _ = world.ledger.carry(market.purse_of(stall), :visitor(id), missing)
}

fn admire(edit world: World, id: Size) {
  push = jostling(world, id)
  edit visitor = world.visitors[id]
  visitor.body.steer(push)
  if visitor.wait <= 0 { visitor.choose_next_stop(edit world.rng) }
}

// Takes a step along the crowd's route to a place, and returns true on reaching `spot` there.
pub fn travel(edit world: World, id: Size, place: Place, spot: Vec2, speed: F32) -> Bool {
  push = jostling(world, id)
  edit body = world.visitors[id].body
  heading = if distance(body.at, place.at) > last_stretch {
    world.routes.heading(body.at, place)
  } else {
    terrace.way_round(body.at, spot)
  }

  // A push from ahead turns them aside, but can only slow them by half, so a crush never locks.
  (along, aside) = (push.dot(heading), push.dot(heading.perpendicular()))
  sidestep = clamp(aside + max(-along, 0) * 0.6, -speed, speed) * 0.7
  body.steer(
    heading * (speed + clamp(along, -speed, speed) / 2) + heading.perpendicular() * sidestep
  )
  distance(body.at, spot) < 2.5
}

// How hard the neighbors push a visitor away. People give a thief and its loot a wide berth, which
// also keeps them from hiding its trade.
fn jostling(world: World, id: Size) -> Vec2 {
  at = world.visitors[id].body.at
  var push = Vec2.zero()
  for other in world.visitors {
    if other.errand != :at_home { push += shove(at - other.body.at, elbow_room) }
  }

  for monkey in world.monkeys {
    if monkey.task is :waiting(_) | :haggling(_) {
      push += shove(at - monkey.body.at - vec2(0, 1.5), berth)
    }
  }

  push
}

fn shove(away: Vec2, room: F32) -> Vec2 {
  if away.length_squared() >= room * room { return Vec2.zero() }
  away.normalize_or_zero() * (room - away.length()) * 2
}
