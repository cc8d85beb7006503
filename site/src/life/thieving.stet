// How a monkey picks a target, creeps up on it and takes it.
import shading { vec2 }
import ../rules/ledger { Belonging }
import ./monkey { Monkey, leap_seconds }
import ./promises/worries
import ./ransom
import ./scaffolding
import ./terrace { distance }
import ./troop
import ./visitor { Visitor }
import ./world { World }

// How far from its tree a monkey will look for a target.
const range: F32 = 52
const sneak: F32 = 11
const witness_range: F32 = 12

// Long enough to pay the ransom and get clear, or one visitor could be robbed for ever.
const jumpy_seconds: F32 = 50

// A monkey has high hopes of anything that it has never seen traded, so novelties soon get tried.
const curiosity = 8

fn chance_of_taking(belonging: Belonging, owner: Visitor) -> F64 {
  if owner.clutching == belonging.kind { 0.15 } else { 0.9 }
}

// What a monkey expects to get for going after a belonging, less a share for the journey.
fn promise(monkey: Monkey, belonging: Belonging, owner: Visitor) -> F64 {
  ransom = F64(monkey.memory.going_rate(belonging.kind) else curiosity)
  journey = F64(distance(monkey.body.at, owner.body.at))
  ransom * chance_of_taking(belonging, owner) / (1.0 + journey / 30.0)
}

fn is_up_for_grabs(world: World, item: Size) -> Bool {
  world.ledger.belongings[item].holder is :visitor(owner)
    and world.visitors[owner].is_at_leisure()
    and world.visitors[owner].jumpy_for <= 0
}

// Sets out after the most promising belonging in range. Returns false if there's none.
pub fn pick_target(edit world: World, id: Size) -> Bool {
  marked = world.monkeys.filter_map(other => other.quarry()).map(item => world.owner_of(item))
  monkey = world.monkeys[id]
  var best: Size? = none, best_promise = 0.0
  for item, belonging in world.ledger.belongings {
    owner = world.visitors[belonging.owner]
    if not is_up_for_grabs(world, item) or marked.has(belonging.owner) { continue }
    if distance(owner.body.at, monkey.gang.tree) > range { continue }

    // Its judgment isn't perfect.
    guess = promise(monkey, belonging, owner) * (0.6 + world.rng.float() * 0.8)
    if guess > best_promise { (best, best_promise) = (item, guess) }
  }

  world.monkeys[id].begin(:stalking(best else return false), 10)
  true
}

pub fn stalk(edit world: World, id: Size, item: Size) {
  if not is_up_for_grabs(world, item) or world.monkeys[id].wait <= 0 {
    return troop.go_home(edit world, id)
  }

  victim_at = world.visitors[world.owner_of(item)].body.at
  edit monkey = world.monkeys[id]
  monkey.body.approach(victim_at, sneak)
  if distance(monkey.body.at, victim_at) < 4 {
    monkey.begin(:pouncing(item), leap_seconds / 2)
    monkey.airborne = leap_seconds
  }
}

// It grabs at the top of its leap.
pub fn pounce(edit world: World, id: Size, item: Size) {
  owner = world.owner_of(item)
  world.monkeys[id].body.approach(world.visitors[owner].body.at + vec2(0, 0.5), sneak)
  if world.monkeys[id].wait > 0 { return }
  if not is_up_for_grabs(world, item) { return troop.go_home(edit world, id) }

  chance = chance_of_taking(world.ledger.belongings[item], world.visitors[owner])
  if world.rng.chance(chance) {
    if not world.ledger.pass(item, :monkey(id)) { panic("it was up for grabs") }
    world.fashion.note_theft(item, world.kind_of(item))
    alarm_the_crowd(edit world, item)
    world.announce(:snatched(id, item), world.visitors[owner].body.at)
    world.monkeys[id].spot = troop.quiet_spot(edit world, id, 11, 18)
    world.monkeys[id].begin(:fleeing(item))
  } else {
    world.announce(:foiled(id, item), world.visitors[owner].body.at)
    troop.go_home(edit world, id)
  }
}

fn alarm_the_crowd(edit world: World, item: Size) {
  claim worries.calms_nobody(old world, world)
  claim scaffolding.puts_nobody_at_leisure(old world, world)

  (owner, kind) = (world.owner_of(item), world.kind_of(item))
  scene = world.visitors[owner].body.at
  for id, edit visitor in world.visitors {
    if id == owner {
      visitor.wariness.learn(kind, :was_robbed)
      visitor.clutching = none
      visitor.jumpy_for = jumpy_seconds
      visitor.begin(:startled(item), 1.4)
    } else if visitor.errand != :at_home and distance(visitor.body.at, scene) < witness_range {
      visitor.wariness.learn(kind, :saw_theft)
    }
  }
}

pub fn flee(edit world: World, id: Size, item: Size) {
  edit monkey = world.monkeys[id]
  if monkey.body.approach(monkey.spot, troop.sprint) {
    monkey.begin(:waiting(item), ransom.seconds_to_wait)
  }
}
