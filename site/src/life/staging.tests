// Helpers that set a small scene.
import shading { Vec2, vec2 }
import ../rules/kinds { Kind }
import ../rules/ledger { Holder, Ledger }
import ./world { World }

// A visitor whose errand takes more seconds than this is stuck. The longest took 93, in 24 hours of
// play on twelve seeds, half of it with random touches.
pub const longest_errand: F32 = 120

// Every visitor stays at home and owns nothing, and every monkey dozes, until a test says
// otherwise.
pub fn empty_terrace() -> World {
  var world = World(1)
  world.ledger = Ledger()
  for edit visitor in world.visitors { visitor.begin(:at_home, 9999) }
  lull_monkeys(edit world)
  world
}

// Every monkey dozes from now on, so that nothing else is stolen.
pub fn lull_monkeys(edit world: World) {
  for edit monkey in world.monkeys { monkey.begin(:resting, 9999) }
}

// Stands a visitor at a spot with a new belonging, and returns its number.
pub fn stand(edit world: World, id: Size, at: Vec2, kind: Kind) -> ignorable Size {
  world.visitors[id].body.at = at
  world.visitors[id].begin(:admiring, 9999)
  expect world.ledger.hand_out(id, kind)
  world.ledger.belongings.size - 1
}

// Steps until something is so, and fails the test if it isn't within `seconds`.
pub fn run_until(edit world: World, seconds: Int, is_done: fn(World) -> Bool) {
  for _ in 0..seconds * 60 {
    if is_done(world) { return }
    world.step()
  }

  expect is_done(world)
}

// Follows item 0, which is the first thing that a scene hands out.
pub fn run_until_held_by(edit world: World, seconds: Int, holder: Holder) {
  run_until(edit world, seconds, now => now.ledger.belongings[0].holder == holder)
}

// Monkey 0 has just taken item 0 from visitor 0.
pub fn after_theft_of(kind: Kind) -> World {
  var world = empty_terrace()
  item = stand(edit world, 0, vec2(56, 40), kind)
  steal(edit world, 0, item)
  world
}

// A snatch can miss, so the monkey tries until it has the thing.
pub fn steal(edit world: World, monkey: Size, item: Size) {
  for _ in 0..60 * 60 {
    if world.ledger.belongings[item].holder == :monkey(monkey) { return }
    if world.monkeys[monkey].quarry() is none { world.monkeys[monkey].begin(:stalking(item), 10) }
    world.step()
  }

  panic("it never got it")
}

pub fn worry_of(world: World, id: Size, kind: Kind) -> Int {
  world.visitors[id].wariness.worry(kind)
}

// Adds to a visitor's worry, as that many thefts seen would.
pub fn add_worry(edit world: World, id: Size, kind: Kind, worry: Int) {
  for _ in 0..worry { world.visitors[id].wariness.learn(kind, :saw_theft) }
}

pub fn run_half_a_second(edit world: World) {
  for _ in 0..30 { world.step() }
}
