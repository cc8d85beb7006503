// A referee moves a world, and checks the README's rules from outside after each tick and touch.
import ../world { World }
import ./hunger
import ./marks { Marks }
import ./meddling { Touch }
import ./progress { Progress }
import ./purses
import ./snapshot { Snapshot }
import ./trades { Record }
import ./turns
import ./worries { Grips }
import ./worths { Worths }

pub data Referee {
  record: Record = Record {},
  grips: Grips = Grips {},
  progress: Progress = Progress(),
  worths: Worths = Worths {},
  marks: Marks = Marks {},
}

pub fn Referee.step(edit self, edit world: World) {
  before = Snapshot(world)
  @worths.begin_tick(world)
  world.step()
  @worths.check(world)
  sales = before.sales(world)
  check_owners(before, world)
  check_whereabouts(world)
  turns.check_tick(before, world)
  hunger.check_tick(before, world)
  purses.check_tick(before, world, sales)
  @record.check_tick(before, world, sales, @worths)
  worries.check_lessons(before, world, before.thefts(world), sales, before.hangings(world, @worths))
  @marks.check_tick(before, world, sales)
  @grips.check(world)
  @progress.check_tick(before, world)
}

pub fn Referee.touch(edit self, edit world: World, touch: Touch) {
  meddling.make_and_check(edit world, touch)
  if touch is :craze(kind) { @worths.note_order(kind, world.ticker.ticks) }
  @worths.check(world)
  @record.check_memories(world)
  @marks.check(world)
  check_whereabouts(world)
}

fn check_owners(before: Snapshot, world: World) {
  expect world.ledger.belongings.size == before.ledger.belongings.size
  for item, thing in world.ledger.belongings {
    was = before.ledger.belongings[item]
    expect (thing.owner, thing.kind) == (was.owner, was.kind)
  }
}

// The world agrees with the ledger about where each thing is, so none is lost from the picture or
// drawn twice.
fn check_whereabouts(world: World) {
  for item, thing in world.ledger.belongings {
    expect world.strays.has(item) == (thing.holder is :tree(_) | :ground)
    if thing.holder is :monkey(id) { expect world.monkeys[id].loot() == item }
  }

  for id, monkey in world.monkeys {
    if monkey.loot() is some(item) { expect world.ledger.belongings[item].holder == :monkey(id) }
  }
}
