// What's promised of a thing's worth while it's gone. Each rule compares the world before and after
// a turn, a tick or a touch, and none of this is ever run.
import ../../rules/ledger { is_gone }
import ../world { World }

spec fn is_worth_the_same(before: World, after: World, item: Size) -> Bool {
  if before.owner_of(item) < before.visitors.size { after.worth_of(item) == before.worth_of(item) }
}

// Whatever is gone after a turn or a touch is worth what it was before, even if it has only just
// been snatched.
pub spec fn keeps_the_worth_of_what_is_gone(before: World, after: World) -> Bool {
  every item in 0..before.ledger.belongings.size {
    if is_gone(after.ledger.belongings[item]) { is_worth_the_same(before, after, item) }
  }
}

// The same, for what's gone at both ends of a tick. Only a thing that was lying about, with a
// monkey leaping for it, could have been in its owner's hands in between.
pub spec fn keeps_the_worth_of_what_stays_gone(before: World, after: World) -> Bool {
  every item, thing in before.ledger.belongings {
    if is_gone(thing) and is_gone(after.ledger.belongings[item]) {
      is_worth_the_same(before, after, item)
        or (thing.holder is :tree(_) | :ground and is_leapt_for(before, item))
    }
  }
}

pub spec fn is_leapt_for(world: World, item: Size) -> Bool {
  any monkey in world.monkeys { monkey.task == :pouncing(item) }
}
