// What's promised of the viewer's claps, crates and gifts. Each rule compares the world before and
// after a touch, and none of this is ever run.
import ../../rules/kinds { Kind }
import ../../rules/ledger { is_kind_gone, keeps_fruit, keeps_owners, returns_no_loot }
import ../monkey { Monkey }
import ../visitor { Visitor }
import ../world { World }
import ./worries { worry }
import ./worths

// ## Every touch

// All that no touch may do, whatever else it's for.
pub spec fn does_no_harm(before: World, after: World) -> Bool {
  keeps_owners(before.ledger, after.ledger)
    and returns_no_loot(before.ledger, after.ledger)
    and keeps_memories(before.monkeys, after.monkeys)
    and keeps_appetites(before.monkeys, after.monkeys)
    and after.history == before.history
    and worries.forgets_nothing_that_is_gone(before, after)
    and worries.raises_no_worry(before, after)
    and worths.keeps_the_worth_of_what_is_gone(before, after)
}

// No monkey has learned or forgotten anything.
spec fn keeps_memories(before: [Monkey], after: [Monkey]) -> Bool {
  after.size == before.size
    and every id in 0..before.size { identical(after[id].memory, before[id].memory) }
}

spec fn keeps_appetites(before: [Monkey], after: [Monkey]) -> Bool {
  after.size == before.size
    and every id in 0..before.size { identical(after[id].appetite, before[id].appetite) }
}

// ## A gift

// There's one more belonging, and its owner is put at ease. No other belonging or fruit moves, and
// no monkey changes.
pub spec fn gives_one_gift(before: World, after: World) -> Bool {
  spec (were, are) = (before.ledger.belongings, after.ledger.belongings)
  are.size == were.size + 1
    and every item, thing in were { are[item] == thing }
    and keeps_fruit(before.ledger, after.ledger)
    and identical(after.monkeys, before.monkeys)
    and eases_only(before, after, are[were.size].owner)
}

// A gift takes 8 off each of its owner's worries, except about what's gone. Nothing else about them
// changes, and nor does any other visitor.
spec fn eases_only(before: World, after: World, owner: Size) -> Bool {
  after.visitors.size == before.visitors.size and every id, was in before.visitors {
    if id == owner {
      identical(after.visitors[id], Visitor { ..was, wariness: after.visitors[id].wariness })
        and every kind: Kind { worry(after, id, kind) == eased_worry(before, id, kind) }
    } else {
      identical(after.visitors[id], was)
    }
  }
}

spec fn eased_worry(world: World, id: Size, kind: Kind) -> Int {
  was = worry(world, id, kind)
  if is_kind_gone(world.ledger, id, kind) { was } else { max(was - 8, 0) }
}
