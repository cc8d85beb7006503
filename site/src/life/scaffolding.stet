// The steps on the way to the promises in promises/. Nobody relies on these but the prover, so they
// can change with the code. None of this is ever run.
import ../rules/ledger { Trade, is_gone, keeps_owners }
import ./monkey { Monkey }
import ./promises/dealings { learns, sees }
import ./promises/marking { mark_due, marks_due }
import ./world { World }

// ## Within a monkey's turn

// The part of dealings.teaches_just_who_saw that falls to youth.show_trade.
pub spec fn learns_if_watching(
  before: [Monkey],
  after: [Monkey],
  id: Size,
  seller: Size,
  trade: Trade,
) -> Bool {
  if id != seller and sees(before[id], before[seller]) {
    learns(before[id].memory, after[id].memory, trade.kind, trade.price)
  } else {
    identical(after[id].memory, before[id].memory)
  }
}

// Only someone at leisure is robbed, and a monkey's turn puts nobody at leisure, least of all its
// customer. So nothing is sold and then snatched again in one tick.
pub spec fn leaves_its_customer_alone(before: World, after: World) -> Bool {
  puts_nobody_at_leisure(before, after) and every item, thing in before.ledger.belongings {
    match (is_gone(thing), is_gone(after.ledger.belongings[item])) {
      (false, true) => is_at_leisure(before, thing.owner)
      (true, false) => not is_at_leisure(after, thing.owner)
      else => true
    }
  }
}

pub spec fn puts_nobody_at_leisure(before: World, after: World) -> Bool {
  every id in 0..before.visitors.size {
    if is_at_leisure(after, id) { is_at_leisure(before, id) }
  }
}

pub spec fn is_at_leisure(world: World, id: Size) -> Bool {
  id < world.visitors.size and world.visitors[id].is_at_leisure()
}

// ## Within a tick

// Outside of the monkeys' turns, a tick leaves them and all that they hold alone, and no visitor
// loses a fruit.
pub spec fn trades_nothing(before: World, after: World) -> Bool {
  identical(after.monkeys, before.monkeys)
    and keeps_owners(before.ledger, after.ledger)
    and after.ledger.belongings.size == before.ledger.belongings.size
    and every item, thing in before.ledger.belongings {
      if thing.holder is :monkey(_) { after.ledger.belongings[item] == thing }
    }
    and every id: Size {
      after.ledger.fruit_in(:monkey(id)) == before.ledger.fruit_in(:monkey(id))
        and after.ledger.fruit_in(:visitor(id)) >= before.ledger.fruit_in(:visitor(id))
    }
}

// Two pairs of worlds that agree on each monkey's mark agree on the list of them.
pub proof fn same_marks_due(before: World, after: World, start: World, end: World, count: Size) {
  require [before, after, start, end].all(world => count <= world.monkeys.size)
  require every id in 0..count { mark_due(before, after, id) == mark_due(start, end, id) }
  claim marks_due(before, after, count) == marks_due(start, end, count)

  if count > 0 { same_marks_due(before, after, start, end, count - 1) }
}
