// The steps on the way to the promises in promises/. Nobody relies on these but the prover, so they
// can change with the code. None of this is ever run.
import ../rules/kinds { Kind }
import ../rules/ledger { Trade, is_gone, keeps_owners }
import ./monkey { Monkey }
import ./promises/dealings { learns, sees, sells_a, sells_to, sold }
import ./promises/marking { mark_due, marks_due, marks_kept }
import ./promises/worries
import ./promises/worths
import ./world { World }

// ## Within a monkey's turn

// The part of dealings.teaches_just_who_saw that falls to youth.show_trade.
pub spec fn learns_if_watching(
  before: [Monkey],
  after: [Monkey],
  id: Size,
  seller: Size,
  trade: Trade,
) -> Bool {
  if id != seller and sees(before[id], before[seller]) {
    learns(before[id].memory, after[id].memory, trade.kind, trade.price)
  } else {
    identical(after[id].memory, before[id].memory)
  }
}

// Only someone at leisure is robbed, and a monkey's turn puts nobody at leisure, least of all its
// customer. So nothing is sold and then snatched again in one tick.
pub spec fn leaves_its_customer_alone(before: World, after: World) -> Bool {
  puts_nobody_at_leisure(before, after) and every item, thing in before.ledger.belongings {
    match (is_gone(thing), is_gone(after.ledger.belongings[item])) {
      (false, true) => is_at_leisure(before, thing.owner)
      (true, false) => not is_at_leisure(after, thing.owner)
      else => true
    }
  }
}

pub spec fn puts_nobody_at_leisure(before: World, after: World) -> Bool {
  every id in 0..before.visitors.size {
    if is_at_leisure(after, id) { is_at_leisure(before, id) }
  }
}

spec fn is_at_leisure(world: World, id: Size) -> Bool {
  id < world.visitors.size and world.visitors[id].is_at_leisure()
}

// ## Within a tick

// A tick passes the time, and then moves the crowd, and then the monkeys. Each of the next three
// says what's known after one of those.
pub spec fn follows_the_clock(start: World, now: World) -> Bool {
  trades_nothing(start, now)
    and now.history.marks == marks_kept(start, now)
    and every item, thing in start.ledger.belongings {
      now.ledger.belongings[item] == thing or now.ledger.belongings[item].holder == :ground
    }
    and worths.keeps_the_worth_of_what_is_gone(start, now)
}

// The first `count` visitors have had their turns.
pub spec fn follows_visitors_turns(start: World, now: World, count: Size) -> Bool {
  trades_nothing(start, now)
    and now.history == start.history
    and now.ticker == start.ticker
    and every item, thing in start.ledger.belongings {
      thing.owner < count or now.ledger.belongings[item] == thing
    }
    and worries.forgets_nothing_that_is_gone(start, now)
    and worths.keeps_the_worth_of_what_is_gone(start, now)
}

// The first `count` monkeys have had theirs.
pub spec fn follows_monkeys_turns(start: World, now: World, count: Size) -> Bool {
  now.monkeys.size == start.monkeys.size
    and now.ledger.belongings.size == start.ledger.belongings.size
    and now.ticker == start.ticker
    and keeps_owners(start.ledger, now.ledger)
    and leaves_the_rest_waiting(start, now, count)
    and snatches_nothing_that_was_sold(start, now)
    and dealings.sells_only_at_the_agreed_price(start, now)
    and dealings.charges_nobody_for_nothing(start, now)
    and dealings.teaches_only_by_sales(start, now)
    and every id in 0..count { dealings.is_as_hungry_as_time_made_it(start, now, id) }
    and now.history.marks == start.history.marks + marks_due(start, now, count)
    and worries.calms_nobody(start, now)
    and worries.takes_hangings_to_heart(start, now)
    and worths.keeps_the_worth_of_what_is_gone(start, now)
}

// A monkey that's still to move has the task, the hunger, the fruit and the loot that it started
// with.
spec fn leaves_the_rest_waiting(start: World, now: World, count: Size) -> Bool {
  every id in count..now.monkeys.size {
    now.monkeys[id].task == start.monkeys[id].task
      and now.monkeys[id].gang == start.monkeys[id].gang
      and identical(now.monkeys[id].appetite, start.monkeys[id].appetite)
      and now.ledger.fruit_in(:monkey(id)) == start.ledger.fruit_in(:monkey(id))
  }
    and every item, thing in now.ledger.belongings {
      if thing.holder is :monkey(id) and id >= count { start.ledger.belongings[item] == thing }
    }
}

// What has been snatched was leapt for, and what has been sold can't be snatched again yet.
spec fn snatches_nothing_that_was_sold(start: World, now: World) -> Bool {
  every item, thing in start.ledger.belongings {
    match (is_gone(thing), is_gone(now.ledger.belongings[item])) {
      (false, true) => worths.is_leapt_for(start, item)
      (true, false) => not is_at_leisure(now, thing.owner)
      else => true
    }
  }
}

// Outside of the monkeys' turns, a tick leaves them and all that they hold alone, and no visitor
// loses a fruit.
spec fn trades_nothing(before: World, after: World) -> Bool {
  identical(after.monkeys, before.monkeys)
    and keeps_owners(before.ledger, after.ledger)
    and after.ledger.belongings.size == before.ledger.belongings.size
    and every item, thing in before.ledger.belongings {
      if thing.holder is :monkey(_) { after.ledger.belongings[item] == thing }
    }
    and every id: Size {
      after.ledger.fruit_in(:monkey(id)) == before.ledger.fruit_in(:monkey(id))
        and after.ledger.fruit_in(:visitor(id)) >= before.ledger.fruit_in(:visitor(id))
    }
}

// A turn adds the monkey's own sale and mark to those of the tick, and leaves the others' alone.
pub proof fn one_more_turn(start: World, earlier: World, now: World, id: Size) {
  require id < start.monkeys.size, follows_monkeys_turns(start, earlier, id)
  require keeps_owners(earlier.ledger, now.ledger), now.ticker == earlier.ticker
  require dealings.leaves_the_others_alone(earlier, now, id)
  require dealings.charges_nobody_for_nothing(earlier, now)
  require teaches_only_by_its_sale(earlier, now, id)
  claim dealings.charges_nobody_for_nothing(start, now)
  claim dealings.teaches_only_by_sales(start, now)
  claim marks_due(start, now, id) == marks_due(start, earlier, id)
  claim mark_due(start, now, id) == mark_due(earlier, now, id)

  prove every owner: Size {
    if sells_to(start, earlier, owner) or sells_to(earlier, now, owner) {
      sells_to(start, now, owner)
    }
  }

  prove every kind: Kind {
    if sells_a(start, earlier, kind) or sells_a(earlier, now, kind) { sells_a(start, now, kind) }
  }

  same_marks_due(start, earlier, start, now, id)
}

// Like dealings.teaches_only_by_sales, but in a turn only that one monkey can give way to a baby.
pub spec fn teaches_only_by_its_sale(before: World, after: World, id: Size) -> Bool {
  after.monkeys.size == before.monkeys.size and every other, was in before.monkeys {
    every kind: Kind {
      spec known = after.monkeys[other].memory.recall(kind)
      known == was.memory.recall(kind)
        or (other == id and was.task == :retiring and known.is_empty())
        or sells_a(before, after, kind)
    }
  }
}

// Two pairs of worlds that agree on each monkey's mark agree on the list of them.
pub proof fn same_marks_due(before: World, after: World, start: World, end: World, count: Size) {
  require [before, after, start, end].all(world => count <= world.monkeys.size)
  require every id in 0..count { mark_due(before, after, id) == mark_due(start, end, id) }
  claim marks_due(before, after, count) == marks_due(start, end, count)

  if count > 0 { same_marks_due(before, after, start, end, count - 1) }
}
