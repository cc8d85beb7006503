// What's promised of the monkeys' dealings, in one turn and in a whole tick. Each rule compares the
// world before and after it, and none of this is ever run.
import shading { saturate }
import ../../rules/haggle { Budget, Demand, Haggle }
import ../../rules/kinds { Kind }
import ../../rules/ledger { Belonging, moves_only, pays, returns_no_loot }
import ../../rules/prices { Memory, offers_to_refuse }
import ../monkey { Monkey }
import ../ransom { Talks }
import ../terrace { distance }
import ../ticker { tick }
import ../world { World }

// ## A monkey's turn

// The haggle that this monkey closed by a sale, if any.
spec fn sale(before: World, after: World, id: Size) -> Talks? {
  :haggling(talks) = before.monkeys[id].task else return none
  if after.monkeys[id].task == :bringing_fruit { talks } else { none }
}

pub spec fn last_offer(talks: Talks) -> Int { talks.haggle.offers[talks.haggle.offers.size - 1] }

// A deal moves the belonging one way and the last offer the other. Without one, no loot goes back
// and no visitor is any poorer.
pub spec fn is_paid_for_what_it_returns(before: World, after: World, id: Size) -> Bool {
  talks = sale(before, after, id)
    else return returns_no_loot(before.ledger, after.ledger) and every visitor: Size {
      after.ledger.fruit_in(:visitor(visitor)) == before.ledger.fruit_in(:visitor(visitor))
    }

  owner = before.ledger.belongings[talks.item].owner
  talks.haggle.is_deal
    and before.ledger.belongings[talks.item].holder == :monkey(id)
    and after.ledger.belongings[talks.item].holder == :visitor(owner)
    and moves_only(before.ledger, after.ledger, talks.item)
    and pays(before.ledger, after.ledger, :visitor(owner), :monkey(id), last_offer(talks))
}

// A haggle opens on the monkey's own memory and hunger, and on what the owner has and would pay.
pub spec fn opens_on_its_own_terms(before: World, after: World, id: Size) -> Bool {
  if before.monkeys[id].task is :haggling(_) { return true }
  :haggling(talks) = after.monkeys[id].task else return true
  thing = before.ledger.belongings[talks.item]
  (owner, hunger) = (before.visitors[thing.owner], after.monkeys[id].hunger())
  asking = before.monkeys[id].memory.asking_price(thing.kind, hunger)
  limit = min(before.worth_of(talks.item), before.ledger.fruit_in(:visitor(thing.owner)))
  talks.demand == Demand { asking, refusals: offers_to_refuse(asking, hunger) }
    and talks.haggle == Haggle(talks.demand, Budget { limit, patience: owner.patience })
    and talks.turn == 0
}

// A haggle is never broken off before its last offer, and a deal is never gone back on.
pub spec fn sees_its_haggle_through(before: World, after: World, id: Size) -> Bool {
  :haggling(was) = before.monkeys[id].task else return true
  match after.monkeys[id].task {
    :haggling(talks) => (talks.item, talks.demand, talks.haggle)
        == (was.item, was.demand, was.haggle)
      and was.turn <= talks.turn <= was.turn + 1
    :bringing_fruit => was.turn == was.haggle.offers.size - 1 and was.haggle.is_deal
    else => was.turn == was.haggle.offers.size - 1 and not was.haggle.is_deal
  }
}

// Hunger sets the price, so nothing adds to it but one tick's time, and only a meal takes from it.
pub spec fn is_as_hungry_as_time_made_it(before: World, after: World, id: Size) -> Bool {
  (was, now) = (before.monkeys[id], after.monkeys[id])
  if is_replaced(was, now) { return identical(now.appetite, 0.4) }
  grown = saturate(was.appetite + tick / 90)
  identical(now.appetite, grown)
    or (now.task == :eating and identical(now.appetite, saturate(grown - 0.2)))
}

// An old monkey has given way to a baby.
spec fn is_replaced(was: Monkey, now: Monkey) -> Bool {
  was.task == :retiring and now.task == :resting
}

// A thing changes hands only by a snatch, a sale or a climb, so it takes a clap to make a thief
// drop its loot.
pub spec fn drops_nothing(before: World, after: World, id: Size) -> Bool {
  spec (were, are, monkey) = (before.ledger.belongings, after.ledger.belongings, before.monkeys[id])
  are.size == were.size and every item in 0..were.size {
    are[item] == were[item] or match are[item].holder {
      :monkey(thief) =>
        thief == id and monkey.task == :pouncing(item) and were[item].holder is :visitor(_)
      :visitor(_) => sale(before, after, id) is some(talks) and talks.item == item
      :tree(gang) => gang == Int(monkey.gang)
        and monkey.task == :hanging_up(item)
        and were[item].holder is :monkey(_)
      :ground => false
    }
  }
}

// Another monkey may learn a price, but it keeps its fruit, its hunger and its own haggle.
pub spec fn leaves_the_others_alone(before: World, after: World, id: Size) -> Bool {
  after.monkeys.size == before.monkeys.size and every other in 0..before.monkeys.size {
    spec was = before.monkeys[other]
    other == id
      or (identical(after.monkeys[other], Monkey { ..was, memory: after.monkeys[other].memory })
        and after.ledger.fruit_in(:monkey(other)) == before.ledger.fruit_in(:monkey(other)))
  }
}

// A sale is learned by the seller and by each youngster in sight, once. Nothing else changes a
// memory, except that a baby starts with none.
pub spec fn teaches_just_who_saw(before: World, after: World, id: Size) -> Bool {
  after.monkeys.size == before.monkeys.size and every other in 0..before.monkeys.size {
    spec was = before.monkeys[other]
    spec now = after.monkeys[other]
    if sale(before, after, id) is some(talks) and (other == id or sees(was, before.monkeys[id])) {
      learns(was.memory, now.memory, before.ledger.belongings[talks.item].kind, last_offer(talks))
    } else if other == id and was.task == :retiring and now.task != :retiring {
      every kind: Kind { now.memory.recall(kind).is_empty() }
    } else {
      identical(now.memory, was.memory)
    }
  }
}

pub spec fn sees(onlooker: Monkey, seller: Monkey) -> Bool {
  onlooker.age < 220 and not (distance(onlooker.body.at, seller.body.at) > 13)
}

pub spec fn learns(before: Memory, after: Memory, kind: Kind, price: Int) -> Bool {
  seen = before.recall(kind)
  after.recall(kind) == seen[max(seen.size - 2, 0)..] + [price]
    and every other: Kind { other == kind or after.recall(other) == before.recall(other) }
}

// ## A whole tick

// Loot goes back only from a monkey that had struck a deal for it, and that one gains the price.
pub spec fn sells_only_at_the_agreed_price(before: World, after: World) -> Bool {
  every item, thing in before.ledger.belongings {
    if thing.holder is :monkey(id) and after.ledger.belongings[item].holder is :visitor(_) {
      id < before.monkeys.size
        and sale(before, after, id) is some(talks)
        and talks.item == item
        and talks.haggle.is_deal
        and after.ledger.fruit_in(:monkey(id))
          == before.ledger.fruit_in(:monkey(id)) + last_offer(talks)
    }
  }
}

// A visitor is poorer only if a deal for something of theirs has closed.
pub spec fn charges_nobody_for_nothing(before: World, after: World) -> Bool {
  every id: Size {
    after.ledger.fruit_in(:visitor(id)) >= before.ledger.fruit_in(:visitor(id))
      or sells_to(before, after, id)
  }
}

// What a monkey knows of a kind of thing changes only when one is sold, or for a baby.
pub spec fn teaches_only_by_sales(before: World, after: World) -> Bool {
  after.monkeys.size == before.monkeys.size and every id in 0..before.monkeys.size {
    every kind: Kind {
      spec known = after.monkeys[id].memory.recall(kind)
      known == before.monkeys[id].memory.recall(kind)
        or (before.monkeys[id].task == :retiring and known.is_empty())
        or sells_a(before, after, kind)
    }
  }
}

pub spec fn hungers_only_with_time(before: World, after: World) -> Bool {
  after.monkeys.size == before.monkeys.size
    and every id in 0..before.monkeys.size { is_as_hungry_as_time_made_it(before, after, id) }
}

pub spec fn sells_to(before: World, after: World, owner: Size) -> Bool {
  any seller in 0..before.monkeys.size { sold(before, after, seller)?.owner == owner }
}

pub spec fn sells_a(before: World, after: World, kind: Kind) -> Bool {
  any seller in 0..before.monkeys.size { sold(before, after, seller)?.kind == kind }
}

pub spec fn sold(before: World, after: World, seller: Size) -> Belonging? {
  before.ledger.belongings.get((try sale(before, after, seller)).item)
}
