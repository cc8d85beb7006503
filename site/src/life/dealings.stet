// What troop.step claims of a monkey's turn. Each rule compares the world before and after it, and
// none of this is ever run.
import ../rules/ledger { moves_only, pays, returns_no_loot }
import ./ransom { Talks }
import ./world { World }

// The haggle that this turn closed by a sale, if any.
spec fn sale(before: World, after: World, id: Size) -> Talks? {
  :haggling(talks) = before.monkeys[id].task else return none
  if after.monkeys[id].task == :bringing_fruit { talks } else { none }
}

spec fn last_offer(talks: Talks) -> Int { talks.haggle.offers[talks.haggle.offers.size - 1] }

// A deal moves the belonging one way and the last offer the other. Without one, no loot goes back
// and no visitor is any poorer.
pub spec fn is_paid_for_what_it_returns(before: World, after: World, id: Size) -> Bool {
  talks = sale(before, after, id)
    else return returns_no_loot(before.ledger, after.ledger) and every visitor: Size {
      after.ledger.fruit_in(:visitor(visitor)) == before.ledger.fruit_in(:visitor(visitor))
    }

  owner = before.ledger.belongings[talks.item].owner
  talks.haggle.is_deal
    and before.ledger.belongings[talks.item].holder == :monkey(id)
    and after.ledger.belongings[talks.item].holder == :visitor(owner)
    and moves_only(before.ledger, after.ledger, talks.item)
    and pays(before.ledger, after.ledger, :visitor(owner), :monkey(id), last_offer(talks))
}

// A haggle is never broken off before its last offer, and a deal is never gone back on.
pub spec fn sees_its_haggle_through(before: World, after: World, id: Size) -> Bool {
  :haggling(was) = before.monkeys[id].task else return true
  match after.monkeys[id].task {
    :haggling(talks) => (talks.item, talks.demand, talks.haggle)
        == (was.item, was.demand, was.haggle)
      and was.turn <= talks.turn <= was.turn + 1
    :bringing_fruit => was.turn == was.haggle.offers.size - 1 and was.haggle.is_deal
    else => was.turn == was.haggle.offers.size - 1 and not was.haggle.is_deal
  }
}
