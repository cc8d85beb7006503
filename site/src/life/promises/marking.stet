// What's promised of the marks on the charts. Each rule compares the world before and after a turn
// or a tick, and none of this is ever run.
import ../history { Mark }
import ../world { World }
import ./dealings { last_offer }

// A haggle that's sold is marked at its last offer, which dealings.stet shows is what's paid. One
// that ends in any other way in the monkey's turn has failed, and is marked at the price asked.
pub spec fn mark_due(before: World, after: World, id: Size) -> Mark? {
  :haggling(talks) = before.monkeys[id].task else return none
  (at, kind) = (after.ticker.ticks, (try before.ledger.belongings.get(talks.item)).kind)
  match after.monkeys[id].task {
    :haggling(_) => none
    :bringing_fruit => Mark {
      at,
      kind,
      price: last_offer(talks),
      outcome: :ransom(before.monkeys[id].gang),
    }
    else => Mark { at, kind, price: talks.demand.asking, outcome: :failure }
  }
}

pub spec fn marks_just_its_own_haggle(before: World, after: World, id: Size) -> Bool {
  after.ticker == before.ticker
    and after.history.marks == match mark_due(before, after, id) {
      some(mark) => before.history.marks + [mark]
      none => before.history.marks
    }
}

// One for each of the first `count` monkeys whose haggle has ended.
pub spec fn marks_due(before: World, after: World, count: Size) -> [Mark] {
  range_list(0, count).filter_map(id => mark_due(before, after, id))
}

// The marks that are no more than 20 minutes old afterward.
pub spec fn marks_kept(before: World, after: World) -> [Mark] {
  before.history.marks.filter(mark => mark.at >= after.ticker.ticks - 20 * 60 * 60)
}

pub spec fn marks_each_haggle_once(before: World, after: World) -> Bool {
  after.history.marks == marks_kept(before, after) + marks_due(before, after, before.monkeys.size)
}
