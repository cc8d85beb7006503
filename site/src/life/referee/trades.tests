// Checks each haggle and each memory against the referee's own record of who made or saw what
// trade. The numbers are the README's, and not the world's constants.
import ../../rules/haggle { Budget, Demand, Haggle }
import ../../rules/kinds { Kind, Price }
import ../events { Event }
import ../monkey { Monkey }
import ../ransom { Talks }
import ../terrace { distance }
import ../world { World }
import ./snapshot { Sale, Snapshot }
import ./worths { Worths }

// `ransoms` goes by birth number. The counts let a test make sure that the hard cases came up.
pub data Record {
  ransoms: Map<(Int, Kind), List<Price>> = Map(),
  deals: Int = 0,
  breakdowns: Int = 0,
  hungry_haggles: Int = 0,
  lessons_from_afar: Int = 0,
}

pub fn Record.check_tick(edit self, before: Snapshot, world: World, sales: [Sale], worths: Worths) {
  var news = List<Event>()
  for sale in sales { news.append(@note(sale, before, world)) }
  expect before.news(world).filter(event => event is :ransomed(_, _, _) | :watched(_, _)) == news

  for id, monkey in world.monkeys {
    if before.monkeys[id].task is :haggling(talks) {
      @check_turn(talks, monkey, sales.any(sale => sale.seller == id))
    } else if monkey.task is :haggling(talks) {
      @check_opening(talks, monkey, world, worths.of(talks.item))
    }
  }

  @check_memories(world)
}

pub fn Record.check_memories(self, world: World) {
  for monkey in world.monkeys {
    for kind in Kind.all { expect monkey.memory.recall(kind) == @latest(monkey, kind) }
  }
}

fn Record.latest(self, monkey: Monkey, kind: Kind) -> List<Price> {
  all = @ransoms.get((monkey.number, kind)) else return []
  all[max(all.size - 3, 0)..]
}

// Notes a sale for the seller and for each youngster in sight, and returns the news that's due.
fn Record.note(edit self, sale: Sale, before: Snapshot, world: World) -> List<Event> {
  seller = world.monkeys[sale.seller]
  @ransoms.get_or_insert((seller.number, sale.kind), []).push(sale.price)
  @deals += 1

  var news: List<Event> = [:ransomed(sale.seller, sale.item, sale.price)]
  for id in 0..world.monkeys.size {
    // The monkeys move in turn, so those after the seller were still where they had been.
    onlooker = if id < sale.seller { world.monkeys[id] } else { before.monkeys[id] }
    gap = distance(onlooker.body.at, seller.body.at)
    if id == sale.seller or onlooker.age >= 220 or gap > 13 { continue }
    @ransoms.get_or_insert((onlooker.number, sale.kind), []).push(sale.price)
    news.push(:watched(id, sale.price))
    if gap > 10 { @lessons_from_afar += 1 }
  }

  news
}

fn Record.check_opening(edit self, talks: Talks, monkey: Monkey, world: World, worth: Price) {
  (markup, stubbornness) = if monkey.appetite < 0.3 {
    (2, 1)
  } else if monkey.appetite < 0.6 {
    (1, 1)
  } else if monkey.appetite < 0.9 {
    (0, 0)
  } else {
    (-1, -1)
  }

  thing = world.ledger.belongings[talks.item]
  seen = @latest(monkey, thing.kind)
  rate = if seen.is_empty() { 1 } else { seen.sum().ceil_div(seen.size) }
  asking = (rate + markup).clamp(1, 12)
  demand = Demand { asking, refusals: max(asking / 2 + stubbornness, 0) }

  owner = world.visitors[thing.owner]
  pocket = world.ledger.fruit_in(:visitor(thing.owner))
  budget = Budget { limit: min(worth, pocket), patience: owner.patience }

  expect talks == Talks { item: talks.item, demand, haggle: Haggle(demand, budget), turn: 0 }
  if stubbornness < 1 { @hungry_haggles += 1 }
}

// The terms never change, no offer is skipped, and it ends in a sale just if it was a deal.
fn Record.check_turn(edit self, was: Talks, monkey: Monkey, is_sold: Bool) {
  if monkey.task is :haggling(talks) {
    expect talks == was or talks == Talks { ..was, turn: was.turn + 1 }
    return
  }

  expect was.turn == was.haggle.offers.size - 1
  expect is_sold == was.haggle.is_deal
  expect monkey.task == if is_sold { :bringing_fruit } else { :hanging_up(was.item) }
  if not is_sold { @breakdowns += 1 }
}
