// What the referee notes before a tick, and what it can tell by comparing that with the world
// after.
import ../../rules/kinds { Kind, Price }
import ../../rules/ledger { Ledger }
import ../events { Event }
import ../monkey { Monkey }
import ../visitor { Visitor }
import ../world { World }

pub data Snapshot { ledger: Ledger, monkeys: List<Monkey>, visitors: List<Visitor>, announced: Int }

pub fn Snapshot.new(world: World) -> Snapshot {
  Snapshot {
    ledger: copy world.ledger,
    monkeys: copy world.monkeys,
    visitors: copy world.visitors,
    announced: world.announced,
  }
}

pub data Sale { seller: Size, item: Size, kind: Kind, owner: Size, price: Price }

// Whatever has gone from a monkey to a visitor, in the order that the monkeys move. It has to have
// been a deal, and the price is the last offer, whatever the world says that it was.
pub fn Snapshot.sales(self, world: World) -> List<Sale> {
  var sales = List<Sale>()
  for item, thing in @ledger.belongings {
    :monkey(seller) = thing.holder else continue
    if world.ledger.belongings[item].holder is not :visitor(_) { continue }
    :haggling(talks) = @monkeys[seller].task else panic("loot went back without a haggle")
    expect talks.item == item and talks.haggle.is_deal
    price = talks.haggle.offers[talks.haggle.offers.size - 1]
    sales.push(Sale { seller, item, kind: thing.kind, owner: thing.owner, price })
  }

  sales.sorted_by(sale => sale.seller)
}

pub fn Snapshot.news(self, world: World) -> List<Event> {
  world.happenings.filter(news => news.id > @announced).map(news => news.event)
}
