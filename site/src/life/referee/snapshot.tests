// What the referee notes before a tick, and what it can tell by comparing that with the world
// after.
import ../../rules/kinds { Kind, Price }
import ../../rules/ledger { Ledger }
import ../events { Event }
import ../monkey { Monkey }
import ../terrace { distance }
import ../visitor { Visitor }
import ../world { World }
import ./worths { Worths }

pub data Snapshot { ledger: Ledger, monkeys: List<Monkey>, visitors: List<Visitor>, announced: Int }

pub fn Snapshot.new(world: World) -> Snapshot {
  Snapshot {
    ledger: copy world.ledger,
    monkeys: copy world.monkeys,
    visitors: copy world.visitors,
    announced: world.announced,
  }
}

pub data Sale { seller: Size, item: Size, kind: Kind, owner: Size, price: Price }

// Whatever has gone from a monkey to a visitor, in the order that the monkeys move. It has to have
// been a deal, made face to face, and the price is the last offer, whatever the world says.
pub fn Snapshot.sales(self, world: World) -> List<Sale> {
  var sales = List<Sale>()
  for item, thing in @ledger.belongings {
    :monkey(seller) = thing.holder else continue
    if world.ledger.belongings[item].holder is not :visitor(_) { continue }
    :haggling(talks) = @monkeys[seller].task else panic("loot went back without a haggle")
    expect talks.item == item and talks.haggle.is_deal
    expect @visitors[thing.owner].errand == :pleading(item)
    expect distance(@visitors[thing.owner].body.at, @monkeys[seller].body.at) < 7
    price = talks.haggle.offers[talks.haggle.offers.size - 1]
    sales.push(Sale { seller, item, kind: thing.kind, owner: thing.owner, price })
  }

  sales.sorted_by(sale => sale.seller)
}

pub data Theft { kind: Kind, owner: Size }

// Whatever has left its owner. An elder has to have leapt for it, from close by.
pub fn Snapshot.thefts(self, world: World) -> List<Theft> {
  var thefts = List<Theft>()
  for item, thing in @ledger.belongings {
    holder = world.ledger.belongings[item].holder
    if thing.holder is not :visitor(_) or holder == thing.holder { continue }
    :monkey(thief) = holder else panic("a visitor lost something, and not to a monkey")
    expect @monkeys[thief].task == :pouncing(item) and @monkeys[thief].age >= 220
    expect distance(world.monkeys[thief].body.at, world.visitors[thing.owner].body.at) < 5
    thefts.push(Theft { kind: thing.kind, owner: thing.owner })
  }

  thefts
}

pub data Hanging { kind: Kind, owner: Size, worth: Price }

// Whatever has gone up a tree.
pub fn Snapshot.hangings(self, world: World, worths: Worths) -> List<Hanging> {
  var hangings = List<Hanging>()
  for item, thing in world.ledger.belongings {
    if thing.holder is :tree(_) and @ledger.belongings[item] != thing {
      hangings.push(Hanging { kind: thing.kind, owner: thing.owner, worth: worths.of(item) })
    }
  }

  hangings
}

pub fn Snapshot.news(self, world: World) -> List<Event> {
  world.happenings.filter(news => news.id > @announced).map(news => news.event)
}
