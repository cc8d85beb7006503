// Accounts for each fruit in each purse. The ledger only proves that they add up, which they'd
// still do if some were eaten by a clap or carried to the wrong tree.
import ../../rules/ledger { Ledger, Purse }
import ../terrace { Gang, distance }
import ../world { World }
import ./snapshot { Sale, Snapshot }

// What the referee expects to find in each purse of the world.
pub type Purses { fruit: Map<Purse, Int> }

pub fn Purses.new(before: Snapshot) -> Purses {
  all = List.filled_by(before.visitors.size, id => Purse.visitor(id))
    + List.filled_by(before.monkeys.size, id => Purse.monkey(id))
    + terrace.stalls.map(stall => Purse.stall(Int(stall)))
    + Gang.all.map(gang => Purse.hoard(Int(gang)))
  Purses { fruit: Map.of(all, purse => (purse, Int(before.ledger.fruit_in(purse)))) }
}

pub fn Purses.add(edit self, purse: Purse, count: Int) { @fruit.get_or_insert(purse, 0) += count }

fn Purses.move(edit self, from: Purse, to: Purse, count: Int) {
  @add(from, -count)
  @add(to, count)
}

// How much more a purse has than is explained so far.
fn Purses.surplus(self, ledger: Ledger, purse: Purse) -> Int {
  ledger.fruit_in(purse) - (@fruit.get(purse) else 0)
}

// The last line finds any fruit that went to a purse that nobody has.
pub fn Purses.check(self, ledger: Ledger) {
  for purse, count in @fruit {
    expect (purse, Int(ledger.fruit_in(purse))) == (purse, count)
  }

  expect @fruit.values().sum() + ledger.eaten == ledger.delivered
}

// In a tick, fruit goes from the carts to a stall, a pocket, a monkey, its hoard and a mouth.
pub fn check_tick(before: Snapshot, world: World, sales: [Sale]) {
  var purses = Purses(before)
  for sale in sales {
    purses.move(:visitor(sale.owner), :monkey(sale.seller), sale.price)
  }

  purses.add_purchases(world)
  purses.add_homecomings(before, world)
  purses.add_meals(before, world)
  purses.add_deliveries(before, world)
  purses.check(world.ledger)
}

fn Purses.add_purchases(edit self, world: World) {
  for id, visitor in world.visitors {
    bought = @surplus(world.ledger, :visitor(id))
    if bought <= 0 { continue }
    stall = terrace.stalls.first_where(stall => distance(stall.at, visitor.body.at) < 7)
      else panic("a visitor got fruit far from any stall")
    @move(:stall(Int(stall)), :visitor(id), bought)
  }
}

// A monkey has fruit only on its way home, so none is stranded or left to the baby that follows it.
fn Purses.add_homecomings(edit self, before: Snapshot, world: World) {
  for id, monkey in world.monkeys {
    carried = before.ledger.fruit_in(:monkey(id))
    if carried == 0 or monkey.task is :bringing_fruit | :scattering { continue }
    expect distance(monkey.body.at, monkey.gang.tree) < 5
    @move(:monkey(id), :hoard(Int(monkey.gang)), carried)
  }
}

// Hunger only ever grows, but for a fruit from the gang's own hoard.
fn Purses.add_meals(edit self, before: Snapshot, world: World) {
  for id, monkey in world.monkeys {
    was = before.monkeys[id]
    if monkey.number == was.number and monkey.appetite < was.appetite {
      @add(:hoard(Int(monkey.gang)), -1)
    }
  }
}

fn Purses.add_deliveries(edit self, before: Snapshot, world: World) {
  delivered = world.ledger.delivered - before.ledger.delivered
  if delivered == 0 { return }
  stall = terrace.stalls.max_by(stall => @surplus(world.ledger, :stall(Int(stall))))
    else panic("there are stalls")
  @add(:stall(Int(stall)), delivered)
}
