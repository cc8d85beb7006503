// A referee moves a world, and checks the README's rules from outside after each tick.
import ../world { World }
import ./snapshot { Sale, Snapshot }
import ./trades { Record }

pub data Referee { record: Record = Record {} }

pub fn Referee.step(edit self, edit world: World) {
  before = Snapshot(world)
  world.step()
  sales = before.sales(world)
  check_owners(before, world)
  check_payments(before, world, sales)
  @record.check_tick(before, world, sales)
}

fn check_owners(before: Snapshot, world: World) {
  for item, belonging in world.ledger.belongings {
    expect (belonging.owner, belonging.kind)
      == (before.ledger.belongings[item].owner, before.ledger.belongings[item].kind)

    // The world agrees with the ledger about where it is, so nothing is lost from the picture.
    expect world.strays.has(item) == (belonging.holder is :tree(_) | :ground)
    if belonging.holder is :monkey(id) { expect world.monkeys[id].loot() == item }
  }
}

// In the tick that a thing goes back, the last offer goes the other way, and until then none does.
fn check_payments(before: Snapshot, world: World, sales: [Sale]) {
  for id, monkey in before.monkeys {
    :haggling(talks) = monkey.task else continue
    owner = world.owner_of(talks.item)
    paid = sales.filter(sale => sale.seller == id).sum(sale => sale.price)
    expect world.ledger.fruit_in(:monkey(id)) == before.ledger.fruit_in(:monkey(id)) + paid
    expect world.ledger.fruit_in(:visitor(owner)) == before.ledger.fruit_in(:visitor(owner)) - paid
  }
}
