// Sketches all that moves, putting each belonging wherever the ledger says that it is.
import ../life/market
import ../life/terrace
import ../life/troop
import ../life/world { World }
import ../rules/ledger { Holder }
import ./belongings { Thing }
import ./fruit
import ./monkeys
import ./people
import ./sketch { Sketch }

pub fn all(world: World, time: F32) -> List<Sketch> {
  held = things_by_holder(world)
  var sketches = List<Sketch>()
  for id, visitor in world.visitors {
    if visitor.presence == 0 { continue }
    sketches.push(people.sketch_of(visitor, id, held.get(:visitor(id)) else [], time))
  }

  for id, monkey in world.monkeys {
    sketches.push(monkeys.sketch_of(monkey, id, held.get(:monkey(id)) else [], time))
  }

  for gang in terrace.Gang.all {
    sketches.push(fruit.hoard(gang, world.ledger.fruit_in(troop.hoard_of(gang))))
  }

  for stall in terrace.stalls {
    sketches.push(fruit.stall(stall, world.ledger.fruit_in(market.purse_of(stall))))
  }

  sketches
}

fn things_by_holder(world: World) -> Map<Holder, List<Thing>> {
  var held = Map<Holder, List<Thing>>()
  for item, belonging in world.ledger.belongings {
    held.get_or_insert(belonging.holder, []).push(Thing { item, kind: belonging.kind })
  }

  held
}
