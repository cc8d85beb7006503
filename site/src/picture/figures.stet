// Sketches all that moves, putting each belonging wherever the ledger says that it is.
import shading { sin, vec2 }
import ../life/market
import ../life/strays { Stray }
import ../life/terrace
import ../life/troop
import ../life/world { World }
import ../rules/ledger { Holder, Purse }
import ./belongings { Load, Thing }
import ./fruit
import ./monkeys
import ./people
import ./sketch { Sketch }

pub fn all(world: World, time: F32) -> List<Sketch> {
  held = things_by_holder(world)
  var sketches = heaps(world)
  for id, visitor in world.visitors {
    if visitor.presence == 0 { continue }
    load = load_of(world, held, :visitor(id), :visitor(id))
    sketches.push(people.sketch_of(visitor, id, load, time))
  }

  for id, monkey in world.monkeys {
    load = load_of(world, held, :monkey(id), :monkey(id))
    sketches.push(monkeys.sketch_of(monkey, id, load, time))
  }

  for item, stray in world.strays {
    sketches.push(stray_sketch(stray, Thing { item, kind: world.kind_of(item) }, time))
  }

  sketches
}

fn heaps(world: World) -> List<Sketch> {
  terrace.Gang.all.map(gang => fruit.hoard(gang, world.ledger.fruit_in(troop.hoard_of(gang))))
    + terrace.stalls.map(stall => fruit.stall(stall, world.ledger.fruit_in(market.purse_of(stall))))
}

fn things_by_holder(world: World) -> Map<Holder, List<Thing>> {
  var held = Map<Holder, List<Thing>>()
  for item, belonging in world.ledger.belongings {
    held.get_or_insert(belonging.holder, []).push(Thing { item, kind: belonging.kind })
  }

  held
}

fn load_of(world: World, held: Map<Holder, List<Thing>>, holder: Holder, purse: Purse) -> Load {
  Load { things: held.get(holder) else [], fruit: world.ledger.fruit_in(purse) }
}

fn stray_sketch(stray: Stray, thing: Thing, time: F32) -> Sketch {
  var sketch = Sketch { at: stray.at }
  dangle = if stray.height > 0 { sin(time * 1.6 + F32(thing.item)) * 0.25 } else { 0 }
  belongings.add(edit sketch, thing, vec2(dangle, stray.height + 0.5), time)
  sketch
}
