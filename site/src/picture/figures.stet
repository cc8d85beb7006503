// Sketches all that moves, putting each belonging wherever the ledger says that it is.
import shading { sin, vec2 }
import ../life/events { Event }
import ../life/market
import ../life/strays { Stray }
import ../life/terrace
import ../life/troop
import ../life/world { World }
import ../rules/ledger { Holder }
import ./belongings { Load, Thing }
import ./effects
import ./fruit
import ./monkeys
import ./people
import ./sketch { Sketch }
import ./subject as subjects { Subject }

// A visitor or a monkey, with what they're seen to carry. `id` is their place in the world's list.
pub data Figure { subject: Subject, id: Size, load: Load }

pub fn all(world: World, time: F32) -> List<Sketch> {
  var sketches = heaps(world)
  for figure in everyone(world) { sketches.push(figure.sketch(world, time)) }
  for item, stray in world.strays {
    sketches.push(stray_sketch(stray, Thing.of(world, item), time))
  }

  sketches
}

// The visitors who can be seen, and then the monkeys.
pub fn everyone(world: World) -> List<Figure> {
  held = things_by_holder(world)
  var figures = List<Figure>()
  for id, visitor in world.visitors {
    if visitor.presence == 0 { continue }
    load = Load(held.get(:visitor(id)) else [], world.ledger.fruit_in(:visitor(id)))
    figures.push(Figure { subject: :visitor(id), id, load })
  }

  for id, monkey in world.monkeys {
    is_catching = tosses(world).any(event => event is :ransomed(seller, _, _) and seller == id)
    caught = if is_catching { 0 } else { world.ledger.fruit_in(:monkey(id)) }
    load = Load(held.get(:monkey(id)) else [], caught)
    figures.push(Figure { subject: :monkey(monkey.number), id, load })
  }

  figures
}

pub fn Figure.sketch(self, world: World, time: F32) -> Sketch {
  match @subject {
    :visitor(_) => people.sketch_of(world.visitors[@id], @id, @load, time)
    :monkey(_) => monkeys.sketch_of(world.monkeys[@id], @id, @load, time)
  }
}

fn heaps(world: World) -> List<Sketch> {
  terrace.Gang.all.map(gang => fruit.hoard(gang, world.ledger.fruit_in(troop.hoard_of(gang))))
    + terrace.stalls.map(stall => fruit.stall(stall, world.ledger.fruit_in(market.purse_of(stall))))
}

// What's still being tossed is drawn by its effect, and not yet in anyone's hands.
fn tosses(world: World) -> List<Event> {
  world.happenings
    .filter(happening => happening.age < effects.toss_seconds)
    .map(happening => happening.event)
}

fn things_by_holder(world: World) -> Map<Holder, List<Thing>> {
  in_the_air = tosses(world)
    .filter_map(event => if event is :ransomed(_, item, _) | :given(item) { item } else { none })
  var held = Map<Holder, List<Thing>>()
  for item, belonging in world.ledger.belongings {
    if in_the_air.has(item) { continue }
    held.get_or_insert(belonging.holder, []).push(Thing.of(world, item))
  }

  held
}

fn stray_sketch(stray: Stray, thing: Thing, time: F32) -> Sketch {
  var sketch = Sketch { at: stray.at }
  dangle = if stray.height > 0 { sin(time * 1.6 + F32(thing.item)) * 0.25 } else { 0 }
  belongings.add(edit sketch, thing, vec2(dangle, stray.height + 0.5), time)
  sketch
}
