// The figures and the sentences that the panels show, worked out from the world.
import fields
import ../life/events { Event }
import ../life/names
import ../life/terrace { Gang }
import ../life/ticker { ticks_per_second }
import ../life/world { World }
import ../rules/kinds { Kind }

// A gang's figure is none until one of its monkeys has seen that kind of thing traded.
pub data Rate { kind: Kind, flame: Int?, jacaranda: Int?, cassia: Int?, held: Text }
pub Rate is fields.Fields

pub fn rates(world: World) -> List<Rate> {
  Kind.all.map(kind => Rate {
    kind,
    flame: gangs_rate(world, :flame, kind),
    jacaranda: gangs_rate(world, :jacaranda, kind),
    cassia: gangs_rate(world, :cassia, kind),
    held: held_tightly(world, kind),
  })
}

// The mean of its monkeys' going rates, to the nearest fruit.
fn gangs_rate(world: World, gang: Gang, kind: Kind) -> Int? {
  known = world.monkeys.filter_map(monkey => if monkey.gang == gang {
    monkey.memory.going_rate(kind)
  } else {
    none
  })

  if known.is_empty() { none } else { (known.sum() * 2 + known.size) / (known.size * 2) }
}

fn held_tightly(world: World, kind: Kind) -> Text {
  owned = world.ledger.belongings.count(belonging => belonging.kind == kind)
  "{world.visitors.count(visitor => visitor.clutching == kind)} of {owned}"
}

// None while there's no craze.
pub fn craze_notice(world: World) -> Text? {
  craze = try world.fashion.craze
  left = (craze.until - world.ticker.ticks).ceil_div(ticks_per_second)
  "A craze for {craze.kind.plural()}: {left / 60}:{(left % 60).zero_pad(2)} left"
}

// News of a craze is about no gang.
pub data Headline { key id: Int, gang: Gang?, text: Text }

// The news that has come since the headline whose id is `latest`, oldest first.
pub fn headlines(world: World, latest: Int) -> List<Headline> {
  var news = List<Headline>()
  for happening in world.happenings {
    if happening.id <= latest { continue }
    (monkey, text) = story_of(happening.event, world) else continue
    news.push(Headline { id: happening.id, gang: monkey.map(id => world.monkeys[id].gang), text })
  }

  news
}

// The monkey that a story is about, if any, and the story. Thefts are too common to be news.
fn story_of(event: Event, world: World) -> (Size?, Text)? {
  match event {
    :ransomed(id, item, price) => (
      id,
      "{name_of(world, id)} got {price.with_noun("banana", "bananas")} for {describe(world, item)}.",
    )
    :refused(id, item, offer) =>
      (id, "{name_of(world, id)} refused {offer} and kept {describe(world, item)}.")
    :dropped(id, item) =>
      (id, "{name_of(world, id)} took fright and dropped {describe(world, item)}.")
    :snatched(id, item) if world.kind_of(item) == :crown =>
      (id, "{name_of(world, id)} has {describe(world, item)}!")
    :born(id) => (id, "An elder has retired, and {name_of(world, id)} is born.")
    :craze_began(kind) => (none, "A craze for {kind.plural()} has begun!")
    :craze_ended(kind) => (none, "The craze for {kind.plural()} is over.")
    else => none
  }
}

pub fn name_of(world: World, monkey: Size) -> Text { names.of_monkey(world.monkeys[monkey].number) }

pub fn describe(world: World, item: Size) -> Text {
  "{names.of_visitor(world.owner_of(item))}'s {world.kind_of(item).name}"
}
