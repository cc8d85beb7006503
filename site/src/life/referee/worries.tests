// Checks that visitors learn from just what happens to them or near them, and act on it.
import ../../rules/kinds { Kind }
import ../../rules/wariness { Wariness }
import ../terrace { distance }
import ../world { World }
import ./snapshot { Hanging, Sale, Snapshot, Theft }

// For each visitor, how many ticks they've been holding the wrong thing.
pub data Grips { stale_for: Map<Size, Int> = Map() }

// Any tick may be the one in which a visitor forgets a little. crowd.tests checks how often.
pub fn check_lessons(
  before: Snapshot,
  world: World,
  thefts: [Theft],
  sales: [Sale],
  hangings: [Hanging],
) {
  for id, visitor in world.visitors {
    var wariness = copy before.visitors[id].wariness
    if visitor.wariness == taught(wariness, id, world, thefts, sales, hangings) { continue }
    lost = before.ledger.belongings.filter(
      thing => thing.owner == id and thing.holder is :monkey(_) | :tree(_) | :ground
    )
    wariness.fade(lost.map(thing => thing.kind))
    expect visitor.wariness == taught(wariness, id, world, thefts, sales, hangings)
  }
}

fn taught(
  take wariness: Wariness,
  id: Size,
  world: World,
  thefts: [Theft],
  sales: [Sale],
  hangings: [Hanging],
) -> Wariness {
  visitor = world.visitors[id]
  for theft in thefts {
    gap = distance(visitor.body.at, world.visitors[theft.owner].body.at)
    if id == theft.owner {
      wariness.learn(theft.kind, :was_robbed)
    } else if visitor.errand != :at_home and gap < 12 {
      wariness.learn(theft.kind, :saw_theft)
    }
  }

  for sale in sales {
    if id == sale.owner { wariness.learn(sale.kind, :paid(sale.price)) }
  }

  for thing in hangings {
    if id != thing.owner { continue }
    wariness.learn(thing.kind, :hung_up(thing.worth))
  }

  wariness
}

// A gift takes 8 off each of its owner's worries, except about what's out of their hands.
pub fn check_gift(before: Snapshot, world: World, owner: Size) {
  for kind in Kind.all {
    was = before.visitors[owner].wariness.worry(kind)
    is_lost = before.ledger.belongings.any(
      thing => thing.owner == owner and thing.kind == kind and thing.holder != :visitor(owner)
    )
    expect world.visitors[owner].wariness.worry(kind) == if is_lost { was } else { max(was - 8, 0) }
  }
}

// Nobody clutches what they haven't got, or takes over half a second to choose the right thing.
pub fn Grips.check(edit self, world: World) {
  var carried = List.filled(world.visitors.size, List<Kind>())
  for thing in world.ledger.belongings {
    if thing.holder is :visitor(id) { carried[id].push(thing.kind) }
  }

  for id, visitor in world.visitors {
    if visitor.clutching is some(kind) { expect carried[id].has(kind) }
    edit stale_for = @stale_for.get_or_insert(id, 0)
    stale_for = if visitor.clutching == visitor.wariness.tightest(carried[id]) {
      0
    } else {
      stale_for + 1
    }

    expect stale_for <= 30
  }
}
