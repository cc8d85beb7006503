// What's promised of a visitor's worries. Each rule compares the world before and after a turn, a
// tick or a touch, and none of this is ever run.
import ../../rules/kinds { Kind }
import ../../rules/ledger { is_gone, is_kind_gone }
import ../visitor { Visitor }
import ../world { World }

spec fn worry(world: World, id: Size, kind: Kind) -> Int { world.visitors[id].wariness.worry(kind) }

// Nobody grows less worried about a thing that's gone.
pub spec fn forgets_nothing_that_is_gone(before: World, after: World) -> Bool {
  keeps_attachments(before, after) and every thing in before.ledger.belongings {
    if thing.owner < before.visitors.size and is_gone(thing) {
      worry(after, thing.owner, thing.kind) >= worry(before, thing.owner, thing.kind)
    }
  }
}

// A hanging adds at least what the thing is worth to its owner, which no ransom is more than.
pub spec fn takes_hangings_to_heart(before: World, after: World) -> Bool {
  every item, thing in before.ledger.belongings {
    if thing.holder is :monkey(_) and after.ledger.belongings[item].holder is :tree(_) {
      thing.owner < before.visitors.size
        and worry(after, thing.owner, thing.kind)
          >= min(worry(before, thing.owner, thing.kind) + before.worth_of(item), 20)
    }
  }
}

pub spec fn calms_nobody(before: World, after: World) -> Bool {
  keeps_attachments(before, after) and every id in 0..before.visitors.size {
    every kind: Kind { worry(after, id, kind) >= worry(before, id, kind) }
  }
}

pub spec fn raises_no_worry(before: World, after: World) -> Bool {
  every id in 0..before.visitors.size {
    every kind: Kind { worry(after, id, kind) <= worry(before, id, kind) }
  }
}

// A gift takes 8 off each of its owner's worries, except about what's gone. Nothing else about them
// changes, and nor does any other visitor.
pub spec fn eases_only(before: World, after: World, owner: Size) -> Bool {
  after.visitors.size == before.visitors.size and every id, was in before.visitors {
    if id == owner {
      identical(after.visitors[id], Visitor { ..was, wariness: after.visitors[id].wariness })
        and every kind: Kind { worry(after, id, kind) == eased_worry(before, id, kind) }
    } else {
      identical(after.visitors[id], was)
    }
  }
}

spec fn eased_worry(world: World, id: Size, kind: Kind) -> Int {
  was = worry(world, id, kind)
  if is_kind_gone(world.ledger, id, kind) { was } else { max(was - 8, 0) }
}

// What a thing is usually worth to its owner stays the same.
spec fn keeps_attachments(before: World, after: World) -> Bool {
  after.visitors.size == before.visitors.size and every id in 0..before.visitors.size {
    after.visitors[id].attachment == before.visitors[id].attachment
  }
}
