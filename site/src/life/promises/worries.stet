// What's promised of a visitor's worries. Each rule compares the world before and after a turn, a
// tick or a touch, and none of this is ever run.
import ../../rules/kinds { Kind }
import ../../rules/ledger { is_gone }
import ../world { World }

pub spec fn worry(world: World, id: Size, kind: Kind) -> Int {
  world.visitors[id].wariness.worry(kind)
}

// Nobody grows less worried about a thing that's gone.
pub spec fn forgets_nothing_that_is_gone(before: World, after: World) -> Bool {
  keeps_attachments(before, after) and every thing in before.ledger.belongings {
    if thing.owner < before.visitors.size and is_gone(thing) {
      worry(after, thing.owner, thing.kind) >= worry(before, thing.owner, thing.kind)
    }
  }
}

// A hanging adds at least what the thing is worth to its owner, which no ransom is more than.
pub spec fn takes_hangings_to_heart(before: World, after: World) -> Bool {
  every item, thing in before.ledger.belongings {
    if thing.holder is :monkey(_) and after.ledger.belongings[item].holder is :tree(_) {
      thing.owner < before.visitors.size
        and worry(after, thing.owner, thing.kind)
          >= min(worry(before, thing.owner, thing.kind) + before.worth_of(item), 20)
    }
  }
}

pub spec fn calms_nobody(before: World, after: World) -> Bool {
  keeps_attachments(before, after) and every id in 0..before.visitors.size {
    every kind: Kind { worry(after, id, kind) >= worry(before, id, kind) }
  }
}

pub spec fn raises_no_worry(before: World, after: World) -> Bool {
  every id in 0..before.visitors.size {
    every kind: Kind { worry(after, id, kind) <= worry(before, id, kind) }
  }
}

// What a thing is usually worth to its owner stays the same.
spec fn keeps_attachments(before: World, after: World) -> Bool {
  after.visitors.size == before.visitors.size and every id in 0..before.visitors.size {
    after.visitors[id].attachment == before.visitors[id].attachment
  }
}
