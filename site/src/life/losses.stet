// What's claimed of a visitor's worries, and of a thing's worth, while it's gone. Each rule
// compares the world before and after a turn or a tick, and none of this is ever run.
import ../rules/kinds { Kind }
import ./visitor { Visitor }
import ./world { World }

spec fn worry(world: World, id: Size, kind: Kind) -> Int { world.visitors[id].wariness.worry(kind) }

// Nobody grows less worried about a thing that's with a monkey, in a tree or on the grass.
pub spec fn forgets_nothing_that_is_gone(before: World, after: World) -> Bool {
  keeps_attachments(before, after) and every thing in before.ledger.belongings {
    if thing.owner < before.visitors.size and thing.holder is not :visitor(_) {
      worry(after, thing.owner, thing.kind) >= worry(before, thing.owner, thing.kind)
    }
  }
}

// A hanging adds at least what the thing is worth to its owner, which no ransom is more than.
pub spec fn takes_hangings_to_heart(before: World, after: World) -> Bool {
  every item, thing in before.ledger.belongings {
    if thing.holder is :monkey(_) and after.ledger.belongings[item].holder is :tree(_) {
      thing.owner < before.visitors.size
        and worry(after, thing.owner, thing.kind)
          >= min(worry(before, thing.owner, thing.kind) + before.worth_of(item), 20)
    }
  }
}

pub spec fn calms_nobody(before: World, after: World) -> Bool {
  keeps_attachments(before, after) and every id in 0..before.visitors.size {
    every kind: Kind { worry(after, id, kind) >= worry(before, id, kind) }
  }
}

pub spec fn raises_no_worry(before: World, after: World) -> Bool {
  every id in 0..before.visitors.size {
    every kind: Kind { worry(after, id, kind) <= worry(before, id, kind) }
  }
}

// A gift takes 8 off each of its owner's worries, except about what's gone. Nothing else about them
// changes, and nor does any other visitor.
pub spec fn eases_only(before: World, after: World, owner: Size) -> Bool {
  after.visitors.size == before.visitors.size and every id, was in before.visitors {
    if id == owner {
      identical(after.visitors[id], Visitor { ..was, wariness: after.visitors[id].wariness })
        and every kind: Kind { worry(after, id, kind) == eased_worry(before, id, kind) }
    } else {
      identical(after.visitors[id], was)
    }
  }
}

spec fn eased_worry(world: World, id: Size, kind: Kind) -> Int {
  is_missing = any thing in world.ledger.belongings {
    thing.owner == id and thing.kind == kind and thing.holder is not :visitor(_)
  }

  if is_missing { worry(world, id, kind) } else { max(worry(world, id, kind) - 8, 0) }
}

// What a thing is usually worth to its owner stays the same.
spec fn keeps_attachments(before: World, after: World) -> Bool {
  after.visitors.size == before.visitors.size and every id in 0..before.visitors.size {
    after.visitors[id].attachment == before.visitors[id].attachment
  }
}

// ## Worth

spec fn is_gone(world: World, item: Size) -> Bool {
  world.ledger.belongings[item].holder is not :visitor(_)
}

spec fn is_worth_the_same(before: World, after: World, item: Size) -> Bool {
  if before.owner_of(item) < before.visitors.size { after.worth_of(item) == before.worth_of(item) }
}

// Whatever is out of its owner's hands after a turn or a touch is worth what it was before, even if
// it has only just been snatched.
pub spec fn keeps_the_worth_of_what_is_gone(before: World, after: World) -> Bool {
  every item in 0..before.ledger.belongings.size {
    if is_gone(after, item) { is_worth_the_same(before, after, item) }
  }
}

// The same, for what's gone at both ends of a tick. Only a thing that was lying about, with a
// monkey leaping for it, could have been in its owner's hands in between.
pub spec fn keeps_the_worth_of_what_stays_gone(before: World, after: World) -> Bool {
  every item, thing in before.ledger.belongings {
    if is_gone(before, item) and is_gone(after, item) {
      is_worth_the_same(before, after, item)
        or (thing.holder is :tree(_) | :ground and is_leapt_for(before, item))
    }
  }
}

pub spec fn is_leapt_for(world: World, item: Size) -> Bool {
  any monkey in world.monkeys { monkey.task == :pouncing(item) }
}

// Only someone at leisure is robbed, and a monkey's turn puts nobody at leisure, least of all its
// customer. So nothing is sold and then snatched again in one tick.
pub spec fn leaves_its_customer_alone(before: World, after: World) -> Bool {
  puts_nobody_at_leisure(before, after) and every item, thing in before.ledger.belongings {
    match (is_gone(before, item), is_gone(after, item)) {
      (false, true) => is_at_leisure(before, thing.owner)
      (true, false) => not is_at_leisure(after, thing.owner)
      else => true
    }
  }
}

pub spec fn puts_nobody_at_leisure(before: World, after: World) -> Bool {
  every id in 0..before.visitors.size {
    if is_at_leisure(after, id) { is_at_leisure(before, id) }
  }
}

pub spec fn is_at_leisure(world: World, id: Size) -> Bool {
  id < world.visitors.size and world.visitors[id].is_at_leisure()
}
