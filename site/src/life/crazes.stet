// Starting and ending a craze, which the viewer and the town do in the same way.
import shading { Vec2 }
import ../rules/kinds { Kind }
import ./promises/worths
import ./world { World }

// Nothing changes but the craze, its record and the news. So no fruit or belonging moves, and every
// memory, hunger, worry and haggle stays as it was.
spec fn changes_only_the_fashion(before: World, after: World) -> Bool {
  after.history.marks == before.history.marks and identical(after, World {
    ..before,
    fashion: after.fashion,
    history: after.history,
    announced: after.announced,
    happenings: after.happenings,
  })
}

// There's only one at a time, so this ends any other.
pub fn start(edit world: World, kind: Kind) {
  claim changes_only_the_fashion(old world, world)
  claim worths.keeps_the_worth_of_what_is_gone(old world, world)
  claim world.fashion.favors(kind)

  end(edit world)
  world.fashion.start(kind, world.ticker.ticks)
  world.announce(:craze_began(kind), Vec2.zero())
}

pub fn end(edit world: World) {
  claim changes_only_the_fashion(old world, world)
  claim worths.keeps_the_worth_of_what_is_gone(old world, world)
  claim world.fashion.craze is none

  ended = world.fashion.end(world.ticker.ticks) else return
  world.history.add_craze(ended)
  world.announce(:craze_ended(ended.kind), Vec2.zero())
}

pub fn step(edit world: World) {
  claim changes_only_the_fashion(old world, world)
  claim worths.keeps_the_worth_of_what_is_gone(old world, world)

  now = world.ticker.ticks
  if world.fashion.craze is some(craze) and now >= craze.until { end(edit world) }
  if world.fashion.take_towns_turn(now) is some(kind) { start(edit world, kind) }
}
