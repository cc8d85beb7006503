// Starting and ending a craze, which the viewer and the town do in the same way.
import shading { Vec2 }
import ../rules/kinds { Kind }
import ./world { World }

// There's only one at a time, so this ends any other.
pub fn start(edit world: World, kind: Kind) {
  end(edit world)
  world.fashion.start(kind, world.ticker.ticks)
  world.announce(:craze_began(kind), Vec2.zero())
}

pub fn end(edit world: World) {
  ended = world.fashion.end(world.ticker.ticks) else return
  world.history.add_craze(ended)
  world.announce(:craze_ended(ended.kind), Vec2.zero())
}

pub fn step(edit world: World) {
  now = world.ticker.ticks
  if world.fashion.craze is some(craze) and now >= craze.until { end(edit world) }
  if world.fashion.take_towns_turn(now) is some(kind) { start(edit world, kind) }
}
