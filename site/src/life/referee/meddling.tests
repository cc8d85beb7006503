// The viewer's touches, which fall between ticks, and all that each may change.
import shading { Vec2, vec2 }
import ../../rules/kinds { Kind }
import ../../rules/ledger { Belonging }
import ../../touches
import ../crazes
import ../monkey { Monkey }
import ../terrace { distance }
import ../world { World }
import ./purses { Purses }
import ./snapshot { Snapshot }
import ./worries

// A craze for nothing ends the one that's on.
pub type Touch = clap(Vec2) | stock(Vec2) | give(Vec2, Kind) | craze(Kind?)

pub fn make_and_check(edit world: World, touch: Touch) {
  before = Snapshot(world)
  var belongings = copy world.ledger.belongings, purses = Purses(before)
  var visitors = copy before.visitors
  match touch {
    :clap(at) => {
      for item, edit thing in belongings {
        if is_shaken_loose(world, item, at) { thing.holder = :ground }
      }

      touches.clap(edit world, at)
    }
    :stock(at) => {
      stall =
        terrace.stalls.min_by(stall => distance(stall.counter(), at)) else panic("there are stalls")
      room = 36 - world.ledger.fruit_in(:stall(Int(stall)))
      purses.add(:stall(Int(stall)), min(room, 12))
      expect touches.stock(edit world, at) == (room > 0)
    }
    :give(at, kind) => if touches.give(edit world, at, kind) {
      owner = world.owner_of(belongings.size)
      belongings.push(Belonging { kind, owner, holder: :visitor(owner) })
      worries.check_gift(before, world, owner)
      visitors[owner].wariness = world.visitors[owner].wariness
    }
    :craze(some(kind)) => crazes.start(edit world, kind)
    :craze(none) => crazes.end(edit world)
  }

  expect world.ledger.belongings == belongings
  purses.check(world.ledger)
  expect world.visitors == visitors
  for id, monkey in world.monkeys {
    was = before.monkeys[id]
    if touch is :clap(at) and distance(was.body.at, at) < 19 {
      expect monkey == Monkey {
        ..was,
        task: :scattering,
        spot: monkey.spot,
        wait: monkey.wait,
        airborne: monkey.airborne,
      }
    } else {
      expect monkey == was
    }
  }
}

fn is_shaken_loose(world: World, item: Size, clap: Vec2) -> Bool {
  if world.ledger.belongings[item].holder is :monkey(id) {
    return distance(world.monkeys[id].body.at, clap) < 19
  }

  world.strays.get(item) is some(stray) and distance(stray.at - vec2(0, stray.height), clap) < 19
}
