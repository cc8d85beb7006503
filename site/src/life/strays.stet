// Belongings that nobody has: trophies in the gangs' trees, and things that lie on the grass.
import shading { Vec2, random, vec2 }
import ./terrace { Gang }
import ./ticker { tick }
import ./world { World }

// After this long, the wind brings a trophy down, so that the crowd is never stripped bare.
const hanging_seconds: F32 = 120

// `at` is the ground under it. `wait` counts down the seconds until a trophy falls.
pub data Stray { at: Vec2, height: F32 = 0, wait: F32 = 0 }

// The owner takes it as hard as the dearest ransom that they'd have paid, wherever they are.
pub fn hang(edit world: World, item: Size, gang: Gang) {
  if not world.ledger.pass(item, :tree(Int(gang))) { panic("a monkey hangs up only what it has") }
  at = gang.tree + vec2(F32(world.rng.float()) * 20 - 10, 3)
  world.strays[item] = Stray { at, height: 12.5 + random(item) * 6, wait: hanging_seconds }

  (owner, kind, worth) = (world.owner_of(item), world.kind_of(item), world.worth_of(item))
  world.visitors[owner].wariness.learn(kind, :hung_up(worth))
}

// Lets go of a belonging that a monkey or a tree has, which falls from where it was.
pub fn drop(edit world: World, item: Size, at: Vec2, height: F32) {
  if not world.ledger.pass(item, :ground) { panic("only a monkey or a tree lets go of anything") }
  world.strays[item] = Stray { at: terrace.open_ground(at), height }
}

pub fn pick_up(edit world: World, item: Size, visitor: Size) {
  if not world.ledger.pass(item, :visitor(visitor)) { panic("they fetch only their own things") }
  _ = world.strays.swap_remove(item)
}

pub fn step(edit world: World) {
  for item in world.strays.keys() {
    edit stray = world.strays.get(item) else panic("the wind removes no stray")
    stray.wait -= tick
    match world.ledger.belongings[item].holder {
      :ground => stray.height = max(stray.height - tick * 12, 0)
      :tree(_) => if stray.wait <= 0 {
        (at, height) = (stray.at, stray.height)
        drop(edit world, item, at, height)
      }
      else => panic("nobody has a stray")
    }
  }
}
