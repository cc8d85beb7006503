// What each monkey does in one tick, and its life at home under the gang's tree.
import math { pi }
import random { Rng }
import shading { Vec2, direction, vec2 }
import ../rules/ledger { Purse }
import ./terrace { Gang }
import ./world { World }

pub const amble: F32 = 6

// The fruit that a gang has won and not yet eaten.
pub fn hoard_of(gang: Gang) -> Purse { :hoard(Int(gang)) }

pub fn step(edit world: World, id: Size) {
  world.monkeys[id].pass_time()
  match world.monkeys[id].task {
    :resting | :eating => rest(edit world, id)
  }
}

fn rest(edit world: World, id: Size) {
  edit monkey = world.monkeys[id]
  if not monkey.body.approach(monkey.spot, amble) or monkey.wait > 0 { return }

  if monkey.has_room_for_a_fruit() and world.ledger.eat(hoard_of(monkey.gang)) {
    monkey.eat()
  } else {
    monkey.spot = spot_under(monkey.gang, edit world.rng)
    monkey.begin(:resting, 3 + F32(world.rng.float()) * 6)
  }
}

// A spot on the viewer's side of a gang's tree, where the leaves won't hide what goes on.
pub fn spot_under(gang: Gang, edit rng: Rng, nearest: F32 = 5.5, farthest: F32 = 10) -> Vec2 {
  outward = direction((F32(rng.float()) * 1.2 - 0.1) * pi) * vec2(1, 0.7)
  terrace.open_ground(gang.tree + outward * shading.mix(nearest, farthest, F32(rng.float())))
}
