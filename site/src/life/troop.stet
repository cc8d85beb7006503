// What each monkey does in one tick, and its life at home under the gang's tree.
import math { pi }
import random { Rng }
import shading { Vec2, direction, mix, vec2 }
import ../rules/ledger { Purse, keeps_owners }
import ./monkey { leap_seconds, lifespan }
import ./promises/dealings
import ./promises/marking
import ./promises/worries
import ./promises/worths
import ./ransom
import ./scaffolding
import ./strays
import ./terrace { Gang, distance }
import ./thieving
import ./world { World }
import ./youth

pub const amble: F32 = 8
pub const sprint: F32 = 17

// A gang that has more fruit than this stays at home and feasts.
const plenty = 30

// The fruit that a gang has won and not yet eaten.
pub fn hoard_of(gang: Gang) -> Purse { :hoard(Int(gang)) }

pub fn step(edit world: World, id: Size) {
  claim keeps_owners(old world.ledger, world.ledger)
  claim dealings.is_paid_for_what_it_returns(old world, world, id)
  claim dealings.opens_on_its_own_terms(old world, world, id)
  claim dealings.sees_its_haggle_through(old world, world, id)
  claim dealings.is_as_hungry_as_time_made_it(old world, world, id)
  claim dealings.drops_nothing(old world, world, id)
  claim dealings.leaves_the_others_alone(old world, world, id)
  claim dealings.teaches_just_who_saw(old world, world, id)
  claim worries.calms_nobody(old world, world)
  claim worries.takes_hangings_to_heart(old world, world)
  claim worths.keeps_the_worth_of_what_is_gone(old world, world)
  claim marking.marks_just_its_own_haggle(old world, world, id)
  claim scaffolding.leaves_its_customer_alone(old world, world)

  world.monkeys[id].pass_time()
  match world.monkeys[id].task {
    :resting | :eating => rest(edit world, id)
    :stalking(item) => thieving.stalk(edit world, id, item)
    :pouncing(item) => thieving.pounce(edit world, id, item)
    :fleeing(item) => thieving.flee(edit world, id, item)
    :waiting(item) => ransom.wait_for_owner(edit world, id, item)
    :haggling(talks) => ransom.bargain(edit world, id, talks)
    :bringing_fruit => ransom.bring_fruit(edit world, id)
    :hanging_up(item) => hang_up(edit world, id, item)
    :watching(elder) => youth.watch(edit world, id, elder)
    :scattering => scatter(edit world, id)
    :retiring => youth.retire(edit world, id)
  }
}

fn rest(edit world: World, id: Size) {
  edit monkey = world.monkeys[id]
  if not monkey.body.approach(monkey.spot, amble) or monkey.wait > 0 { return }

  is_feast = world.ledger.fruit_in(hoard_of(monkey.gang)) > plenty
  if (is_feast or monkey.has_room_for_a_fruit()) and world.ledger.eat(hoard_of(monkey.gang)) {
    monkey.eat()
  } else if monkey.age > lifespan {
    monkey.begin(:retiring)
  } else if monkey.is_young() {
    if not youth.find_a_lesson(edit world, id) { go_home(edit world, id, rest: 1) }
  } else if not thieving.pick_target(edit world, id) {
    go_home(edit world, id)
  }
}

pub fn go_home(edit world: World, id: Size, rest: F32 = 3) {
  world.monkeys[id].spot = quiet_spot(edit world, id, 5, 10)
  world.monkeys[id].begin(:resting, rest * (0.5 + F32(world.rng.float())))
}

// Once it has got over the fright, it goes home with any fruit that it was carrying.
fn scatter(edit world: World, id: Size) {
  edit monkey = world.monkeys[id]
  monkey.body.approach(monkey.spot, sprint)
  if monkey.wait <= 0 { monkey.begin(:bringing_fruit) }
}

fn hang_up(edit world: World, id: Size, item: Size) {
  gang = world.monkeys[id].gang
  if not world.monkeys[id].body.approach(gang.tree + vec2(0, 3), amble) { return }
  world.monkeys[id].airborne = leap_seconds
  strays.hang(edit world, item, gang)
  go_home(edit world, id)
}

// Of a few spots near its tree, the one that's farthest from where the other monkeys mean to be.
pub fn quiet_spot(edit world: World, id: Size, nearest: F32, farthest: F32) -> Vec2 {
  gang = world.monkeys[id].gang
  spots = List.filled_by(10, _ => spot_under(gang, edit world.rng, nearest, farthest))
  spots.max_by(spot => world.monkeys.map(other => distance(other.spot, spot)).min() else 0)
    else panic("there are ten spots")
}

// A spot on the viewer's side of a gang's tree, where the leaves won't hide what goes on.
pub fn spot_under(gang: Gang, edit rng: Rng, nearest: F32, farthest: F32) -> Vec2 {
  outward = direction((F32(rng.float()) * 1.2 - 0.1) * pi) * vec2(1, 0.7)
  terrace.open_ground(gang.tree + outward * mix(nearest, farthest, F32(rng.float())))
}
