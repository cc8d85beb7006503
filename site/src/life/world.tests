// These play the whole world, and check the brief's rules from outside after every tick and touch.
import shading { vec2 }
import ./monkey { Task }
import ./referee/meddling { Touch }
import ./referee/referee { Referee }
import ./staging { longest_errand }

// Touches any point of the picture, even one in the sky or beyond the gates.
fn any_touch(edit rng: Rng) -> Touch {
  at = vec2(F32(rng.between(-20, 196)), F32(rng.between(-20, 80)))
  match rng.below(3) {
    0 => :clap(at)
    1 => :stock(at)
    else => :give(at, Kind.all[rng.below(Kind.all.size)])
  }
}

test "the rules hold for ten minutes while the viewer meddles" {
  set_time_limit(5m)
  var world = World(each(1, 2)), referee = Referee {}, rng = random.new(5)
  for _ in 0..200 {
    for _ in 0..180 { referee.step(edit world) }
    referee.touch(edit world, any_touch(edit rng))
    expect world.visitors.all(visitor => visitor.wait > -longest_errand)
    expect world.monkeys.all(monkey => monkey.wait > -80)
  }

  expect referee.record.deals > 80 and world.births > 25
  expect referee.record.breakdowns > 0 and referee.record.hungry_haggles > 0
  expect referee.record.lessons_from_afar > 0
}

test "the rules hold while the viewer starts and ends crazes, whoever has what" {
  set_time_limit(5m)
  var world = World(4), referee = Referee {}, rng = random.new(6)
  for _ in 0..100 {
    for _ in 0..180 { referee.step(edit world) }
    referee.touch(edit world, any_touch(edit rng))
    if rng.chance(0.3) {
      referee.touch(edit world, :craze(Kind.all.get(rng.below(8))))
    }
  }

  expect referee.record.deals > 40
}

const pose_count = 13

// Numbers all that a monkey can be doing. One that's going home may have fruit or not.
table pose_of(task: Task, has_fruit: Bool) -> Int {
  :resting        | _     => 0
  :eating         | _     => 1
  :stalking(_)    | _     => 2
  :pouncing(_)    | _     => 3
  :fleeing(_)     | _     => 4
  :waiting(_)     | _     => 5
  :haggling(_)    | _     => 6
  :bringing_fruit | true  => 7
  :bringing_fruit | false => 8
  :hanging_up(_)  | _     => 9
  :watching(_)    | _     => 10
  :scattering     | _     => 11
  :retiring       | _     => 12
}

// A random touch seldom catches a monkey in a leap, or with its winnings in its paws.
test "the rules hold when a monkey is clapped at, whatever it's doing" {
  set_time_limit(5m)
  var world = World(3), referee = Referee {}, claps = 0
  for _ in 0..600 * ticks_per_second {
    referee.step(edit world)
    for id in 0..world.monkeys.size {
      pose = pose_of(world.monkeys[id].task, world.ledger.fruit_in(:monkey(id)) > 0)
      if pose != claps % pose_count { continue }
      referee.touch(edit world, :clap(world.monkeys[id].body.at))
      claps += 1
    }
  }

  expect claps > 3 * pose_count
}

test "left alone, the monkeys find out what things are worth" {
  set_time_limit(5m)
  var world = World(each(1, 2)), referee = Referee {}
  for _ in 0..900 * ticks_per_second { referee.step(edit world) }
  for kind in [Kind.hat, :spectacles, :camera] {
    rates = world.monkeys.filter_map(monkey => monkey.memory.going_rate(kind))
    expect (F64(rates.sum()) / F64(rates.size)).is_near(F64(kind.worth), 1.6)
  }

  expect world.visitors.count(visitor => visitor.clutching is not none) > 15
}

// These figures were recorded, and any change to the course of play is all but sure to alter them.
test "a world that's left alone plays out just as it always has" {
  set_time_limit(5m)
  var world = World(1)
  world.run(900)
  expect (world.announced, world.births, world.rng.below(1_000_000)) == (1031, 39, 526_139)
  expect world.visitors.sum(visitor => visitor.wariness.worry(:hat)) == 321
  expect world.monkeys.sum(monkey => monkey.memory.recall(:hat).sum()) == 137
}
