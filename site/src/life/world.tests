// These play the whole world, and check the brief's rules from outside after every tick.
import shading { vec2 }
import ./referee/referee { Referee }
import ./touches

// Touches any point of the picture, even one in the sky or beyond the gates.
fn meddle(edit world: World, edit rng: Rng) {
  at = vec2(F32(rng.between(-20, 196)), F32(rng.between(-20, 80)))
  match rng.below(3) {
    0 => touches.clap(edit world, at)
    1 => _ = touches.stock(edit world, at)
    else => _ = touches.give(edit world, at, Kind.all[rng.below(Kind.all.size)])
  }
}

test "the rules hold for ten minutes while the viewer meddles" {
  set_time_limit(5m)
  var world = World(each(1, 2)), referee = Referee {}, rng = random.new(5)
  for _ in 0..200 {
    for _ in 0..180 { referee.step(edit world) }
    meddle(edit world, edit rng)
    expect world.visitors.all(visitor => visitor.wait > -80)  // Nobody is stuck on an errand.
    expect world.monkeys.all(monkey => monkey.wait > -80)
  }

  expect referee.record.deals > 80 and world.births > 25
  expect referee.record.breakdowns > 0 and referee.record.hungry_haggles > 0
  expect referee.record.lessons_from_afar > 0
}

test "left alone, the monkeys find out what things are worth" {
  set_time_limit(5m)
  var world = World(each(1, 2))
  world.run(900)
  for kind in [Kind.hat, :spectacles, :camera] {
    rates = world.monkeys.filter_map(monkey => monkey.memory.going_rate(kind))
    expect (F64(rates.sum()) / F64(rates.size)).is_near(F64(kind.worth), 1.6)
  }

  expect world.visitors.count(visitor => visitor.clutching is not none) > 15
}
