// These play the whole world, and check the brief's rules from outside after every tick.
import shading { vec2 }
import ./ransom
import ./touches

// A referee's own record of the ransoms that each monkey has taken or watched, by birth number.
type Referee { seen: Map<(Int, Kind), List<Int>> = Map(), trades: Int = 0 }

fn Referee.step(edit self, edit world: World) {
  (books, monkeys) = (copy world.ledger, copy world.monkeys)
  world.step()
  check_owners(books, world)
  for id, monkey in world.monkeys {
    if monkey.task is :haggling(talks) and monkeys[id].task is not :haggling(_) {
      expect talks.demand.asking == @price_for(monkey, world.kind_of(talks.item))
    }

    if monkeys[id].task is :haggling(talks) { @check_payment(books, world, id, talks) }
  }

  for happening in world.happenings {
    if happening.age == 0 and happening.event is :ransomed(id, item, price) {
      @record(world, id, world.kind_of(item), price)
    }
  }
}

fn check_owners(before: Ledger, world: World) {
  for item, belonging in world.ledger.belongings {
    expect (belonging.owner, belonging.kind)
      == (before.belongings[item].owner, before.belongings[item].kind)

    // The world agrees with the ledger about where it is, so nothing is lost from the picture.
    expect world.strays.has(item) == (belonging.holder is :tree(_) | :ground)
    if belonging.holder is :monkey(id) { expect world.monkeys[id].loot() == item }
  }
}

// In the tick that a thing goes back, the last offer goes the other way, and until then none does.
fn Referee.check_payment(edit self, before: Ledger, world: World, id: Size, talks: ransom.Talks) {
  owner = world.owner_of(talks.item)
  is_returned = world.ledger.belongings[talks.item].holder == :visitor(owner)
  paid = if is_returned { talks.offer() } else { 0 }
  expect world.ledger.fruit_in(:monkey(id)) == before.fruit_in(:monkey(id)) + paid
  expect world.ledger.fruit_in(:visitor(owner)) == before.fruit_in(:visitor(owner)) - paid
  if is_returned { @trades += 1 }
}

fn Referee.record(edit self, world: World, seller: Size, kind: Kind, price: Int) {
  for id, monkey in world.monkeys {
    is_watching =
      world.happenings.any(other => other.age == 0 and other.event == :watched(id, price))
    gap = terrace.distance(monkey.body.at, world.monkeys[seller].body.at)
    if id == seller or (is_watching and monkey.age < 221 and gap < 13.5) {
      @seen.get_or_insert((monkey.number, kind), []).push(price)
    }
  }
}

fn Referee.price_for(self, monkey: Monkey, kind: Kind) -> Int {
  all = @seen.get((monkey.number, kind)) else [1]
  latest = all[max(all.size - 3, 0)..]
  (latest.sum().ceil_div(latest.size) + 2 - Int(monkey.hunger())).clamp(1, 12)
}

// Touches any point of the picture, even one in the sky or beyond the gates.
fn meddle(edit world: World, edit rng: Rng) {
  at = vec2(F32(rng.between(-20, 196)), F32(rng.between(-20, 80)))
  match rng.below(3) {
    0 => touches.clap(edit world, at)
    1 => _ = touches.stock(edit world, at)
    else => _ = touches.give(edit world, at, Kind.all[rng.below(Kind.all.size)])
  }
}

test "the rules hold for ten minutes while the viewer meddles" {
  set_time_limit(5m)
  var world = World(each(1, 2)), referee = Referee {}, rng = random.new(5)
  for _ in 0..200 {
    for _ in 0..180 { referee.step(edit world) }
    meddle(edit world, edit rng)
    expect world.visitors.all(visitor => visitor.wait > -80)  // Nobody is stuck on an errand.
    expect world.monkeys.all(monkey => monkey.wait > -80)
  }

  expect referee.trades > 80 and world.births > 25
}

test "left alone, the monkeys find out what things are worth" {
  set_time_limit(5m)
  var world = World(each(1, 2))
  world.run(900)
  for kind in [Kind.hat, :spectacles, :camera] {
    rates = world.monkeys.filter_map(monkey => monkey.memory.going_rate(kind))
    expect (F64(rates.sum()) / F64(rates.size)).is_near(F64(kind.worth), 1.6)
  }

  expect world.visitors.count(visitor => visitor.clutching is not none) > 15
}
