// Who a tap means, judged by the shapes that are drawn, at many moments of a crowded world.
import random { Rng }
import shading { Vec2, vec2 }
import ../life/crazes
import ../life/staging { empty_terrace, stand }
import ../life/terrace { distance }
import ../life/world { World }
import ../rules/ledger { Holder }
import ../touches
import ./belongings { Load, Thing }
import ./daylight { Daylight }
import ./monkeys
import ./people { Looks }
import ./shape { Shape }
import ./sketch { Sketch }

test "a tap picks whoever is nearest, and nobody if it's far from them all" {
  var world = empty_terrace()
  stand(edit world, 3, vec2(100, 60), :hat)
  stand(edit world, 4, vec2(105, 60), :hat)
  expect subject_at(world, vec2(103, 57)) == :visitor(4)
  expect subject_at(world, world.monkeys[6].body.at - vec2(0, 2.5)) == :monkey(7)
  expect subject_at(world, terrace.Place.west_gate.at) is none
}

// Visitor 3 stands at (100, 60) with one thing, in a craze for it. Visitor 4 stands further back,
// with their chest behind a point of 3's sketch.
fn two_in_line(kind: Kind, over: Vec2) -> World {
  var world = empty_terrace()
  stand(edit world, 3, vec2(100, 60), kind)
  stand(edit world, 4, vec2(100, 63.5) + over * vec2(1, -1) * Looks(3).height, :camera)
  for id in [3, 4] { world.visitors[id].presence = 1 }
  crazes.start(edit world, kind)
  world
}

test "a hat is part of its wearer, but a parasol, a balloon or a sparkle lets a tap through" {
  (kind, over, meant) = each(
    (Kind.hat, vec2(1.9, 6.8), 3),
    (Kind.hat, vec2(-1.4, 8.25), 4),
    (Kind.parasol, vec2(0.3, 9), 4),
    (Kind.balloon, vec2(-2.1, 8.9), 4),
  )
  world = two_in_line(kind, over)
  at = world.visitors[4].middle()
  expect figures.everyone(world)[0].sketch(world, 0).shapes.any(shape => shape.covers(at))
  expect subject_at(world, at) == :visitor(meant) and visitor_at(world, at) == meant
}

test "an outline has the pose that's drawn, even with an arm raised for a parasol" {
  world = two_in_line(each(Kind.all), Vec2.zero())
  figure = figures.everyone(world)[0]
  shapes = figure.sketch(world, 0).shapes
  expect outline_of(figure, world, 0).shapes.all(shape => shapes.has(shape))
}

test "a visitor who's fading out at a gate can be tapped for as long as they show" {
  var world = two_in_line(:hat, vec2(0, 5.9))
  world.visitors[3].begin(:at_home, 9999)
  for (presence, meant) in [(F32(0.5), 3), (F32(0), 4)] {
    world.visitors[3].presence = presence
    expect visitor_at(world, world.visitors[4].middle()) == meant
  }
}

// `flesh` is surely part of the figure, and nothing outside `cover` is.
data Drawn { who: Subject, depth: F32, flesh: List<Shape>, cover: List<Shape> }

fn drawn(
  world: World,
  who: Subject,
  holder: Holder,
  fruit: Int,
  draw: fn(Load) -> Sketch,
) -> Drawn {
  things = List
    .filled_by(world.ledger.belongings.size, item => Thing.of(world, item))
    .filter(thing => world.ledger.belongings[thing.item].holder == holder)
  worn = things.filter(thing => thing.kind is not :parasol | :balloon)
  (full, bare) = (draw(Load(things, fruit)), draw(Load([], 0)))

  // A parasol raises an arm.
  arms = if who is :visitor(id) {
    full.shapes.filter(shape => [Looks(id).skin, Looks(id).shirt].has(shape.color.rgb()))
  } else {
    []
  }

  Drawn {
    who,
    depth: full.at.y,
    flesh: bare.shapes.filter(shape => shape.form != :crescent and full.shapes.has(shape)),
    cover: draw(Load(worn, fruit)).shapes + arms,
  }
}

fn far_to_near(world: World) -> List<Drawn> {
  time = Daylight(world.ticker.seconds()).time
  var all = List<Drawn>()
  for id, visitor in world.visitors {
    if visitor.presence == 0 { continue }
    fruit = world.ledger.fruit_in(:visitor(id))
    all.push(
      drawn(
        world,
        :visitor(id),
        :visitor(id),
        fruit,
        load => people.sketch_of(visitor, id, load, time),
      )
    )
  }

  for id, monkey in world.monkeys {
    fruit = world.ledger.fruit_in(:monkey(id))
    all.push(
      drawn(
        world,
        :monkey(monkey.number),
        :monkey(id),
        fruit,
        load => monkeys.sketch_of(monkey, id, load, time),
      )
    )
  }

  all.sorted_by(figure => figure.depth)
}

// Whether a point is in the rectangle round any of its shapes.
fn Drawn.may_cover(self, at: Vec2) -> Bool {
  @cover.any(shape => {
    offset = at - shape.center
    offset.dot(shape.along).abs() <= shape.half.x and offset.dot(shape.up).abs() <= shape.half.y
  })
}

// A point on one of the shape's axes, and well inside it.
fn point_in(shape: Shape, edit rng: Rng) -> Vec2 {
  axis = if rng.chance(0.5) { shape.along * shape.half.x } else { shape.up * shape.half.y }
  shape.center + axis * (F32(rng.float()) - 0.5)
}

// Nobody in these worlds has a crown.
fn crowned_by(take world: World, at: Vec2) -> Subject? {
  if not touches.give(edit world, at, :crown) { return none }
  Subject.visitor(world.owner_of(world.ledger.belongings.size - 1))
}

// Runs on for a while, and hands out some parasols and balloons to get in the way.
fn move_on(edit world: World, edit rng: Rng) {
  for _ in 0..3 {
    _ = world.ledger.hand_out(rng.below(world.visitors.size), :parasol)
    _ = world.ledger.hand_out(rng.below(world.visitors.size), :balloon)
  }

  world.run(20)
}

test "a tap on any part of a figure means that figure, unless another is drawn over it there" {
  set_time_limit(5m)
  var world = World(1), rng = random.new(7), in_view = 0, over_another = 0, through_monkeys = 0
  for _ in 0..12 {
    move_on(edit world, edit rng)
    crowd = far_to_near(world)
    for index, figure in crowd {
      for _ in 0..6 {
        at = point_in(figure.flesh[rng.below(figure.flesh.size)], edit rng)
        in_front = crowd[index + 1..].filter(other => other.may_cover(at))
        if in_front.is_empty() {
          expect (at, subject_at(world, at)) == (at, some(figure.who))
          in_view += 1
          if crowd[..index].any(other => other.may_cover(at)) { over_another += 1 }
        }

        if figure.who is :visitor(_) and in_front.all(other => other.who is :monkey(_)) {
          expect (at, crowned_by(world, at)) == (at, some(figure.who))
          if not in_front.is_empty() { through_monkeys += 1 }
        }
      }
    }
  }

  expect in_view > 3000 and over_another > 200 and through_monkeys > 10
}

fn nearest(gaps: [(Subject, F32)], reach: F32) -> Subject? {
  (who, gap) = try gaps.min_by(((_, gap)) => gap)
  if gap < reach { who } else { none }
}

test "a tap on no figure means the nearest, within 8 units for Look and 24 for a gift" {
  set_time_limit(5m)
  var world = World(2), rng = random.new(8), looks = 0, misses = 0
  for _ in 0..6 {
    move_on(edit world, edit rng)
    crowd = far_to_near(world)
    for _ in 0..300 {
      at = vec2(F32(rng.float()) * 216 - 20, F32(rng.float()) * 100 - 20)
      if crowd.any(figure => figure.may_cover(at)) { continue }
      var gaps = List<(Subject, F32)>()
      for id, visitor in world.visitors {
        if visitor.errand != :at_home { gaps.push((:visitor(id), distance(visitor.middle(), at))) }
      }

      visitor = nearest(gaps, 24)
      expect crowned_by(world, at) == visitor
      if visitor is none { misses += 1 }

      // Look agrees about which visitor is nearest, and measures from a sitting monkey's height.
      var feet = world.monkeys.map(monkey => (Subject.monkey(monkey.number), monkey.body.at))
      if visitor is some(:visitor(id)) { feet.push((:visitor(id), world.visitors[id].body.at)) }
      seen = nearest(feet.map(((who, spot)) => (who, distance(spot - vec2(0, 2.5), at))), 8)
      expect subject_at(world, at) == seen
      if seen is not none { looks += 1 }
    }
  }

  expect looks > 200 and misses > 100
}
