// No claim says what's drawn or written. So these read a thief's tag, card and head in any haggle,
// and compare them with what the thief goes on to do.
import shading { vec2 }
import ./life/ransom { Talks }
import ./life/staging { empty_terrace, stand }
import ./life/world { World }
import ./panels/portrait { Portrait }
import ./picture/belongings { Load }
import ./picture/bubbles
import ./picture/fruit
import ./picture/monkeys
import ./picture/shape { Shape }
import ./rules/haggle { Budget, Demand, Haggle }
import ./rules/helpers { trade_of }
import ./rules/kinds { Kind, Price }
import ./rules/prices { Hunger, offers_to_refuse }

// Monkey 0 is waiting with item 0, and its owner has just arrived with some fruit.
fn meeting_over(kind: Kind, pocket: Size) -> World {
  var world = empty_terrace()
  item = stand(edit world, 0, world.monkeys[0].spot + vec2(5, 0), kind)
  expect world.ledger.pass(item, :monkey(0))
  world.ledger.deliver(0, pocket)
  _ = world.ledger.carry(:stall(0), :visitor(0), pocket)
  world.visitors[0].begin(:pleading(item))
  world.monkeys[0].begin(:waiting(item), 40)
  world
}

fn signs_in(world: World) -> List<Shape> { bubbles.all(world, 0).flat_map(sketch => sketch.shapes) }

// An owner's alarm is red too, and much larger.
fn red_dots(world: World) -> Int {
  signs_in(world).count(shape => shape.color.rgb() == bubbles.alarm and shape.half.x < 1)
}

fn bananas_on_the_tag(world: World) -> Int {
  shapes = signs_in(world)
  tag = shapes.first_where(shape => shape.form is :slab(_) and shape.color.rgb() == bubbles.paper)
    else panic("a thief has a tag")
  shapes.count(shape => {
    offset = (shape.center - tag.center).abs()
    shape.form == :crescent and offset.x < tag.half.x and offset.y < tag.half.y
  })
}

fn yellow_bananas(world: World) -> Int {
  signs_in(world).count(shape => shape.form == :crescent and shape.color.rgb() == fruit.yellow)
}

fn card_text(world: World) -> Text {
  Portrait.of(world, :monkey(world.monkeys[0].number))?.doing else panic("it hasn't retired")
}

// It looks different at the end of an offer's time from how it did at the start.
fn shakes_its_head(world: World) -> Bool {
  var thief = copy world.monkeys[0]
  thief.wait = 1
  listening = monkeys.sketch_of(thief, 0, Load([], 0), 0.1)
  thief.wait = 0
  monkeys.sketch_of(thief, 0, Load([], 0), 0.1) != listening
}

test "a thief's signs show its price, each offer, and just the refusals that it makes" (
  asking: Price,
  hunger: Hunger,
  budget: Budget,
) {
  var world = meeting_over(:crown, 12)
  demand = Demand { asking, refusals: offers_to_refuse(asking, hunger) }
  haggle = Haggle(demand, budget)
  for turn, offer in haggle.offers {
    world.monkeys[0].begin(:haggling(Talks { item: 0, demand, haggle, turn }))
    is_taken = haggle.is_deal and turn == haggle.offers.size - 1
    left = if is_taken { 0 } else { demand.refusals - turn }
    answer = if is_taken { "take it" } else { "refuse up to {left} more" }
    expect (bananas_on_the_tag(world), yellow_bananas(world)) == (asking, offer)
    expect red_dots(world) == left
    expect card_text(world) == "Asks {asking}, is offered {offer}, and will {answer}."
    expect shakes_its_head(world) == not is_taken
  }
}

test "a waiting thief's tag shows the terms that it opens with" (
  kind: Kind,
  remembered: Price?,
  hunger: Hunger,
  pocket: Price,
) {
  var world = meeting_over(kind, pocket)
  if remembered is some(price) { world.monkeys[0].memory.remember(trade_of(kind, price)) }
  world.monkeys[0].appetite = 0.05 + F32(Int(hunger)) * 0.3
  (bananas, dots) = (bananas_on_the_tag(world), red_dots(world))

  world.step()
  :haggling(talks) = world.monkeys[0].task else panic("its owner was there")
  expect Demand { asking: bananas, refusals: dots } == talks.demand
}

test "a monkey that asks three for a crown is seen to ask three, and to take the six it's offered" {
  var world = meeting_over(:crown, 11)
  (world.monkeys[0].appetite, world.visitors[0].attachment) = (0, 0)
  expect (bananas_on_the_tag(world), yellow_bananas(world), red_dots(world)) == (3, 0, 2)
  world.step()
  expect (bananas_on_the_tag(world), yellow_bananas(world), red_dots(world)) == (3, 6, 0)
  expect card_text(world) == "Asks 3, is offered 6, and will take it."
}
