import shading { vec2 }
import ../life/crazes
import ../life/staging { after_theft_of, stand }
import ../rules/helpers { trade_of }

test "the portraits of a thief and of its victim" {
  var world = after_theft_of(:hat)
  (world.monkeys[0].appetite, world.visitors[0].attachment) = (0.5, 1)
  for price in [2, 3] { world.monkeys[0].memory.remember(trade_of(:camera, price)) }

  expect Portrait.of(world, :monkey(1)) == Portrait {
    name: "Pip",
    about: "Flame elder, peckish",
    doing: "Running off with Ada's hat.",
    facts: [Fact { kind: :camera, text: "remembers 2, 3, so would ask 4" }],
  }

  expect Portrait.of(world, :visitor(0)) == Portrait {
    name: "Ada",
    about: "Visitor, with 0 bananas",
    doing: "Robbed!",
    facts: [Fact { kind: :hat, text: "worth 4, worry 3, taken by Pip" }],
  }

  expect Portrait.of(world, :monkey(99)) is none
}

test "a visitor's card gives each thing's worth as it stands" {
  var world = after_theft_of(:camera)
  stand(edit world, 0, vec2(56, 40), :hat)
  world.visitors[0].attachment = 0
  for (craze, hat) in [(Kind.hat, 9), (Kind.camera, 3)] {
    crazes.start(edit world, craze)
    expect of_visitor(world, 0).facts.map(fact => fact.text)
      == ["worth 8, worry 3, taken by Pip", "worth {hat}, worry 0, held loosely"]
  }
}
