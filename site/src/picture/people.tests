import random as generator
import ./belongings { Thing }

test "a visitor who holds a hat tightly has a hand on top of it" {
  var rng = generator.new(1)
  var visitor = Visitor(edit rng)
  visitor.clutching = each(none, Kind.hat)
  load = Load([Thing { item: 0, kind: :hat }], 0)
  hand = sketch_of(visitor, 1, load, 0).shapes.last() else panic("the near hand is drawn last")
  height = (visitor.body.at.y - hand.center.y) / Looks(1).height
  expect (height > head.y + 1) == (visitor.clutching == :hat)
}
