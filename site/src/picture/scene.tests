import shading { vec2 }
import ../life/crazes
import ../life/staging { after_theft_of, empty_terrace, stand }
import ../touches

test "no thread is drawn over any tag, whoever is nearer the viewer" (depths: [u8; 4]) {
  var world = empty_terrace()
  for id in 0..2 {
    item = stand(edit world, id, vec2(60, F32(depths[id] % 68)), :hat)
    expect world.ledger.pass(item, :monkey(id))
    world.visitors[id].begin(:pleading(item))
    world.monkeys[id].begin(:waiting(item), 40)
    world.monkeys[id].body.at = vec2(60, F32(depths[id + 2] % 68))
  }

  shapes = signs(world, 0, none)
  last_of_thread = shapes.find_last_where(shape => shape.color.rgb() == bubbles.thread_color)
    else panic("there are two threads")
  first_of_tag = shapes.find_where(shape => shape.form is :slab(_)) else panic("there are two tags")
  expect last_of_thread < first_of_tag
}

test "a gift sparkles in the air, and never over a tag" (depth: u8) {
  var world = after_theft_of(:hat)
  world.monkeys[0].begin(:waiting(0), 40)
  at = vec2(120, F32(depth % 68))
  stand(edit world, 1, at, :hat)
  crazes.start(edit world, :balloon)
  expect touches.give(edit world, at, :balloon)

  shapes = signs(world, 0, none)
  last_sparkle = shapes.find_last_where(shape => shape.form == :star) else panic("it's in the air")
  first_of_tag = shapes.find_where(shape => shape.form is :slab(_)) else panic("there's a tag")
  expect last_sparkle < first_of_tag
}
