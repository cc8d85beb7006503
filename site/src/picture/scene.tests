import shading { vec2 }
import ../life/staging { empty_terrace, stand }

test "no thread is drawn over any tag, whoever is nearer the viewer" (depths: [u8; 4]) {
  var world = empty_terrace()
  for id in 0..2 {
    item = stand(edit world, id, vec2(60, F32(depths[id] % 68)), :hat)
    expect world.ledger.pass(item, :monkey(id))
    world.visitors[id].begin(:pleading(item))
    world.monkeys[id].begin(:waiting(item), 40)
    world.monkeys[id].body.at = vec2(60, F32(depths[id + 2] % 68))
  }

  shapes = signs(world, 0, none)
  last_of_thread = shapes.find_last_where(shape => shape.color.rgb() == bubbles.thread_color)
    else panic("there are two threads")
  first_of_tag = shapes.find_where(shape => shape.form is :slab(_)) else panic("there are two tags")
  expect last_of_thread < first_of_tag
}
