import shading { vec2 }

// The steps of someone who follows the routes, until they arrive or have clearly got lost.
fn walk(routes: Routes, from: Vec2, to: Place) -> List<Vec2> {
  var steps: List<Vec2> = [from], at = from
  while distance(at, to.at) > 2 and steps.size < 1000 {
    at = terrace.open_ground(at + routes.heading(at, to) * 0.5)
    steps.push(at)
  }

  steps
}

test "every place can be reached from every other, however much ground is feared" {
  radius = each(F32(0.1), 24)
  feared = terrace.Gang.all.map(gang => Obstacle { center: gang.tree, radii: vec2(radius, radius) })
  routes = Routes(Lawn(), feared)
  for from in Place.all {
    for to in Place.all { expect walk(routes, from.at, to).size < 600 }
  }
}

test "a route bends around ground that's feared" {
  area = Obstacle { center: vec2(60, 34), radii: vec2(16, 12) }
  (from, to) = (Place.west_gate.at, Place.pond)
  expect walk(Routes(Lawn(), []), from, to).any(at => area.reach(at) < 0.4)
  expect walk(Routes(Lawn(), [area]), from, to).all(at => area.reach(at) > 0.95)
}

test "a worn path draws a route to it, until the grass has grown back" {
  var lawn = Lawn()
  for x in 40..130 {
    for y in 41..44 { lawn.tread(vec2(F32(x), F32(y)), 10) }
  }

  (from, to, on_path) = (Place.west_gate.at, Place.east_gate, vec2(100, 42))
  expect walk(Routes(lawn, []), from, to).any(at => distance(at, on_path) < 1.5)
  lawn.regrow(600)
  expect walk(Routes(lawn, []), from, to).all(at => distance(at, on_path) > 2.5)
}
