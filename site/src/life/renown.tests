import ./staging { after_theft_of, empty_terrace, lull_monkeys, run_until_held_by, stand, steal }
import ./world { World }

test "a ransom widens the territory of the gang that won it, until it's forgotten" {
  var world = after_theft_of(:crown)
  world.ledger.deliver(Int(terrace.Place.north_stall), 12)
  run_until_held_by(edit world, 60, :visitor(0))
  world.run(5)
  radii = world.territories().map(area => area.radii.x)
  expect radii[0] > 6.5 and radii[1] == 5 and radii[2] == 5

  world.renown[0].pass_time(900, 0)
  expect world.territories()[0].radii.x < 5.1
}

test "the credit for a ransom goes to the seller's gang, and to no other" {
  var world = empty_terrace()
  seller = each(0, 5, 10)
  gang = world.monkeys[seller].gang
  steal(edit world, seller, stand(edit world, 0, gang.tree + vec2(19, 5), :hat))
  world.ledger.deliver(Int(terrace.Place.east_stall), 12)
  run_until_held_by(edit world, 60, :visitor(0))
  won = F32(world.ledger.fruit_in(:monkey(seller)))
  expect world.renown.map(renown => renown.takings)
    == Gang.all.map(other => if other == gang { won } else { 0 })
}

// How many points of the grass are worn bare near the trees, while the gangs' takings are
// held at one level. The monkeys doze, so that nothing else differs.
fn wear_near_trees(takings: F32) -> Int {
  var world = World(3)
  lull_monkeys(edit world)
  for _ in 0..200 {
    for edit gang in world.renown { gang.takings = takings }
    world.run(1)
  }

  near = Gang.all.map(gang => Renown { radius: 17 }.territory(gang))
  wear = world.lawn.wear
  List
    .filled_by(wear.values.size, index => wear.point(index))
    .count(at => near.any(area => area.reach(at) < 1) and wear.sample(at) > 0.5)
}

test "the worn paths run past an unknown gang's tree, and keep away from a successful one's" {
  expect wear_near_trees(0) > 50
  expect wear_near_trees(47) == 0
}
