// What each visitor does in one tick.
import shading { Vec2, saturate }
import ./market
import ./terrace { Place, distance }
import ./ticker { tick }
import ./visitor { Errand }
import ./world { World }

// How much fruit a stroller picks up in passing.
const pocketful = 2

const elbow_room: F32 = 3.8

// Within this distance of a place, a visitor makes straight for their own spot there.
const last_stretch: F32 = 12

pub fn step(edit world: World, id: Size) {
  world.visitors[id].wait -= tick
  match world.visitors[id].errand {
    :at_home => stay_home(edit world, id)
    :strolling => stroll(edit world, id)
    :admiring => admire(edit world, id)
  }

  edit visitor = world.visitors[id]
  is_here = visitor.errand != :at_home
  visitor.presence = saturate(visitor.presence + tick * (if is_here { 3 } else { -3 }))
  if is_here {
    world.lawn.tread(visitor.body.at, visitor.body.speed() * tick)
  }
}

fn stay_home(edit world: World, id: Size) {
  edit visitor = world.visitors[id]
  if visitor.wait <= 0 { visitor.arrive(edit world.rng) }
}

fn stroll(edit world: World, id: Size) {
  (goal, spot, pace) = (world.visitors[id].goal, world.visitors[id].spot, world.visitors[id].pace)
  if not travel(edit world, id, goal, spot, pace) { return }

  if goal.role == :stall { buy(edit world, id, goal, pocketful) }
  errand = if goal.role == :gate { Errand.at_home } else { :admiring }
  world.visitors[id].begin(errand, 4 + F32(world.rng.float()) * 7)
}

// Tops up a visitor's pocket to `wanted`, as far as the stall's stock allows.
fn buy(edit world: World, id: Size, stall: Place, wanted: Size) {
  missing = max(wanted - world.ledger.fruit_in(:visitor(id)), 0)
  _ = world.ledger.carry(market.purse_of(stall), :visitor(id), missing)
}

fn admire(edit world: World, id: Size) {
  push = jostling(world, id)
  edit visitor = world.visitors[id]
  visitor.body.steer(push)
  if visitor.wait <= 0 { visitor.choose_next_stop(edit world.rng) }
}

// Takes a step along the crowd's route to a place, and returns true on reaching `spot` there.
fn travel(edit world: World, id: Size, place: Place, spot: Vec2, speed: F32) -> Bool {
  push = jostling(world, id)
  edit body = world.visitors[id].body
  heading = if distance(body.at, place.at) > last_stretch {
    world.routes.heading(body.at, place)
  } else {
    terrace.way_round(body.at, spot)
  }

  // A push from ahead also turns them aside, so that two who meet head on can pass.
  sidestep = heading.perpendicular() * max(-push.dot(heading), 0) * 0.6
  body.steer(heading * speed + push * 0.6 + sidestep)
  distance(body.at, spot) < 2.5
}

// How hard the neighbors push a visitor away.
fn jostling(world: World, id: Size) -> Vec2 {
  at = world.visitors[id].body.at
  var push = Vec2.zero()
  for other in world.visitors {
    away = at - other.body.at
    if away.length_squared() >= elbow_room * elbow_room or other.errand == :at_home { continue }
    push += away.normalize_or_zero() * (elbow_room - away.length()) * 2
  }

  push
}
