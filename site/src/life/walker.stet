// How visitors and monkeys get about.
import shading { Vec2, sign }
import ./terrace { distance }
import ./ticker { tick }

// `facing` is 1 for east or -1 for west, and `walked` is the distance so far, which times the legs.
pub data Walker { at: Vec2, velocity: Vec2 = Vec2.zero(), facing: F32 = 1, walked: F32 = 0 }

const agility: F32 = 7

pub fn Walker.speed(self) -> F32 { @velocity.length() }

// Eases toward a velocity for one tick, and slides around whatever is in the way.
pub fn Walker.steer(edit self, wanted: Vec2) {
  @velocity += (wanted - @velocity) * (agility * tick)
  @at = terrace.open_ground(@at + @velocity * tick)
  @walked += @speed() * tick
  if @velocity.x.abs() > 1 { @facing = sign(@velocity.x) }
}

pub fn Walker.stand(edit self) { @steer(Vec2.zero()) }

pub fn Walker.face(edit self, spot: Vec2) {
  @facing = if spot.x < @at.x { -1 } else { 1 }
}

// Takes a step toward a spot, and returns true once it's there.
pub fn Walker.approach(edit self, spot: Vec2, speed: F32) -> ignorable Bool {
  goal = terrace.open_ground(spot)
  gap = distance(@at, goal)
  @steer(terrace.way_round(@at, goal) * min(speed, gap * 4))
  gap < 0.8
}
