// The plan of the terrace. x runs east from the west gate, and y runs toward the viewer from the
// balustrade above the sea. A visitor is about seven units tall.
import shading { Vec2, clamp, vec2 }

pub const width = 176
pub const depth = 68

// The paved strip along the balustrade.
pub const promenade_depth: F32 = 8

pub table Gang | label: Str  | tree: Vec2 {
  flame        | "Flame"     | vec2(37, 35)
  jacaranda    | "Jacaranda" | vec2(79, 47)
  cassia       | "Cassia"    | vec2(139, 35)
}

pub type Role = gate | sight | stall

// Where visitors go. Each stands for a spot on the ground in front of the thing itself.
pub table Place | role: Role | at: Vec2 {
  west_gate     | :gate      | vec2(1, 36)
  east_gate     | :gate      | vec2(175, 38)
  west_lookout  | :sight     | vec2(22, 5)
  east_lookout  | :sight     | vec2(156, 5)
  shrine        | :sight     | vec2(82, 9)
  pond          | :sight     | vec2(104, 32)
  roses         | :sight     | vec2(48, 63)
  lilies        | :sight     | vec2(160, 62)
  west_stall    | :stall     | vec2(20, 60)
  north_stall   | :stall     | vec2(60, 15)
  east_stall    | :stall     | vec2(124, 61)
}

pub const gates = Place.all.filter(place => place.role == :gate)
pub const sights = Place.all.filter(place => place.role == :sight)
pub const stalls = Place.all.filter(place => place.role == :stall)

pub fn Place.counter(self) -> Vec2 { @at - vec2(0, 5) }

// Something to walk around.
pub data Obstacle { center: Vec2, radii: Vec2 }

pub const pond = Obstacle { center: vec2(104, 21), radii: vec2(13, 6.5) }
pub const shrine = Obstacle { center: vec2(82, 2), radii: vec2(6, 3) }

const obstacles: List<Obstacle> = [pond, shrine]
  + Gang.all.map(gang => Obstacle { center: gang.tree, radii: vec2(4, 2.5) })
  + stalls.map(stall => Obstacle { center: stall.counter() - vec2(0, 1), radii: vec2(6.5, 3) })

// This is less than 1 inside the obstacle, and 1 at its edge.
pub fn Obstacle.reach(self, at: Vec2) -> F32 { ((at - @center) / @radii).length() }

pub fn is_blocked(at: Vec2) -> Bool { obstacles.any(obstacle => obstacle.reach(at) < 0.999) }

// A spot close to `at` that's on the terrace and outside every obstacle.
pub fn open_ground(at: Vec2) -> Vec2 {
  var spot = vec2(clamp(at.x, 0, F32(width)), clamp(at.y, 2, F32(depth) - 1))
  for obstacle in obstacles {
    if obstacle.reach(spot) >= 1 { continue }
    outward = ((spot - obstacle.center) / obstacle.radii).normalize() else vec2(0, 1)
    spot = obstacle.center + outward * obstacle.radii
  }

  spot
}

// The direction from one spot to another, turned along the edge of any obstacle that's just ahead.
pub fn way_round(from: Vec2, to: Vec2) -> Vec2 {
  ahead = (to - from).normalize_or_zero()
  probe = from + ahead * min(distance(from, to) * 0.9, 1)
  obstacle = obstacles.first_where(obstacle => obstacle.reach(probe) < 1) else return ahead
  (here, there) =
    ((from - obstacle.center) / obstacle.radii, (to - obstacle.center) / obstacle.radii)
  along_edge = (here.perpendicular() * obstacle.radii).normalize_or_zero()

  // When both ways are as short, it takes the viewer's side, since there's none behind the shrine.
  turn = here.cross(there)
  if turn < 0 or (turn == 0 and along_edge.y < 0) { along_edge * -1 } else { along_edge }
}

pub fn distance(a: Vec2, b: Vec2) -> F32 { (a - b).length() }
