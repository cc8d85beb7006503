// One of the townspeople. They all come back day after day, so what they learn is kept.
import random { Rng }
import shading { Vec2, direction, vec2 }
import ../rules/haggle { Patience }
import ../rules/kinds { Kind, Price, max_price }
import ../rules/wariness { Wariness }
import ./terrace { Place }
import ./walker { Walker }

// Each number is that of a belonging in the ledger.
pub type Errand =
  | at_home
  | strolling
  | admiring
  | startled(Size)
  | fetching_fruit(Size, Place)
  | pleading(Size)
  | relieved
  | retrieving(Size)

// `goal` is the next stop of their stroll, where they mean to stand at `spot`. `wait` counts down
// the seconds of any errand that takes time, and `presence` fades them in and out at the gates.
// For some seconds after a theft, they're too jumpy for any monkey to get near.
pub data Visitor {
  body: Walker,
  pace: F32,
  attachment: Int,
  patience: Patience,
  errand: Errand = :at_home,
  wait: F32 = 0,
  goal: Place = :west_gate,
  spot: Vec2 = Vec2.zero(),
  stops_left: Int = 0,
  presence: F32 = 0,
  jumpy_for: F32 = 0,
  wariness: Wariness = Wariness(),
  clutching: Kind? = none,
}

pub fn Visitor.new(edit rng: Rng) -> Visitor {
  Visitor {
    body: Walker { at: Place.west_gate.at },
    pace: 3.6 + F32(rng.float()) * 1.8,
    attachment: rng.between(-1, 1),
    patience: rng.between(2, 4),
    wait: F32(rng.float()) * 35,
  }
}

pub fn Visitor.begin(edit self, errand: Errand, seconds: F32 = 0) {
  (@errand, @wait) = (errand, seconds)
}

// Where their chest is in the picture.
pub fn Visitor.middle(self) -> Vec2 { @body.at - vec2(0, 3.5) }

pub fn Visitor.is_at_leisure(self) -> Bool { @errand is :strolling | :admiring }

pub fn Visitor.is_after(self, item: Size) -> Bool {
  @errand is :startled(lost) | :fetching_fruit(lost, _) | :pleading(lost) and lost == item
}

// The most that they'd pay, but for a craze. Some people are more attached to their things.
pub fn Visitor.usual_worth_of(self, kind: Kind) -> Price {
  (kind.worth + @attachment).clamp(1, max_price)
}

pub fn Visitor.arrive(edit self, edit rng: Rng) {
  @goal = any_of(terrace.gates, edit rng)
  @body = Walker { at: @goal.at + vec2(0, F32(rng.float()) * 6 - 3) }
  @stops_left = rng.between(2, 4)
  @choose_next_stop(edit rng)
}

pub fn Visitor.choose_next_stop(edit self, edit rng: Rng) {
  places = if @stops_left == 0 {
    terrace.gates
  } else if rng.chance(0.15) {
    terrace.stalls
  } else {
    terrace.sights
  }

  @goal = any_of(places.filter(place => place != @goal), edit rng)
  @stops_left = max(@stops_left - 1, 0)
  spread = if @goal.role == :sight { vec2(11, 3) } else { vec2(4, 1.5) }
  @spot = terrace.open_ground(
    @goal.at + direction(F32(rng.float()) * 6.3) * spread * F32(rng.float()).sqrt()
  )
  @begin(:strolling)
}

fn any_of(places: [Place], edit rng: Rng) -> Place { places[rng.below(places.size)] }

// What they own when the world begins. Everyone has something to lose, but only the viewer has
// crowns to give.
pub fn first_belongings(edit rng: Rng) -> List<Kind> {
  odds = [
    (Kind.hat, 0.5),
    (Kind.spectacles, 0.33),
    (Kind.camera, 0.3),
    (Kind.parasol, 0.14),
    (Kind.balloon, 0.18),
  ]
  var owned = List<Kind>()
  for (kind, chance) in odds {
    if rng.chance(chance) { owned.push(kind) }
  }

  if owned.is_empty() { [:hat] } else { owned }
}
