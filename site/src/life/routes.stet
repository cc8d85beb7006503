// The crowd's sense of the easiest way to each place. People like a worn path, and will go a long
// way round to keep out of ground that they fear.
import shading { Vec2, smoothstep }
import ./field { Field }
import ./lawn { Lawn }
import ./terrace { Obstacle, Place, distance }

const spacing = 2
const unreached: F32 = 1e6

// What a step costs, where one on fresh grass costs 1.
const blocked_cost: F32 = 12
const feared_cost: F32 = 7
const hedge_cost: F32 = 5
const worn_saving: F32 = 0.3

// For each Place, a field of how much it costs to walk there.
pub type Routes { costs_to: List<Field>, next: Int = 0 }

pub fn Routes.new(lawn: Lawn, feared: [Obstacle]) -> Routes {
  going = step_costs(lawn, feared)
  Routes { costs_to: Place.all.map(place => costs_to(place.at, going)) }
}

pub fn Routes.heading(self, from: Vec2, to: Place) -> Vec2 { @costs_to[Int(to)].downhill(from) }

// Works out one place's routes again. Taking the places in turn keeps every frame short.
pub fn Routes.reconsider(edit self, lawn: Lawn, feared: [Obstacle]) {
  @costs_to[@next] = costs_to(Place.all[@next].at, step_costs(lawn, feared))
  @next = (@next + 1) % Place.all.size
}

fn step_costs(lawn: Lawn, feared: [Obstacle]) -> Field {
  var costs = Field(spacing, 0)
  for index in 0..costs.values.size {
    at = costs.point(index)
    var cost = 1 - min(lawn.wear.sample(at), 1) * worn_saving
    cost += smoothstep(F32(terrace.depth) - 5, F32(terrace.depth), at.y) * hedge_cost
    for area in feared { cost += smoothstep(1.1, 0.7, area.reach(at)) * feared_cost }
    costs.values[index] = if terrace.is_blocked(at) { cost + blocked_cost } else { cost }
  }

  costs
}

// This is the fast sweeping method. Unlike a search from cell to cell, it has no favorite
// directions, so the paths come out as curves.
fn costs_to(goal: Vec2, going: Field) -> Field {
  var totals = Field(spacing, unreached)
  for index in 0..totals.values.size {
    gap = distance(totals.point(index), goal)
    if gap <= totals.spacing { totals.values[index] = gap }
  }

  for round in 0..8 {
    sweep(edit totals, going, round % 2 == 0, round / 2 % 2 == 0)
  }

  totals
}

fn sweep(edit totals: Field, going: Field, is_eastward: Bool, is_southward: Bool) {
  (columns, rows) = (totals.columns, totals.rows)
  for down in 0..rows {
    y = if is_southward { down } else { rows - 1 - down }
    for across in 0..columns {
      x = if is_eastward { across } else { columns - 1 - across }
      index = y * columns + x
      beside = min(total_at(totals, x - 1, y), total_at(totals, x + 1, y))
      in_line = min(total_at(totals, x, y - 1), total_at(totals, x, y + 1))
      through = arrival(beside, in_line, going.values[index] * totals.spacing)
      totals.values[index] = min(totals.values[index], through)
    }
  }
}

fn total_at(totals: Field, x: Int, y: Int) -> F32 {
  if 0 <= x < totals.columns and 0 <= y < totals.rows {
    totals.values[y * totals.columns + x]
  } else {
    unreached
  }
}

// The total at a point, from those of its best neighbors in each direction.
fn arrival(a: F32, b: F32, step: F32) -> F32 {
  if (a - b).abs() >= step { return min(a, b) + step }
  (a + b + (2 * step * step - (a - b) * (a - b)).sqrt()) / 2
}
