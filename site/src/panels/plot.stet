// What one kind's chart shows, worked out from the world. Every time here is in ticks.
import ../life/fashion { raised }
import ../life/history { Mark, seconds_kept }
import ../life/ticker { ticks_per_second }
import ../life/world { World }
import ../rules/kinds { Kind, Price }

pub const span = seconds_kept * ticks_per_second

// The line is at `worth` until the next level begins.
pub data Level { from: Int, worth: Price }

// `until` is the right-hand edge. It moves a second at a time, so that the page isn't laid out on
// every frame.
pub data Plot { kind: Kind, until: Int, marks: List<Mark>, line: List<Level>, is_in_a_craze: Bool }

pub fn Plot.of(world: World, kind: Kind) -> Plot {
  claim result.kind == kind
  claim result.marks == world.history.marks.filter(mark => mark.kind == kind)

  until = world.ticker.ticks.ceil_div(ticks_per_second) * ticks_per_second
  Plot {
    kind,
    until,
    marks: world.history.marks.filter(mark => mark.kind == kind),
    line: line_of(world, kind, until - span),
    is_in_a_craze: world.fashion.favors(kind),
  }
}

fn line_of(world: World, kind: Kind, left_edge: Int) -> List<Level> {
  var line: List<Level> = [Level { from: left_edge, worth: kind.worth }]
  for craze in world.history.crazes {
    if craze.kind != kind { continue }
    step_to(edit line, craze.from, raised(kind.worth))
    step_to(edit line, craze.until, kind.worth)
  }

  if world.fashion.craze is some(craze) and craze.kind == kind {
    step_to(edit line, craze.from, raised(kind.worth))
  }

  line
}

// A level that would take no time is replaced, as at the left edge or between two crazes.
fn step_to(edit line: List<Level>, from: Int, worth: Price) {
  if from <= line[line.size - 1].from {
    line[line.size - 1].worth = worth
  } else {
    line.push(Level { from, worth })
  }
}

pub fn Plot.sentence(self) -> Text {
  ransoms = @marks.filter(mark => mark.outcome is :ransom(_))
  failures = (@marks.size - ransoms.size).with_noun("failed haggle", "failed haggles")
  latest = ransoms.last() else return "There have been no ransoms, and {failures}."
  price = Int(latest.price).with_noun("banana", "bananas")
  "{ransoms.size.with_noun("ransom", "ransoms")}, the latest for {price}, and {failures}."
}
