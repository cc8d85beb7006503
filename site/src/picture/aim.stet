// Who a tap on the picture means. Look and the gifts both ask here, so that they agree.
import shading { Vec2, vec2 }
import ../life/terrace { distance }
import ../life/world { World }
import ../rules/kinds { Kind }
import ./daylight { Daylight }
import ./figures
import ./subject as subjects { Subject }

const looking_reach: F32 = 8
const giving_reach: F32 = 24

// The visitor that a gift is meant for, whatever monkeys are in the way.
pub fn visitor_at(world: World, at: Vec2) -> Size? {
  for subject in figures_at(world, at) {
    if subject is :visitor(id) { return id }
  }

  nearest_visitor(world, at)
}

// Whoever Look picks. If that's a visitor, it's the one that a gift would be meant for.
pub fn subject_at(world: World, at: Vec2) -> Subject? {
  if figures_at(world, at).first() is some(subject) { return subject }

  // Only the visitor whom a gift would reach is compared with the monkeys.
  var rivals = world.monkeys.map(monkey => Subject.monkey(monkey.number))
  if visitor_at(world, at) is some(id) { rivals.push(:visitor(id)) }
  gaps =
    rivals.filter_map(subject => (subject, distance((try subject.feet(world)) - vec2(0, 2.5), at)))
  (nearest, gap) = try gaps.min_by(((_, gap)) => gap)
  if gap < looking_reach { nearest } else { none }
}

// The nearest within a gift's reach, leaving out any who own the kind of thing that's named.
pub fn nearest_visitor(world: World, at: Vec2, without: Kind? = none) -> Size? {
  claim if result is some(id) and without is some(kind) { not world.ledger.owns(id, kind) }

  var nearest: Size? = none, least_gap = giving_reach
  for id, visitor in world.visitors {
    if without is some(kind) and world.ledger.owns(id, kind) { continue }
    gap = distance(visitor.middle(), at)
    if gap < least_gap and visitor.errand != :at_home { (nearest, least_gap) = (id, gap) }
  }

  nearest
}

// All who are drawn at a point, starting with the one in front.
fn figures_at(world: World, at: Vec2) -> List<Subject> {
  figures.everyone(world, Daylight(world.ticker.seconds()).time, as_outlines: true)
    .filter(figure => figure.sketch.shapes.any(shape => shape.covers(at)))
    .sorted_by(figure => figure.sketch.at.y)
    .map(figure => figure.subject)
    .reversed()
}
