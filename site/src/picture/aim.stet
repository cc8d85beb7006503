// Who a tap on the picture means: the figure that's drawn there, or else the nearest. Look and the
// gifts both ask here, so that they agree.
import shading { Vec2, vec2 }
import ../life/terrace { distance }
import ../life/world { World }
import ../rules/kinds { Kind }
import ./belongings { Load, Thing }
import ./daylight { Daylight }
import ./figures { Figure }
import ./sketch { Sketch, drawing_order }
import ./subject as subjects { Subject }

const looking_reach: F32 = 8
const giving_reach: F32 = 24

// Look has to weigh a visitor against the monkeys, so it measures to the same height above
// everyone's feet. That's the middle of a sitting monkey, and a little below a visitor's chest.
const looking_height: F32 = 2.5

// Whoever Look picks. If that's a visitor, it's the one that a gift would be meant for.
pub fn subject_at(world: World, at: Vec2) -> Subject? {
  figures_at(world, at).first() else nearest_subject(world, at)
}

// The visitor that a gift is meant for, whatever monkeys are in the way.
pub fn visitor_at(world: World, at: Vec2) -> Size? {
  for subject in figures_at(world, at) {
    if subject is :visitor(id) { return id }
  }

  nearest_visitor(world, at)
}

// ## On a figure

// All who are drawn at a point, starting with the one in front.
fn figures_at(world: World, at: Vec2) -> List<Subject> {
  (everyone, time) = (figures.everyone(world), Daylight(world.ticker.seconds()).time)
  outlines = everyone.map(figure => outline_of(figure, world, time))
  drawing_order(outlines)
    .filter(index => outlines[index].shapes.any(shape => shape.covers(at)))
    .map(index => everyone[index].subject)
    .reversed()
}

// What can be tapped of a figure is its sketch, in the same pose, with no parasol, balloon or
// sparkle.
fn outline_of(figure: Figure, world: World, time: F32) -> Sketch {
  things = figure.load.things
    .filter(thing => thing.kind is not :parasol | :balloon)
    .map(thing => Thing { ..thing, is_prized: false })
  Figure { ..figure, load: Load { ..figure.load, things } }.sketch(world, time)
}

// ## Off every figure

// The nearest within Look's reach. Of the visitors, only the one whom a gift would reach counts.
fn nearest_subject(world: World, at: Vec2) -> Subject? {
  var rivals = world.monkeys.map(monkey => Subject.monkey(monkey.number))
  if nearest_visitor(world, at) is some(id) { rivals.push(:visitor(id)) }
  gaps = rivals.filter_map(
    subject => (subject, distance((try subject.feet(world)) - vec2(0, looking_height), at))
  )
  (nearest, gap) = try gaps.min_by(((_, gap)) => gap)
  if gap < looking_reach { nearest } else { none }
}

// The one whose chest is nearest, within a gift's reach, leaving out any who own the kind of thing
// that's named.
pub fn nearest_visitor(world: World, at: Vec2, without: Kind? = none) -> Size? {
  claim if result is some(id) and without is some(kind) { not world.ledger.owns(id, kind) }

  var nearest: Size? = none, least_gap = giving_reach
  for id, visitor in world.visitors {
    if without is some(kind) and world.ledger.owns(id, kind) { continue }
    gap = distance(visitor.middle(), at)
    if gap < least_gap and visitor.errand != :at_home { (nearest, least_gap) = (id, gap) }
  }

  nearest
}
