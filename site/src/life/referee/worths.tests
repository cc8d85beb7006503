// Keeps its own calendar of crazes, and its own record of what each thing is worth. The numbers are
// the README's, and not the world's constants.
import ../../rules/kinds { Kind, Price }
import ../world { World }

// `since` is the tick at which the craze, or the calm, began. `worths` goes by the ledger's
// numbers, and says too whether a craze is part of each.
pub data Worths {
  craze: Kind? = none,
  since: Int = 0,
  towns_next: Kind = :hat,
  worths: List<(Price, Bool)> = [],
}

// The viewer has started a craze, or ended any that was on.
pub fn Worths.note_order(edit self, craze: Kind?, now: Int) {
  if craze is not none or @craze is not none { (@craze, @since) = (craze, now) }
}

// This comes before the tick, since a theft in it keeps the worth that the tick begins with.
pub fn Worths.begin_tick(edit self, world: World) {
  now = world.ticker.ticks + 1
  if @craze is not none and now == @since + 300 * 60 {
    (@craze, @since) = (none, now)
  } else if @craze is none and now == @since + 360 * 60 {
    (@craze, @since) = (@towns_next, now)
    @towns_next = match @towns_next {
      :hat => :spectacles
      :spectacles => :parasol
      else => :hat
    }
  }

  @appraise(world)
}

// Only what's in its owner's hands is valued again.
fn Worths.appraise(edit self, world: World) {
  for item, thing in world.ledger.belongings {
    if thing.holder is not :visitor(_) { continue }
    is_prized = @craze == thing.kind
    usual = thing.kind.worth + world.visitors[thing.owner].attachment
    worth: Price = if is_prized { min(usual + 6, 12) } else { usual }
    if item == @worths.size { @worths.push((worth, is_prized)) }
    @worths[item] = (worth, is_prized)
  }
}

pub fn Worths.of(self, item: Size) -> Price { @worths[item].0 }

pub fn Worths.check(edit self, world: World) {
  @appraise(world)
  expect world.fashion.craze?.kind == @craze
  for item, worth in @worths {
    expect (world.worth_of(item), world.is_prized(item)) == worth
  }
}
