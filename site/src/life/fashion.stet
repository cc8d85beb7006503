// Which kind of thing is in a craze, and when that changes. Every time here is in ticks.
import ../rules/kinds { Kind, Price, max_price }
import ../rules/ledger { Belonging }
import ./ticker { ticks_per_second }

// The claims below spell out their numbers, so that a slip here can't pass.
const craze_ticks = 300 * ticks_per_second
const calm_ticks = 360 * ticks_per_second
const premium = 6
const towns_order = [Kind.hat, :spectacles, :parasol]

pub data Craze { kind: Kind, from: Int, until: Int }

// `snatched_in_a_craze` has each belonging that was in one the last time that it was stolen.
pub type Fashion {
  pub readonly craze: Craze? = none,
  calm_since: Int = 0,
  towns_crazes: Size = 0,
  snatched_in_a_craze: Set<Size> = Set(),
}

pub fn Fashion.new() -> Fashion { Fashion {} }

pub fn raised(worth: Price) -> Price {
  claim result == min(worth + 6, 12)

  min(worth + premium, max_price)
}

pub fn Fashion.favors(self, kind: Kind) -> Bool { @craze?.kind == kind }

// Whether a craze counts toward what a belonging is worth. `item` is its number in the ledger.
pub fn Fashion.counts_for(self, item: Size, thing: Belonging) -> Bool {
  if thing.holder is :visitor(_) { @favors(thing.kind) } else { @snatched_in_a_craze.has(item) }
}

pub fn Fashion.note_theft(edit self, item: Size, kind: Kind) {
  if @favors(kind) {
    _ = @snatched_in_a_craze.add(item)
  } else {
    _ = @snatched_in_a_craze.swap_remove(item)
  }
}

pub fn Fashion.start(edit self, kind: Kind, now: Int) {
  claim @craze is some(craze)
    and (craze.kind, craze.from, craze.until) == (kind, now, now + 300 * 60)

  @craze = Craze { kind, from: now, until: now + craze_ticks }
}

// Returns the craze that it ended, if there was one.
pub fn Fashion.end(edit self, now: Int) -> Craze? {
  ended = try @craze.take()
  @calm_since = now
  Craze { ..ended, until: now }
}

// If it's time for a craze of the town's own, returns its kind and moves the order on.
pub fn Fashion.take_towns_turn(edit self, now: Int) -> Kind? {
  claim (result is not none) == (old @craze is none and now >= old @calm_since + 360 * 60)

  if @craze is not none or now - @calm_since < calm_ticks { return none }
  @towns_crazes += 1
  towns_order[(@towns_crazes - 1) % towns_order.size]
}
