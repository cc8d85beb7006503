// What the charts show: how each haggle of the last twenty minutes ended, and the crazes that have
// ended in that time. Every time here is in ticks.
import ../rules/kinds { Kind, Price }
import ../rules/ledger { Trade }
import ./fashion { Craze }
import ./terrace { Gang }
import ./ticker { ticks_per_second }

pub const seconds_kept = 20 * 60

pub type Outcome = ransom(Gang) | failure

// `price` is what was paid for a ransom, and what was asked in a haggle that failed.
pub data Mark { at: Int, kind: Kind, price: Price, outcome: Outcome }

pub type History { pub readonly marks: List<Mark> = [], pub readonly crazes: List<Craze> = [] }

pub fn History.new() -> History { History {} }

pub fn History.add_ransom(edit self, now: Int, trade: Trade, seller: Gang) {
  @marks.push(Mark { at: now, kind: trade.kind, price: trade.price, outcome: :ransom(seller) })
}

pub fn History.add_failure(edit self, now: Int, kind: Kind, asking: Price) {
  @marks.push(Mark { at: now, kind, price: asking, outcome: :failure })
}

// One that was started and ended during a pause took no time, so there's nothing to show.
pub fn History.add_craze(edit self, craze: Craze) {
  if craze.from < craze.until { @crazes.push(craze) }
}

pub fn History.forget_the_old(edit self, now: Int) {
  earliest = now - seconds_kept * ticks_per_second
  @marks.retain(mark => mark.at >= earliest)
  @crazes.retain(craze => craze.until > earliest)
}
