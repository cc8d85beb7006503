// The fruit stalls. A small delivery comes to each now and then, and the viewer can bring more.
import ../rules/ledger { Ledger, Purse }
import ./terrace { Place }
import ./ticker { Ticker, ticks_per_second }

pub const stall_capacity = 36
pub const opening_stock = 36
const delivery = 10
const delivery_ticks = 24 * ticks_per_second

pub fn purse_of(stall: Place) -> Purse { :stall(Int(stall)) }

// Returns how many of the fruits there was room for.
pub fn stock(edit books: Ledger, stall: Place, count: Size) -> ignorable Size {
  fitted = min(count, max(stall_capacity - books.fruit_in(purse_of(stall)), 0))
  books.deliver(Int(stall), fitted)
  fitted
}

pub fn step(edit books: Ledger, ticker: Ticker) {
  for turn, stall in terrace.stalls {
    offset = turn * delivery_ticks / terrace.stalls.size
    if ticker.is_due(delivery_ticks, offset: offset) { stock(edit books, stall, delivery) }
  }
}
