// What a monkey knows about prices, and what it asks. A Memory starts empty and takes in nothing
// but Trades, so a price can't depend on who the visitor is or on what the thing is really worth.
import ./kinds { Kind, Price, max_price }
import ./ledger { Trade }

// The claims below spell out their numbers, so that a slip here or in the table can't pass.
const trades_remembered = 3

// A full monkey can afford to try its luck, and a starving one sells cheap and soon. `markup` is
// added to its price, and `stubbornness` to the number of offers that it will refuse.
pub table Hunger | markup: Int | stubbornness: Int {
  full           | 2           | 1
  peckish        | 1           | 1
  hungry         | 0           | 0
  starving       | -1          | -1
}

pub type Memory { ransoms: Map<Kind, List<Price>> = Map() }
  claim every _, prices in @ransoms { prices.size <= 3 }

pub fn Memory.new() -> Memory {
  claim every kind: Kind { result.recall(kind).is_empty() }

  Memory {}
}

// The latest ransoms for this kind of thing, oldest first.
pub fn Memory.recall(self, kind: Kind) -> List<Price> { @ransoms.get(kind) else [] }

pub fn Memory.remember(edit self, trade: Trade) {
  spec before = (old self).recall(trade.kind)
  spec kept = if before.size == 3 { before[1..] } else { before[..] }

  claim @recall(trade.kind) == kept + [trade.price]
  claim every kind: Kind {
    kind == trade.kind or @recall(kind) == (old self).recall(kind)
  }

  var prices = @recall(trade.kind)
  if prices.size == trades_remembered { _ = prices.remove(0) }
  prices.push(trade.price)
  @ransoms[trade.kind] = prices
}

// The mean of the ransoms that it remembers, rounded up.
pub fn Memory.going_rate(self, kind: Kind) -> Price? {
  spec seen = @recall(kind)

  claim (result is none) == seen.is_empty()
  claim if result is some(rate) { (rate - 1) * seen.size < seen.sum() <= rate * seen.size }

  prices = @recall(kind)
  if prices.is_empty() { return none }
  prices.sum().ceil_div(prices.size)
}

// A monkey that has never seen such a thing traded guesses that it's worth one fruit.
pub fn Memory.asking_price(self, kind: Kind, hunger: Hunger) -> Price {
  spec markup = match hunger {
    :full => 2
    :peckish => 1
    :hungry => 0
    :starving => -1
  }

  claim result == min(max((@going_rate(kind) else 1) + markup, 1), 12)

  ((@going_rate(kind) else 1) + hunger.markup).clamp(1, max_price)
}

// How many offers below its price a monkey turns down before it takes what it can get.
pub fn offers_to_refuse(asking: Price, hunger: Hunger) -> Size {
  claim result == match hunger {
    :full | :peckish => asking / 2 + 1
    :hungry => asking / 2
    :starving => max(asking / 2 - 1, 0)
  }

  max(asking / 2 + hunger.stubbornness, 0)
}

pub proof fn same_trades_give_the_same_price(a: Memory, b: Memory, kind: Kind, hunger: Hunger) {
  claim if a.recall(kind) == b.recall(kind) {
    a.asking_price(kind, hunger) == b.asking_price(kind, hunger)
  }
}

pub proof fn hunger_never_drives_a_harder_bargain(
  memory: Memory,
  kind: Kind,
  fed: Hunger,
  hungrier: Hunger,
) {
  spec (high, low) = (memory.asking_price(kind, fed), memory.asking_price(kind, hungrier))

  claim if Int(fed) <= Int(hungrier) {
    low <= high and offers_to_refuse(low, hungrier) <= offers_to_refuse(high, fed)
  }
}
