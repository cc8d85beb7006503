// How a haggle goes. The visitor opens at half of their limit, and goes up by one fruit at a time.
// At the limit they repeat themselves until their patience is gone, and then they walk away.
import ./kinds { Price }

// The monkey settles `asking` and `refusals` before it hears any offer.
pub data Demand { asking: Price, refusals: Size }

// The most offers that it will still refuse, counting the one that it hears at this turn.
pub fn Demand.refusals_left(self, turn: Size, offer: Price) -> Int {
  if offer >= @asking { 0 } else { @refusals - turn }
}

pub type Patience = Int where 0 <= it <= 4
pub data Budget { limit: Price, patience: Patience }

// If it's a deal, the last offer was taken. All the others were refused.
pub type Haggle { pub readonly offers: List<Price>, pub readonly is_deal: Bool }
  where offers.size > 0

pub fn Haggle.new(demand: Demand, budget: Budget) -> Haggle {
  spec offers = result.offers
  spec refused = if result.is_deal { offers.size - 1 } else { offers.size }

  // The monkey refuses only what's below its price, and no more often than it had decided to.
  claim refused <= demand.refusals
  claim every turn in 0..refused { offers[turn] < demand.asking }

  // It takes less than its price only when those refusals are used up.
  claim if result.is_deal {
    offers[refused] >= demand.asking or refused == demand.refusals
  }

  // The count that's shown to the viewer is 0 just for the offer that's taken.
  claim every turn in 0..refused { demand.refusals_left(turn, offers[turn]) > 0 }
  claim if result.is_deal { demand.refusals_left(refused, offers[refused]) == 0 }

  // Nobody offers more than they can spare, or walks away from a price that they can meet.
  claim every offer in offers { offer <= budget.limit }
  claim if demand.asking <= budget.limit { result.is_deal }

  // The offers climb from half of the limit, and the visitor only leaves when out of patience.
  claim every turn in 0..offers.size {
    offers[turn] == min((budget.limit + 1) / 2 + turn, budget.limit)
  }

  spec most_offers = budget.limit / 2 + 1 + budget.patience
  claim offers.size <= most_offers and (result.is_deal or offers.size == most_offers)

  var offers_made = List<Price>(), offer: Price = budget.limit.ceil_div(2)
  var patience = budget.patience
  loop {
    invariant patience == budget.patience - max(offers_made.size - budget.limit / 2, 0)

    offers_made.push(offer)
    if offer >= demand.asking or offers_made.size > demand.refusals {
      return Haggle { offers: offers_made, is_deal: true }
    }

    if offer < budget.limit {
      offer += 1
    } else if patience > 0 {
      patience -= 1
    } else {
      return Haggle { offers: offers_made, is_deal: false }
    }
  }
}
