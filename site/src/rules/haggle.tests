fn outcome(asking: Price, refusals: Size, limit: Price, patience: Patience) -> (List<Price>, Bool) {
  haggle = Haggle(Demand { asking, refusals }, Budget { limit, patience })
  (haggle.offers, haggle.is_deal)
}

test "the offers climb until they meet the price" {
  expect outcome(5, 9, 6, 0) == ([3, 4, 5], true)
}

test "a monkey that asks too little gets the opening offer" {
  expect outcome(1, 9, 11, 0) == ([6], true)
}

test "a monkey gives in once it has refused as many offers as it meant to" {
  expect outcome(9, 3, 3, 2) == ([2, 3, 3, 3], true)
}

test "a visitor whose patience runs out first walks away" {
  expect outcome(9, 3, 3, 1) == ([2, 3, 3], false)
}

test "every haggle ends within eleven offers" (demand: Demand, budget: Budget) {
  expect Haggle(demand, budget).offers.size <= 11
}
