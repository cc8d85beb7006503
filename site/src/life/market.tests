test "a stall takes what it has room for" {
  var books = Ledger()
  expect stock(edit books, :west_stall, 30) == 30
  expect stock(edit books, :west_stall, 30) == 6
  expect terrace.stalls.map(stall => books.fruit_in(purse_of(stall))) == [36, 0, 0]
}

test "each stall gets ten fruits every 24 seconds" {
  var books = Ledger()
  for ticks in 1..=72 * ticks_per_second { step(edit books, Ticker { ticks }) }
  expect terrace.stalls.map(stall => books.fruit_in(purse_of(stall))) == [30, 30, 30]
}
