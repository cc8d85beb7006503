import ./helpers { trade_of }

test "a monkey that has seen no trades asks the same for a crown as for a balloon" {
  expect Hunger.all.map(hunger => Memory().asking_price(:crown, hunger)) == [3, 2, 1, 1]
  expect Hunger.all.map(hunger => Memory().asking_price(:balloon, hunger)) == [3, 2, 1, 1]
}

test "a price follows the last three ransoms for that kind of thing" {
  var memory = Memory()
  for price in [12, 4, 5, 7] { memory.remember(trade_of(:camera, price)) }
  memory.remember(trade_of(:hat, 2))

  expect memory.recall(:camera) == [4, 5, 7]
  expect Hunger.all.map(hunger => memory.asking_price(:camera, hunger)) == [8, 7, 6, 5]
  expect memory.going_rate(:hat) == 2
  expect memory.going_rate(:parasol) is none
}

expect Hunger.all.map(hunger => offers_to_refuse(6, hunger)) == [4, 4, 3, 2]
expect offers_to_refuse(1, :starving) == 0
