import shading { vec2 }
import ../life/crazes
import ../life/market
import ../life/staging { after_theft_of, empty_terrace, run_until_held_by, stand }
import ../rules/helpers { trade_of }

test "a gang's rate is the mean of those of its monkeys who know one" {
  var world = empty_terrace()
  for (monkey, price) in [(0, 2), (1, 5), (12, 9)] {
    world.monkeys[monkey].memory.remember(trade_of(:hat, price))
  }

  for id in 0..3 { stand(edit world, id, vec2(100, 50), :hat) }
  world.visitors[1].clutching = :hat
  expect rates(world)[1]
    == Rate { kind: :hat, flame: 4, jacaranda: none, cassia: 9, held: "1 of 3" }
}

test "a ransom makes the news, once" {
  var world = after_theft_of(:hat)
  market.stock(edit world.ledger, :north_stall, 1)
  run_until_held_by(edit world, 40, :visitor(0))
  news = headlines(world, 0)
  expect news.map(headline => headline.text) == ["Pip got 1 banana for Ada's hat."]
  world.step()
  expect headlines(world, news[0].id) == []
}

test "a theft makes the news only if it's of a crown" {
  kind = each(Kind.all)
  news = headlines(after_theft_of(kind), 0).map(headline => headline.text)
  expect news.join("") == if kind == :crown { "Pip has Ada's crown!" } else { "" }
}

test "each start and end of a craze makes the news, even when one ends another" {
  var world = empty_terrace()
  crazes.start(edit world, :spectacles)
  crazes.start(edit world, :crown)
  for _ in 0..2 { crazes.end(edit world) }
  expect headlines(world, 0).map(headline => headline.text) == [
    "A craze for spectacles has begun!",
    "The craze for spectacles is over.",
    "A craze for crowns has begun!",
    "The craze for crowns is over.",
  ]
}

test "a craze's time counts down from 5:00 to 0:01" {
  var world = empty_terrace()
  expect craze_notice(world) is none
  crazes.start(edit world, :hat)
  for (ticks, left) in [
    (0, "5:00"),
    (59, "5:00"),
    (60, "4:59"),
    (235 * 60, "1:05"),
    (300 * 60 - 1, "0:01"),
  ] {
    world.ticker.ticks = ticks
    expect craze_notice(world) == "A craze for hats: {left} left"
  }

  world.step()
  expect craze_notice(world) is none
}
