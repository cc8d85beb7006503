import test_tabs { css, open_tab, wait }
import ../helpers { open_paused, opening_world, tap_at, use_at }
import ./report

with test_tabs

test "the board shows each gang's rates, and a question mark for what nobody has traded" {
  set_time_limit(3m)
  tab = open_tab("/")
  wait(20ms)
  rows = report.rates(opening_world()).map(rate => {
    figures = [rate.flame, rate.jacaranda, rate.cassia].map(
      figure => figure.map(price => "{price}") else "?"
    )
    "{rate.kind.label} {figures.join(" ")} {rate.held}"
  })

  expect tab.texts(css("tbody tr")) == rows
  expect rows[5] == "Crown ? ? ? 0 of 0"
}

test "the news goes on coming, unless the world is paused" {
  set_time_limit(2m)
  tab = open_tab("/")
  tab.click("Pause")
  wait(20ms)
  opening_news = tab.texts(css(".news li"))
  expect opening_news.size == 4
  wait(15s)
  expect tab.texts(css(".news li")) == opening_news

  tab.click("Pause")
  tab.click("Faster")
  wait(10s)
  expect tab.texts(css(".news li")).all(headline => not opening_news.has(headline))
}

test "a thief who's clapped at makes the news" {
  set_time_limit(3m)
  (tab, world) = (open_tab("/"), opening_world())
  tab.resize(1120, 700)
  thief =
    world.monkeys.find_where(monkey => monkey.task is :waiting(_)) else panic("one is waiting")
  loot =
    report.describe(world, world.monkeys[thief].loot() else panic("it's waiting with something"))
  tap_at(tab, world.monkeys[thief].body.at)
  wait(50ms)
  expect tab.texts(css(".news li"))
    .has("{report.name_of(world, thief)} took fright and dropped {loot}.")
}

test "the town's first craze makes the news at six minutes, and its clock follows Faster" {
  set_time_limit(5m)
  tab = open_tab("/")
  tab.set_frame_rate(12)
  tab.click("Faster")
  wait(71s)
  expect tab.count(css(".craze")) == 0
  wait(400ms)
  expect tab.texts(css(".news li")).has("A craze for hats has begun!")
  expect tab.texts(css(".craze")) == ["A craze for hats: 5:00 left"]
  wait(5s)
  expect tab.texts(css(".craze")) == ["A craze for hats: 4:40 left"]
}

test "a clap during a pause makes the news at once, and only once" {
  set_time_limit(3m)
  tab = open_paused(1280, 800)
  use_at(tab, "Clap", 470.0, 565.0)
  for _ in 0..2 {
    for story in [
      "Clove took fright and dropped Una's camera.",
      "Pip took fright and dropped Theo's balloon.",
    ] {
      expect tab.texts(css(".news li")).count(headline => headline == story) == 1
    }

    tab.press("p")
    wait(100ms)
    tab.press("p")
  }
}
