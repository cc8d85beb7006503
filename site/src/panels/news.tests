import random
import test_tabs { BrowserTab, css, wait }
import ../controls { Tool }
import ../helpers {
  Pixel, click_at, click_with, laptop, open_page, opening_world, pixel_of, run_for, start_a_craze,
}
import ../life/crazes
import ../life/world { World }
import ../rules/kinds { Kind }
import ../session
import ../touches
import ./report { Headline }

with test_tabs

test "the news goes on coming, unless the world is paused" {
  set_time_limit(2m)
  tab = open_page()
  tab.click("Pause")
  wait(20ms)
  opening_news = tab.texts(css(".news li"))
  expect opening_news.size == 4
  wait(15s)
  expect tab.texts(css(".news li")) == opening_news

  tab.click("Pause")
  tab.click("Faster")
  wait(10s)
  expect tab.texts(css(".news li")).all(headline => not opening_news.has(headline))
}

test "a thief who's clapped at makes the news" {
  set_time_limit(3m)
  (tab, world) = (open_page(laptop), opening_world())
  thief =
    world.monkeys.find_where(monkey => monkey.task is :waiting(_)) else panic("one is waiting")
  loot =
    report.describe(world, world.monkeys[thief].loot() else panic("it's waiting with something"))
  click_at(tab, pixel_of(tab, world.monkeys[thief].body.at))
  wait(50ms)
  expect tab.texts(css(".news li"))
    .has("{report.name_of(world, thief)} took fright and dropped {loot}.")
}

test "the town's first craze makes the news at six minutes, and its clock follows Faster" {
  set_time_limit(5m)
  tab = open_page()
  tab.set_frame_rate(12)
  tab.click("Faster")
  wait(71s)
  expect tab.count(css(".craze")) == 0
  wait(400ms)
  expect tab.texts(css(".news li")).has("A craze for hats has begun!")
  expect tab.texts(css(".craze")) == ["A craze for hats: 5:00 left"]
  wait(5s)
  expect tab.texts(css(".craze")) == ["A craze for hats: 4:40 left"]
}

test "a clap during a pause makes the news at once, and only once" {
  set_time_limit(3m)
  tab = open_page(is_paused: true)
  click_with(tab, "Clap", Pixel(470, 565))
  for _ in 0..2 {
    for story in [
      "Clove took fright and dropped Una's camera.",
      "Pip took fright and dropped Theo's balloon.",
    ] {
      expect tab.texts(css(".news li")).count(headline => headline == story) == 1
    }

    tab.press("p")
    wait(100ms)
    tab.press("p")
  }
}

test "three crowns are stolen within ten seconds, and each theft makes the news" {
  set_time_limit(3m)
  tab = open_page(is_paused: true)
  for face in [Pixel(766, 420), Pixel(169, 247), Pixel(224, 300)] { click_with(tab, "Crown", face) }

  var thefts = List<Text>()
  for _ in 0..10 {
    run_for(tab, 1s)
    for headline in tab.texts(css(".news li")).reversed() {
      if headline.ends_with("!") and not thefts.has(headline) { thefts.push(headline) }
    }
  }

  expect thefts
    == ["Biscuit has Otto's crown!", "Tamarind has Quinn's crown!", "Fig has Emeka's crown!"]
}

// Adds what has happened in a copy of the page's world, newest first, unless it's there already.
fn note_news(edit told: List<Headline>, world: World) {
  for headline in report.headlines(world, 0) {
    if not told.has(headline) { told.insert(0, headline) }
  }
}

fn run_and_note(edit told: List<Headline>, edit world: World, ticks: Int) {
  for _ in 0..ticks {
    world.step()
    note_news(edit told, world)
  }
}

// Uses a tool on a monkey, a thief if there is one, both on the page and in the copy.
fn use_on_both(tab: BrowserTab, edit world: World, tool: Tool) {
  target = world.monkeys.first_where(monkey => monkey.loot() is not none) else world.monkeys[0]
  at = target.body.at
  tab.click(tool.label())
  click_at(tab, pixel_of(tab, at))
  match tool {
    :look => {
      wait(35ms)
      tab.click("Close")  // The card hides the news.
    }
    :clap => touches.clap(edit world, at)
    :stock => _ = touches.stock(edit world, at)
    :give(kind) => _ = touches.give(edit world, at, kind)
  }
}

test "whatever is done during a pause, the news is always the last four things that happened" {
  set_time_limit(5m)
  tab = open_page(laptop, is_paused: true)
  var world = World(session.seed), told = List<Headline>(), rng = random.new(3)
  run_and_note(edit told, edit world, session.warm_up_seconds * 60)
  for _ in 0..3 {
    var deeds = controls.tools.map(tool => some(tool)) + [none]
    rng.shuffle(edit deeds)
    for deed in deeds {
      if deed is some(tool) {
        use_on_both(tab, edit world, tool)
      } else {
        kind = Kind.all.first_where(kind => not world.fashion.favors(kind))
          else panic("there's one craze")
        start_a_craze(tab, kind)
        tab.press("escape")
        crazes.start(edit world, kind)
      }

      wait(35ms)
      note_news(edit told, world)
      expect (deed, tab.texts(css(".news li"))) == (deed, told[..4].map(headline => headline.text))
    }

    tab.press("p")
    wait(3s)
    tab.press("p")
    run_and_note(edit told, edit world, 180)
  }

  expect told.count(headline => headline.text.contains("took fright")) >= 3
}
