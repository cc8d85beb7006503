// What each tool does on the page.
import shading { Vec2, vec2, white }
import test_tabs { BrowserTab, css, wait }
import ./helpers {
  Pixel, click_at, click_with, count_in, is_in_plain_view, is_yellow, laptop, open_page,
  opening_world, pixel_of, run_for, shows, skip, skip_until, steer_sight,
}
import ./life/market
import ./life/names
import ./life/staging { run_half_a_second, run_until, worry_of }
import ./life/terrace { distance }
import ./life/world { World }
import ./picture/people { Looks }
import ./rules/kinds { Kind }
import ./session
import ./touches

with test_tabs

test "a clap sends out a ring from where the viewer taps" {
  set_time_limit(10m)
  (tab, at) = (open_page(laptop, has_gpu: true), vec2(110, 45))
  click_at(tab, pixel_of(tab, at))
  skip(tab, 300ms)
  ray = List.filled_by(24, step => at + vec2(0, 13 + F32(step) * 0.25))
  expect ray.any(point => shows(tab, point, white, slack: 3))
}

// Where the heap would be on a stall that has sold out, if nobody is standing in front of it.
fn bare_counter(world: World) -> Vec2? {
  terrace.stalls
    .filter(stall => world.ledger.fruit_in(market.purse_of(stall)) == 0)
    .map(stall => stall.counter() - vec2(0, 4.5))
    .first_where(heap => is_in_plain_view(world, heap))
}

test "crates fill a bare stall until it has no more room" {
  set_time_limit(10m)
  tab = open_page(laptop, has_gpu: true)
  var world = opening_world()
  skip_until(tab, edit world, now => bare_counter(now) is not none)
  heap = bare_counter(world) else panic("it was waited for")
  tab.click("Pause")
  expect count_in(tab, heap, 1, is_yellow) == 0

  tab.click("Stock")
  for _ in 0..4 { click_at(tab, pixel_of(tab, heap)) }
  wait(20ms)
  expect count_in(tab, heap, 1, is_yellow) > 8
  expect tab.is_visible("That stall is full.")
}

test "looking at a monkey rings it and opens its card" {
  set_time_limit(10m)
  (tab, world) = (open_page(laptop, has_gpu: true), opening_world())
  sitter = world.monkeys.first_where(monkey => monkey.task is :haggling(_) | :waiting(_))
    else panic("a trade is on")
  tab.click("Pause")
  tab.click("Look")
  click_at(tab, pixel_of(tab, sitter.body.at - vec2(0, 2.5)))
  wait(20ms)
  expect tab.has_text(
    css(".portrait h2"),
    "{names.of_monkey(sitter.number)} {sitter.gang.label} elder",
  )
  expect count_in(tab, sitter.body.at + vec2(0, 1.8), 0.4, color => min(color.r, color.b) > 250) > 0

  tab.click("Close")
  wait(20ms)
  expect tab.is_visible("Bananas for Your Hat")
}

test "a crown that's handed out lands on a visitor's head" {
  set_time_limit(10m)
  (tab, at) = (open_page(laptop, has_gpu: true), vec2(82, 8))
  var world = opening_world()
  tab.click("Crown")
  click_at(tab, pixel_of(tab, at))
  expect touches.give(edit world, at, :crown)
  world.run(2)
  skip(tab, 2s)

  owner = world.owner_of(world.ledger.belongings.size - 1)
  crown = world.visitors[owner].body.at - vec2(0, 7.4) * Looks(owner).height
  expect count_in(tab, crown, 0.8, is_yellow) > 5
  expect tab.texts(css("tbody tr")).has("Crown ? ? ? 0 of 1")
}

test "a gift that's tapped in the sky goes to nobody, and the page says so" {
  set_time_limit(3m)
  tab = open_page(is_paused: true)
  rates = tab.texts(css("tbody tr"))
  for gift in ["Hat", "Spectacles"] { click_with(tab, gift, Pixel(640, 30)) }
  expect tab.is_visible("Nobody near there needs a hat.")
  expect tab.is_visible("Nobody near there needs spectacles.")
  expect tab.texts(css("tbody tr")) == rates
}

// Whether a visitor owns only a hat, with a worth of 3 and a worry of 10, and is easy to aim at.
fn guards_a_hat(world: World, id: Size) -> Bool {
  visitor = world.visitors[id]
  visitor.errand == :admiring
    and visitor.wait > 3
    and (visitor.clutching, worry_of(world, id, :hat)) == (some(Kind.hat), 10)
    and world.ledger.belongings.count(thing => thing.owner == id) == 1
    and visitor.attachment == 0
    and not world.fashion.favors(:hat)
    and world.visitors.count(other => distance(other.body.at, visitor.body.at) < 4) == 1
}

fn hat_guard_in(world: World) -> Size? {
  List.filled_by(world.visitors.size, id => id).first_where(id => guards_a_hat(world, id))
}

fn grips_stay_as_they_are(take world: World) -> Bool {
  grips = world.visitors.map(visitor => visitor.clutching)
  run_half_a_second(edit world)
  world.visitors.map(visitor => visitor.clutching) == grips
}

fn hats_held_tightly(tab: BrowserTab) -> Int {
  row = tab.texts(css("tbody tr"))[1].words().list()
  row[row.size - 3].to_int() else panic("a row ends with how many are held, of how many")
}

test "a card shows a gift's effect while paused, and the grip follows, by tap or by keyboard" {
  set_time_limit(5m)
  (tab, by_keys) = (open_page(laptop, is_paused: true), each(false, true))
  var world = opening_world()
  run_until(edit world, 900, now => hat_guard_in(now) is not none)
  guard = hat_guard_in(world) else panic("it was waited for")
  world.run(2)
  expect grips_stay_as_they_are(world)

  at = world.visitors[guard].middle()
  tab.press("f")
  tab.set_frame_rate(12)
  run_for(tab, Duration.from_ms((world.ticker.ticks - session.warm_up_seconds * 60) * 1000 / 240))
  tab.set_frame_rate(60)
  tab.press("f")
  held = hats_held_tightly(tab)
  if by_keys {
    tab.press("tab")
    steer_sight(tab, at)
  }

  for (tool, worry) in [("1", 10), ("4", 2)] {
    tab.press(tool)
    if by_keys { tab.press("enter") } else { click_at(tab, pixel_of(tab, at)) }
    wait(1s)
    expect tab.texts(css(".portrait li"))[0] == "Hat: worth 3, worry {worry}, held tightly"
    expect hats_held_tightly(tab) == held
  }

  run_for(tab, 500ms)
  expect tab.texts(css(".portrait li"))
    == ["Hat: worth 3, worry 2, held loosely", "Balloon: worth 2, worry 0, held loosely"]
  expect hats_held_tightly(tab) == held - 1
}
