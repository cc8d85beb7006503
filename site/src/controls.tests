import shading { Vec2, vec2, white }
import test_tabs { BrowserTab, css, wait }
import ./helpers {
  Pixel, click_at, color_at, count_in, is_blue, is_in_plain_view, is_yellow, laptop, open_page,
  opening_world, pixel_of, shows, skip, skip_until, touch_at, windows,
}
import ./life/market
import ./life/names
import ./life/staging { run_half_a_second, run_until }
import ./life/terrace { distance }
import ./life/touches
import ./life/world { World }
import ./picture/people { Looks }
import ./session

with test_tabs

test "a button or a key chooses a tool, and the hint says what it does" {
  set_time_limit(3m)
  tab = open_page()
  tab.click("Hat")
  expect tab.texts(css(".hint")) == ["Tap a visitor to give them a hat and put them at ease."]
  tab.press("3")
  expect tab.texts(css("button[aria-pressed=true]")) == ["Stock"]
}

test "the hint for each gift, and for no other tool, says that it puts the visitor at ease" {
  for tool in tools {
    expect tool.hint().contains("put them at ease") == (tool is :give(_))
  }
}

test "a clap sends out a ring from where the viewer taps" {
  set_time_limit(10m)
  (tab, at) = (open_page(laptop, has_gpu: true), vec2(110, 45))
  click_at(tab, pixel_of(tab, at))
  skip(tab, 300ms)
  ray = List.filled_by(24, step => at + vec2(0, 13 + F32(step) * 0.25))
  expect ray.any(point => shows(tab, point, white, slack: 3))
}

// Where the heap would be on a stall that has sold out, if nobody is standing in front of it.
fn bare_counter(world: World) -> Vec2? {
  terrace.stalls
    .filter(stall => world.ledger.fruit_in(market.purse_of(stall)) == 0)
    .map(stall => stall.counter() - vec2(0, 4.5))
    .first_where(heap => is_in_plain_view(world, heap))
}

test "crates fill a bare stall until it has no more room" {
  set_time_limit(10m)
  tab = open_page(laptop, has_gpu: true)
  var world = opening_world()
  skip_until(tab, edit world, now => bare_counter(now) is not none)
  heap = bare_counter(world) else panic("it was waited for")
  tab.click("Pause")
  expect count_in(tab, heap, 1, is_yellow) == 0

  tab.click("Stock")
  for _ in 0..4 { click_at(tab, pixel_of(tab, heap)) }
  wait(20ms)
  expect count_in(tab, heap, 1, is_yellow) > 8
  expect tab.is_visible("That stall is full.")
}

test "the wheel zooms in, which pushes the sea out of the picture" {
  set_time_limit(10m)
  (tab, sea) = (open_page(laptop, has_gpu: true), vec2(40, -8))
  expect is_blue(color_at(tab, sea))
  for _ in 0..4 { tab.scroll_by(css("canvas"), 0.0, -500.0) }
  wait(20ms)
  expect not is_blue(color_at(tab, sea))
}

test "looking at a monkey rings it and opens its card" {
  set_time_limit(10m)
  (tab, world) = (open_page(laptop, has_gpu: true), opening_world())
  sitter = world.monkeys.first_where(monkey => monkey.task is :haggling(_) | :waiting(_))
    else panic("a trade is on")
  tab.click("Pause")
  tab.click("Look")
  click_at(tab, pixel_of(tab, sitter.body.at - vec2(0, 2.5)))
  wait(20ms)
  expect tab.has_text(
    css(".portrait h2"),
    "{names.of_monkey(sitter.number)} {sitter.gang.label} elder",
  )
  expect count_in(tab, sitter.body.at + vec2(0, 1.8), 0.4, color => min(color.r, color.b) > 250) > 0

  tab.click("Close")
  wait(20ms)
  expect tab.is_visible("Bananas for Your Hat")
}

test "a crown that's handed out lands on a visitor's head" {
  set_time_limit(10m)
  (tab, at) = (open_page(laptop, has_gpu: true), vec2(82, 8))
  var world = opening_world()
  tab.click("Crown")
  click_at(tab, pixel_of(tab, at))
  expect touches.give(edit world, at, :crown)
  world.run(2)
  skip(tab, 2s)

  owner = world.owner_of(world.ledger.belongings.size - 1)
  crown = world.visitors[owner].body.at - vec2(0, 7.4) * Looks(owner).height
  expect count_in(tab, crown, 0.8, is_yellow) > 5
  expect tab.texts(css("tbody tr")).has("Crown ? ? ? 0 of 1")
}

fn crowns_handed_out(tab: BrowserTab) -> Int {
  wait(35ms)
  row = tab.texts(css("tbody tr")).last() else panic("the crown has the last row")
  row.cut_last(' ').1?.to_int() else panic("a row ends with how many there are")
}

type Gesture = click | touch | right_click | drag | pinch | interrupted_touch | wheel

fn Gesture.make(self, tab: BrowserTab, pixel: Pixel) {
  (canvas, Pixel { x, y }) = (css("canvas"), pixel)
  tab.point_at(canvas, x, y)
  match self {
    :click => click_at(tab, pixel)
    :touch => touch_at(tab, pixel)
    :right_click => tab.right_click(canvas)
    :drag => {
      tab.pointer_down()
      for dx in [30.0, 0.0] { tab.point_at(canvas, x + dx, y) }
      tab.pointer_up()
    }
    :pinch => {
      for finger in 1..=2 {
        tab.finger_down(canvas, x + F64(finger) * 20.0, y, finger: finger)
      }

      for finger in 1..=2 { tab.finger_up(finger: finger) }
    }
    :interrupted_touch => {
      tab.finger_down(canvas, x, y)
      tab.cancel_touch()
    }
    :wheel => tab.scroll_by(canvas, 0.0, 100.0)
  }
}

test "a click or a touch uses the tool once, and no other gesture uses it" {
  set_time_limit(3m)
  tab = open_page(laptop)
  tab.click("Crown")
  for gesture in Gesture.all {
    before = crowns_handed_out(tab)
    gesture.make(tab, pixel_of(tab, vec2(82, 8)))
    uses = crowns_handed_out(tab) - before
    expect (gesture, uses) == (gesture, if gesture is :click | :touch { 1 } else { 0 })
  }
}

test "a crown can be handed out with the keyboard alone" {
  set_time_limit(3m)
  tab = open_page(laptop)
  for key in ["9", "tab"] { tab.press(key) }
  expect tab.is_focused(css("canvas"))
  tab.press("enter")
  expect crowns_handed_out(tab) == 1
}

// The pixel that the keyboard is aiming at.
fn sight_in(tab: BrowserTab) -> Pixel {
  wait(35ms)
  box = tab.bounding_box(css(".sight"))
  Pixel { x: box.x + box.width / 2.0, y: box.y + box.height / 2.0 }
}

fn steer_sight(tab: BrowserTab, to: Vec2) {
  wanted = pixel_of(tab, to)
  for _ in 0..60 {
    Pixel { x, y } = sight_in(tab)
    if (x - wanted.x).abs() > 10.0 {
      tab.press(if x < wanted.x { "right" } else { "left" })
    } else if (y - wanted.y).abs() > 10.0 {
      tab.press(if y < wanted.y { "down" } else { "up" })
    } else {
      return
    }
  }

  panic("the arrows never got there")
}

test "the keys zoom about the sight, which shows only while the keyboard is aiming" {
  set_time_limit(3m)
  tab = open_page(laptop, is_paused: true)
  start = pixel_of(tab, vec2(88, 30))
  tab.press("9")
  click_at(tab, pixel_of(tab, vec2(82, 8)))
  expect tab.count(css(".sight")) == 0
  tab.press("space")
  expect crowns_handed_out(tab) == 1 and sight_in(tab).y.is_near(start.y, 1.0)

  // Close up, the picture has room to center on it.
  for _ in 0..8 { tab.press("+") }
  expect sight_in(tab).y.is_near(350.0, 1.0)
  tab.press("0")
  expect sight_in(tab).y.is_near(start.y, 1.0)

  tab.key_down("enter")
  tab.key_repeat("enter")
  tab.key_up("enter")
  expect crowns_handed_out(tab) == 2
  tab.press("tab")
  expect tab.count(css(".sight")) == 0
}

fn results_in(tab: BrowserTab) -> List<Text> { tab.texts(css(".portrait, tbody tr, .toast")) }

test "every tool does the same for the arrows and Enter as for a tap" {
  set_time_limit(5m)
  by_keys = open_page(laptop, is_paused: true)
  by_mouse = open_page(laptop, is_paused: true)
  thief = opening_world().monkeys.first_where(monkey => monkey.task is :waiting(_))
    else panic("one is waiting")
  by_keys.press("tab")
  steer_sight(by_keys, thief.body.at - vec2(0, 2.5))
  sight = sight_in(by_keys)

  for index in 0..tools.size {
    before = results_in(by_mouse)
    for tab in [by_keys, by_mouse] { tab.press("{index + 1}") }

    // A fourth crate is sure to be refused, which shows.
    for _ in 0..(if tools[index] == :stock { 4 } else { 1 }) {
      by_keys.press("enter")
      click_at(by_mouse, sight)
    }

    wait(35ms)
    expect results_in(by_mouse) != before
    expect results_in(by_keys) == results_in(by_mouse)
  }
}

// Whether a visitor owns only a hat, with a worth of 3 and a worry of 10, and is easy to aim at.
fn guards_a_hat(world: World, id: Size) -> Bool {
  visitor = world.visitors[id]
  visitor.errand == :admiring
    and visitor.wait > 3
    and (visitor.clutching, visitor.wariness.worry(:hat)) == (some(Kind.hat), 10)
    and world.ledger.belongings.count(thing => thing.owner == id) == 1
    and visitor.attachment == 0
    and not world.fashion.favors(:hat)
    and world.visitors.count(other => distance(other.body.at, visitor.body.at) < 4) == 1
}

fn hat_guard_in(world: World) -> Size? {
  List.filled_by(world.visitors.size, id => id).first_where(id => guards_a_hat(world, id))
}

fn grips_stay_as_they_are(take world: World) -> Bool {
  grips = world.visitors.map(visitor => visitor.clutching)
  run_half_a_second(edit world)
  world.visitors.map(visitor => visitor.clutching) == grips
}

fn run_for(tab: BrowserTab, time: Duration) {
  tab.press("p")
  wait(time)
  tab.press("p")
  wait(200ms)
}

fn hats_held_tightly(tab: BrowserTab) -> Int {
  row = tab.texts(css("tbody tr"))[1].words().list()
  row[row.size - 3].to_int() else panic("a row ends with how many are held, of how many")
}

test "a card shows a gift's effect while paused, and the grip follows, by tap or by keyboard" {
  set_time_limit(5m)
  (tab, by_keys) = (open_page(laptop, is_paused: true), each(false, true))
  var world = opening_world()
  run_until(edit world, 900, now => hat_guard_in(now) is not none)
  guard = hat_guard_in(world) else panic("it was waited for")
  world.run(2)
  expect grips_stay_as_they_are(world)

  at = world.visitors[guard].middle()
  tab.press("f")
  tab.set_frame_rate(12)
  run_for(tab, Duration.from_ms((world.ticker.ticks - session.warm_up_seconds * 60) * 1000 / 240))
  tab.set_frame_rate(60)
  tab.press("f")
  held = hats_held_tightly(tab)
  if by_keys {
    tab.press("tab")
    steer_sight(tab, at)
  }

  for (tool, worry) in [("1", 10), ("4", 2)] {
    tab.press(tool)
    if by_keys { tab.press("enter") } else { click_at(tab, pixel_of(tab, at)) }
    wait(1s)
    expect tab.texts(css(".portrait li"))[0] == "Hat: worth 3, worry {worry}, held tightly"
    expect hats_held_tightly(tab) == held
  }

  run_for(tab, 500ms)
  expect tab.texts(css(".portrait li"))
    == ["Hat: worth 3, worry 2, held loosely", "Balloon: worth 2, worry 0, held loosely"]
  expect hats_held_tightly(tab) == held - 1
}

test "in any window, the card of a visitor who has everything keeps clear of the hint and tools" {
  set_time_limit(3m)
  (tab, at) = (open_page(laptop, is_paused: true), vec2(82, 8))
  for key in ["1", "4", "5", "6", "7", "8", "9"] {
    tab.press(key)
    click_at(tab, pixel_of(tab, at))
  }

  wait(35ms)
  expect tab.count(css(".portrait li")) == 6
  for (width, height) in windows {
    tab.resize(width, height)
    card = tab.bounding_box(css(".portrait"))
    expect not tab.bounding_boxes(css(".hint, .buttons")).any(box => box.overlaps(card))
    expect not tab.overflows_horizontally(css(".portrait li"))
  }
}
