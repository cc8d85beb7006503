import test_tabs { BrowserTab, css, wait }
import ../helpers {
  desktop, encloses, fits_in, has_scared_a_thief, open_chart, open_page, phone, phone_sideways,
  start_a_craze, windows,
}
import ../life/crazes
import ../life/world { World }

with test_tabs

// A ransom has its seller's gang, and a failed haggle has none.
data Ending { second: F64, price: Int, gang: Gang? }

// Plays a copy of the page's world, and notes how its haggles for hats end by watching the monkeys.
fn watch_hats(edit world: World, seconds: Int) -> List<Ending> {
  var endings = List<Ending>()
  for _ in 0..seconds * 60 {
    tasks = world.monkeys.map(monkey => monkey.task)
    world.step()
    for id, monkey in world.monkeys {
      :haggling(talks) = tasks[id] else continue
      if world.kind_of(talks.item) != :hat or monkey.task is :haggling(_) { continue }
      (second, paid) = (world.ticker.seconds(), world.ledger.fruit_in(:monkey(id)))
      endings.push(
        if paid > 0 {
          Ending { second, price: paid, gang: monkey.gang }
        } else {
          Ending { second, price: talks.demand.asking, gang: none }
        }
      )
    }
  }

  endings
}

// Reads the middle of each shape off the axes, as a second of the world's time and a price.
fn read_off(tab: BrowserTab, shapes: Str, now: F64) -> List<(F64, F64)> {
  frame = tab.bounding_box(css(".drawing"))
  tab.bounding_boxes(css(".drawing {shapes}")).map(
    box => (
      now - (frame.x + frame.width - box.x - box.width / 2.0) / frame.width * 1200.0,
      (frame.y + frame.height - box.y - box.height / 2.0) / frame.height * 12.0,
    )
  )
}

fn check_shapes(tab: BrowserTab, shapes: Str, now: F64, wanted: [(F64, F64)]) {
  expect tab.count(css(".drawing {shapes}")) == wanted.size
  if wanted.is_empty() { return }
  for index, (second, price) in read_off(tab, shapes, now) {
    expect second.is_near(wanted[index].0, 3.0) and price.is_near(wanted[index].1, 0.1)
  }
}

fn check_marks(tab: BrowserTab, endings: [Ending], now: F64) {
  for gang in Gang.all.map(gang => some(gang)) + [none] {
    shapes = if gang is some(seller) { "circle.{seller.name}" } else { "path" }
    wanted = endings.filter(ending => ending.gang == gang)
    check_shapes(tab, shapes, now, wanted.map(ending => (ending.second, F64(ending.price))))
  }

  ransoms = endings.filter(ending => ending.gang is not none)
  failures = (endings.size - ransoms.size).with_noun("failed haggle", "failed haggles")
  expect tab.texts(css(".notes p")) == [
    "{ransoms.size} ransoms, the latest for {ransoms[ransoms.size - 1].price} bananas, and {failures}.",
  ]
}

test "a chart opens with all that was paid before the page opened, and keeps up with a craze" {
  set_time_limit(5m)
  tab = open_page(is_paused: true)
  open_chart(tab, :crown)
  expect tab.is_visible("There have been no ransoms, and 0 failed haggles.")
  expect tab.count(css(".mark")) == 0
  check_shapes(tab, ".worth", 75.0, [(-525.0, 11.0)])

  var world = World(session.seed)
  var endings = watch_hats(edit world, 75)
  open_chart(tab, :hat)
  check_marks(tab, endings, 75.0)

  tab.click("Start a craze")
  crazes.start(edit world, :hat)
  tab.set_frame_rate(12)
  for key in ["p", "f"] { tab.press(key) }
  wait(100s)
  tab.press("p")
  endings.append(watch_hats(edit world, 400))
  expect endings.any(ending => ending.gang is none)
  check_marks(tab, endings, 475.0)
  check_shapes(tab, ".worth", 475.0, [
    (-325.0, 3.0), (75.0, 6.0), (225.0, 9.0), (375.0, 6.0), (425.0, 3.0),
  ])
}

test "a chart labels its axes and says what its signs mean, and the rates say that their rows open" {
  set_time_limit(3m)
  tab = open_page()
  expect tab.is_visible("Tap a row to see its chart, or to start a craze.")
  open_chart(tab, :spectacles)
  expect tab.texts(css(".chart h2")) == ["What spectacles fetch"]
  expect tab.texts(css(".drawing text"))
    == ["0", "3", "6", "9", "12", "Bananas", "20 min ago", "15", "10", "5", "now"]
  expect tab.texts(css(".notes li"))
    == ["A ransom paid, by gang", "Asked in a failed haggle", "Usual worth, higher in a craze"]
}

test "any part of a row opens its chart, which takes turns with the key" {
  set_time_limit(3m)
  tab = open_page()
  tab.click("Key")
  for index, kind in Kind.all {
    tab.point_at(css("tbody tr:nth-child({index + 1})"), 280.0, 9.0)
    tab.pointer_down()
    tab.pointer_up()
    wait(35ms)
    expect tab.texts(css(".chart h2, .legend h2")) == ["What {kind.plural()} fetch"]
  }

  tab.press("k")
  expect tab.texts(css(".chart h2, .legend h2")) == ["What the signs mean"]
}

test "during a pause, a craze for what nobody owns replaces another, and is ended, all in the news" {
  set_time_limit(3m)
  tab = open_page(is_paused: true)
  for kind in [Kind.hat, :crown] { start_a_craze(tab, kind) }
  expect tab.texts(css(".craze")) == ["A craze for crowns: 5:00 left"]
  tab.click("End the craze")
  wait(35ms)
  expect tab.count(css(".craze")) == 0 and tab.is_visible("Start a craze")
  expect tab.texts(css(".news li")) == [
    "The craze for crowns is over.",
    "A craze for crowns has begun!",
    "The craze for hats is over.",
    "A craze for hats has begun!",
  ]
}

fn tab_to(tab: BrowserTab, target: Str, key: Str = "tab") {
  for _ in 0..10 {
    if tab.is_focused(target) { return }
    tab.press(key)
  }

  panic("the focus never got there")
}

// Taps a control, or else reaches it by Tab and presses Enter.
fn use(tab: BrowserTab, target: Str, by_touch: Bool) {
  if by_touch {
    tab.tap(target)
  } else {
    tab_to(tab, target)
    tab.press("enter")
  }

  wait(35ms)
}

test "a craze is started by taps or by keyboard alone, without a clap, and waits out a pause" {
  set_time_limit(5m)
  (window, by_touch) = (each(desktop, phone, phone_sideways), each(true, false))
  tab = open_page(window, is_paused: true, has_touch: by_touch)
  expect tab.attribute("Clap", "aria-pressed") == "true"

  if window == phone_sideways { use(tab, css("summary"), by_touch) }
  for target in ["Hat chart", "Start a craze", "Close the chart"] { use(tab, target, by_touch) }
  expect tab.count(css(".chart")) == 0 and tab.is_focused("Hat chart")
  if not by_touch { tab_to(tab, css("summary"), key: "shift+tab") }
  use(tab, css("summary"), by_touch)
  expect not tab.is_visible("Hat chart")

  wait(3s)
  expect tab.is_visible("A craze for hats: 5:00 left")
  expect not has_scared_a_thief(tab)
  tab.press("p")
  wait(1s)
  expect tab.is_visible("A craze for hats: 4:59 left")
}

test "Escape closes a chart from anywhere, and a click on a chart doesn't use the tool" {
  set_time_limit(3m)
  tab = open_page(is_paused: true)
  tab.resize(800, 380)  // If it had opened at this size, the rates would be folded.
  open_chart(tab, :hat)
  tab.click("Crown")
  tab.click(css(".drawing"))
  wait(35ms)
  expect tab.texts(css("tbody tr")).has("Crown ? ? ? 0 of 0") and tab.count(css(".toast")) == 0
  tab.press("escape")
  expect tab.count(css(".chart")) == 0 and tab.is_focused("Hat chart")

  open_chart(tab, :hat)
  tab.press_in(css("canvas"), "escape")
  expect tab.count(css(".chart")) == 0 and tab.is_focused(css("canvas"))
}

test "in any window, all of a chart shows, beside the craze's clock, and the tools stay in reach" {
  set_time_limit(3m)
  tab = open_page()
  start_a_craze(tab, :spectacles)
  for (width, height) in windows {
    tab.resize(width, height)
    tab.click("Crown")
    tab.press_in(css("canvas"), "left")
    window = (width, height)
    (panel, drawing) = (tab.bounding_box(css(".chart")), tab.bounding_box(css(".drawing")))
    expect fits_in(window, panel) and fits_in(window, tab.bounding_box(css(".craze")))
    expect drawing.width > 230.0 and drawing.height > 100.0
    expect not tab.bounding_boxes(css(".craze, .hint, .buttons")).any(box => box.overlaps(panel))

    words = tab.bounding_boxes(css(".chart :is(h2, button, text, p, li)"))
    for index, box in words {
      expect encloses(panel, box) and not words[..index].any(other => other.overlaps(box))
    }

    // Pointing fails at whatever is covered.
    for target in ["End the craze", "Close the chart"] { tab.hover(target) }
    tab.click("Clap")
    expect tab.count(css(".chart")) == 1
  }
}
