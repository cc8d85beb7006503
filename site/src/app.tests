import shading { Vec2, direction, vec2 }
import test_tabs { BoundingBox, BrowserTab, TestColor, css, wait }
import ./helpers {
  Pixel, click_at, color_at, count_in, desktop, fits_in, is_blue, is_furry, is_green,
  is_in_plain_view, is_inky, is_sandy, is_shaded_grass, is_yellow, laptop, open_page, opening_world,
  pixel_of, shows, skip, skip_until, start_a_craze, windows,
}
import ./life/crazes
import ./life/monkey { Monkey }
import ./life/terrace
import ./life/troop
import ./life/world { World }
import ./panels/report
import ./picture/belongings
import ./picture/bubbles
import ./picture/daylight { Daylight }
import ./picture/effects
import ./picture/figures
import ./picture/fruit
import ./picture/people { Looks }
import ./picture/plants
import ./picture/shape { Shape }
import ./picture/sketch { Sketch }
import ./picture/stonework

with test_tabs

test "the terrace has a lawn, a promenade and a pond, with the sea behind" {
  set_time_limit(10m)
  tab = open_page(laptop, has_gpu: true)
  expect is_green(color_at(tab, vec2(100, 66)))
  expect is_sandy(color_at(tab, vec2(130, 7)))
  expect is_blue(color_at(tab, terrace.pond.center + vec2(3, 0.5)))
  expect is_blue(color_at(tab, vec2(40, -8)))
}

test "each gang has a tree, which casts a shadow" {
  set_time_limit(10m)
  tab = open_page(laptop, has_gpu: true)
  for gang in terrace.Gang.all {
    trunk = color_at(tab, gang.tree - vec2(0, 9))
    expect trunk.r > trunk.g > trunk.b
  }

  // The morning sun is behind the trees and to the west.
  shaded = terrace.Gang.all.sum(gang => count_in(tab, gang.tree + vec2(9, 6), 1, is_shaded_grass))
  sunny = terrace.Gang.all.sum(gang => count_in(tab, gang.tree + vec2(-17, 6), 1, is_shaded_grass))
  expect shaded > 30 and sunny < 10
}

test "the shrine has a golden door" {
  set_time_limit(10m)
  door = color_at(open_page(laptop, has_gpu: true), terrace.shrine.center - vec2(0, 3.5))
  expect door.r > 220 and door.g > 160 and door.b < 90
}

// Some figures are behind others, so these ask for most of them and not for all.
test "the visitors are drawn where they stand, on paths that they've worn" {
  set_time_limit(10m)
  (tab, world) = (open_page(laptop, has_gpu: true), opening_world())
  var present = 0, seen = 0
  for id, visitor in world.visitors {
    if visitor.presence < 1 { continue }
    present += 1
    looks = Looks(id)
    if shows(tab, visitor.body.at - vec2(0, 2.5) * looks.height, looks.shirt) { seen += 1 }
  }

  expect present > 40 and seen > present / 2

  wear = world.lawn.wear
  on_lawn = List.filled_by(wear.values.size, index => wear.point(index)).filter(at => at.y > 12)
  worn = on_lawn.filter(at => wear.sample(at) > 0.8).chunks(10).map(chunk => chunk[0])
  expect worn.count(at => is_sandy(color_at(tab, at))) > worn.size / 2
}

test "the monkeys are drawn where they are" {
  set_time_limit(10m)
  (tab, world) = (open_page(laptop, has_gpu: true), opening_world())
  seen =
    world.monkeys.count(monkey => count_in(tab, monkey.body.at - vec2(0, 1.2), 0.6, is_furry) > 4)
  expect seen > world.monkeys.size * 2 / 3
}

test "each gang's territory is ringed in its color" {
  set_time_limit(10m)
  (tab, world) = (open_page(laptop, has_gpu: true), opening_world())
  for gang in terrace.Gang.all {
    area = world.territories()[Int(gang)]
    ring = List.filled_by(20, step => area.center + direction(F32(step) * 0.157) * area.radii)
    expect ring.count(at => shows(tab, at, plants.color_of(gang), slack: 45)) >= 3
  }
}

fn sits_with_a_camera(monkey: Monkey, world: World) -> Bool {
  monkey.task is :waiting(item)
    and world.kind_of(item) == :camera
    and monkey.body.speed() < 0.1
    and is_in_plain_view(world, monkey.body.at - vec2(0, 2))
}

test "a thief is seen with what it has taken" {
  set_time_limit(10m)
  tab = open_page(laptop, has_gpu: true)
  var world = opening_world()
  skip_until(tab, edit world, now => now.monkeys.any(monkey => sits_with_a_camera(monkey, now)))
  thief = world.monkeys.first_where(monkey => sits_with_a_camera(monkey, world))
    else panic("it was waited for")
  paws = thief.body.at + vec2(thief.body.facing * 2.4, -2.1)
  expect count_in(tab, paws, 0.7, is_inky) > 2  // Most of the points fall on its silver lens.
}

// A gang's heap of bananas, once it's large and no monkey is sitting on it.
fn clear_hoard(world: World) -> Vec2? {
  terrace.Gang.all
    .filter(gang => world.ledger.fruit_in(troop.hoard_of(gang)) > 6)
    .map(gang => gang.tree + vec2(0, 1.2))
    .first_where(
      heap => is_in_plain_view(world, heap)
        and world.monkeys.all(monkey => terrace.distance(monkey.body.at, heap) > 5)
    )
}

test "a gang's winnings are heaped under its tree" {
  set_time_limit(10m)
  tab = open_page(laptop, has_gpu: true)
  var world = opening_world()
  skip_until(tab, edit world, now => clear_hoard(now) is not none)
  expect count_in(tab, clear_hoard(world) else panic("it was waited for"), 0.8, is_yellow) > 5
}

fn is_mid_offer(monkey: Monkey) -> Bool {
  monkey.task is :haggling(talks)
    and talks.offer() < talks.demand.asking
    and 0.5 < monkey.wait < 0.8
}

test "a price tag has a banana for each fruit that's asked, and lights those that are offered" {
  set_time_limit(10m)
  tab = open_page(laptop, has_gpu: true)
  var world = opening_world()
  skip_until(tab, edit world, now => now.monkeys.any(is_mid_offer))
  thief = world.monkeys.first_where(is_mid_offer) else panic("it was waited for")
  :haggling(talks) = thief.task else panic("it was waited for")
  for index in 0..talks.demand.asking {
    banana = (bubbles.slot_at(index, talks.demand.asking) + vec2(0.15, -0.1)) * vec2(1, -1)
    color = if index < talks.offer() { fruit.yellow } else { bubbles.not_offered }
    expect shows(tab, bubbles.anchor_of(thief, world.kind_of(talks.item)) + banana, color)
  }
}

// The thread of a thief who's waiting while its owner is about 30 units off.
fn long_thread(world: World) -> Sketch? {
  bubbles.threads(world).first_where(
    thread => world.monkeys.any(
      monkey => monkey.task is :waiting(item)
        and world.visitors[world.owner_of(item)].body.at == thread.at
        and 28 < terrace.distance(thread.at, monkey.body.at) < 33
    )
  )
}

// Whether a line of pixels across a piece of thread meets pink, with a dark edge on each side. The
// line is long enough for a page that's a few ticks ahead.
fn shows_thread(tab: BrowserTab, piece: Shape) -> Bool {
  Pixel { x, y } = pixel_of(tab, piece.center)
  colors = List.filled_by(
    21,
    step => tab.color_at(
      css("canvas"),
      x + F64(piece.up.x) * F64(step - 10),
      y + F64(piece.up.y) * F64(step - 10),
    ),
  )
  pink =
    colors.find_where(color => color.r > 235 and color.g < 130 and color.b > 200) else return false
  [colors[..pink], colors[pink..]].all(side => side.any(color => color.r < 150 and color.g < 110))
}

fn is_under_a_sign(world: World, at: Vec2) -> Bool {
  bubbles.all(world, 0).flat_map(sketch => sketch.shapes).any(shape => {
    offset = (at - shape.center).abs()
    offset.x < shape.half.x + 0.5 and offset.y < shape.half.y + 0.5
  })
}

test "at 1280 by 800, a thread shows all the way from owner to thief, by day and by lamplight" {
  set_time_limit(40m)
  tab = open_page(desktop, has_gpu: true)
  var world = opening_world()
  for is_night in [false, true] {
    if is_night {
      tab.click("Faster")
      skip(tab, 45s - 20ms)
      tab.click("Faster")
      world.run(180)
    }

    skip_until(tab, edit world, now => long_thread(now) is not none)
    expect (Daylight(world.ticker.seconds()).lamps > 0.9) == is_night
    thread = long_thread(world) else panic("it was waited for")
    pieces = thread.shapes.filter(
      shape => shape.form is :limb(_)
        and shape.color.rgb() == bubbles.thread_color
        and not is_under_a_sign(world, shape.center)
    )
    expect pieces.size >= 8 and pieces.all(piece => shows_thread(tab, piece))
  }
}

// The colors along a line through a point of the picture.
fn colors_across(tab: BrowserTab, center: Vec2, reach: Vec2) -> List<TestColor> {
  List.filled_by(9, step => color_at(tab, center + reach * (F32(step - 4) / 4)))
}

fn is_sparkle_blue(color: TestColor) -> Bool { color.b > 215 and color.r < 150 }

// Whether a line between a sparkle's points meets both its white and its blue edge.
fn shows_sparkle(tab: BrowserTab, center: Vec2) -> Bool {
  colors = colors_across(tab, center, vec2(0.5, 0.5))
  colors.any(color => min(color.r, color.b) > 250) and colors.any(is_sparkle_blue)
}

// Many hats are behind a tree or another visitor, so this asks for half of them.
test "at 1280 by 800, hats sparkle in their craze by day and by lamplight, and no tag is covered" {
  set_time_limit(40m)
  tab = open_page(desktop, has_gpu: true)
  tab.set_gpu_drawing(false)
  tab.press("p")
  start_a_craze(tab, :hat)
  for key in ["escape", "f"] { tab.press(key) }
  var world = opening_world()
  crazes.start(edit world, :hat)

  for (seconds, is_night) in [(40, false), (160, true)] {
    tab.press("p")
    tab.set_frame_rate(12)
    wait(Duration.from_ms(seconds * 250))
    tab.press("p")
    skip(tab, 20ms)
    tab.set_gpu_drawing(false)
    world.run(seconds)
    day = Daylight(world.ticker.seconds())
    expect (day.lamps > 0.9) == is_night

    sparkles = figures.all(world, day.time)
      .flat_map(sketch => sketch.shapes)
      .filter(
        shape => shape.form == :star
          and shape.color.rgb() == belongings.sparkle
          and shape.half.x > 0.9
      )
    expect sparkles.size > 20
    expect sparkles.count(sparkle => shows_sparkle(tab, sparkle.center)) > sparkles.size / 2

    tags = bubbles.all(world, day.time)
      .flat_map(sketch => sketch.shapes)
      .filter(shape => shape.form is :slab(_) and shape.color.rgb() == bubbles.paper)
    expect tags.size > 0
    for tag in tags {
      expect not colors_across(tab, tag.center, tag.half * 0.8).any(is_sparkle_blue)
    }
  }
}

// A youngster who learned a price a second ago.
fn pupil_in(world: World) -> Size? {
  lesson = try world.happenings.first_where(
    happening => happening.event is :watched(_, _) and 1 < happening.age < 1.5
  )
  if lesson.event is :watched(youngster, _) { youngster } else { none }
}

test "a bulb lights over a youngster who has watched a trade" {
  set_time_limit(10m)
  tab = open_page(laptop, has_gpu: true)
  var world = opening_world()
  skip_until(
    tab,
    edit world,
    now => pupil_in(now) is some(id) and now.monkeys[id].body.speed() < 0.5,
  )
  pupil = world.monkeys[pupil_in(world) else panic("it was waited for")]
  expect shows(tab, pupil.body.at - vec2(0, 5.5), effects.idea)
}

test "a browser without WebGPU is told so" {
  set_time_limit(3m)
  expect open_page().is_visible("This page needs WebGPU.")
}

test "each shortcut presses its button once, however long it's held" {
  set_time_limit(3m)
  tab = open_page()
  for command in commands {
    tab.key_down(command.keys)
    for _ in 0..3 {
      expect tab.attribute(command.label, "aria-pressed") == "true"
      tab.key_repeat(command.keys)
    }

    tab.key_up(command.keys)
  }
}

// A thief whose fright would make a headline of 50 letters or more. The longest there is has 53.
fn long_story(world: World) -> Size? {
  List
    .filled_by(world.monkeys.size, id => id)
    .first_where(
      id => world.monkeys[id].task is :waiting(item)
        and report.name_of(world, id).size + report.describe(world, item).size >= 24
    )
}

fn make_long_news(tab: BrowserTab) {
  var world = opening_world()
  skip_until(tab, edit world, now => long_story(now) is not none)
  thief = world.monkeys[long_story(world) else panic("it was waited for")]
  click_at(tab, pixel_of(tab, thief.body.at))
  wait(50ms)
  tab.press("p")
  expect tab.texts(css(".news li")).any(headline => headline.size >= 50)
}

fn panels_in(tab: BrowserTab) -> List<BoundingBox> {
  tab.bounding_boxes(css(".news, .rates, .craze, .hint, .buttons"))
}

test "in any window, the panels start out leaving most of it to the terrace" {
  set_time_limit(3m)
  (width, height) = each(windows)
  tab = open_page((width, height))
  expect panels_in(tab).sum(box => box.width * box.height) < F64(width * height) / 2.0
}

test "in any window, the panels fit, leave each other alone and show all of their text" {
  set_time_limit(3m)
  tab = open_page(laptop)
  make_long_news(tab)
  if each(false, true) {
    start_a_craze(tab, :spectacles)
    tab.press("escape")
  }

  for (width, height) in windows {
    tab.resize(width, height)
    boxes = panels_in(tab)
    for index, box in boxes {
      expect fits_in((width, height), box)
      expect not boxes[..index].any(other => other.overlaps(box))
    }

    expect not tab.overflows_horizontally(css(".news li, .rates div, .buttons button"))
  }
}

test "the picture comes back after the GPU has been lost, and the viewer's gifts are still there" {
  set_time_limit(40m)
  tab = open_page(laptop, has_gpu: true)
  tab.click("Crown")
  click_at(tab, pixel_of(tab, vec2(82, 8)))
  skip(tab, 100ms)
  tab.lose_gpu(missing_for: 1s)
  skip(tab, 5s)
  expect is_blue(color_at(tab, vec2(40, -8)))
  expect tab.texts(css("tbody tr"))[5].ends_with(" of 1")
}

test "night falls, and the lanterns light the ground around them" {
  set_time_limit(40m)
  tab = open_page(laptop, has_gpu: true)
  tab.click("Faster")
  skip(tab, 50s)
  expect color_at(tab, vec2(40, -8)).g < 110
  lit = stonework.lanterns.sum(post => color_at(tab, post + vec2(3, -1.5)).r)
  expect lit / stonework.lanterns.size > 125
}
