// Who a tap means, in the opening scene at 1280 by 800.
import shading { Vec2, vec2 }
import test_tabs { BrowserTab, css, wait }
import ./camera { Camera }
import ./helpers { open_paused, opening_world, touch_with, use_at }
import ./life/names
import ./life/touches
import ./life/world { World }
import ./rules/kinds { Kind }

with test_tabs

fn point_under(x: F32, y: F32) -> Vec2 { Camera().point_under(vec2(x, y), vec2(1280, 800)) }

// Gives something at a pixel, and returns who got it, having checked that nobody else changed.
fn give_at(edit world: World, kind: Kind, x: F32, y: F32) -> Text {
  before = copy world.visitors
  expect touches.give(edit world, point_under(x, y), kind)
  owner = world.owner_of(world.ledger.belongings.size - 1)
  for id, visitor in world.visitors { expect id == owner or visitor == before[id] }
  names.of_visitor(owner)
}

test "a crown goes to the visitor whose face is tapped, and not to the one behind" {
  var world = opening_world()
  expect give_at(edit world, :crown, 766, 420) == "Emeka"
  expect give_at(edit world, :crown, 169, 247) == "Quinn"
  expect give_at(edit world, :crown, 224, 300) == "Otto"
}

test "a hat that's tapped on Emeka, who has one, goes to the nearest who has none" {
  var world = opening_world()
  expect give_at(edit world, :hat, 766, 420) == "Harun"
}

// The name on the card that Look leaves open.
fn look_at(tab: BrowserTab, x: F64, y: F64) -> Text? {
  use_at(tab, "Look", x, y)
  tab.texts(css(".portrait h2")).first().map(heading => Text(heading.cut(' ').0))
}

test "Look opens the card of the visitor whose face is tapped, and a gift there shows on it" {
  set_time_limit(3m)
  tab = open_paused(1280, 800)
  expect look_at(tab, 376.0, 564.0) == "Zeke"
  expect not tab.has_text(css(".portrait"), "Balloon")
  use_at(tab, "Balloon", 376.0, 564.0)
  expect tab.has_text(css(".portrait"), "Balloon")

  expect look_at(tab, 734.0, 533.0) == "Priya"
  expect look_at(tab, 173.0, 283.0) == "Ximena"
  expect look_at(tab, 761.0, 395.0) == "Lena"
  expect look_at(tab, 394.0, 537.0) == "Milo"
}

test "Look picks a monkey, or someone who's close by, and closes the card far from everyone" {
  set_time_limit(3m)
  tab = open_paused(1280, 800)
  expect look_at(tab, 479.0, 558.0) == "Clove"
  expect look_at(tab, 350.0, 660.0) == "Mateo"
  expect look_at(tab, 1150.0, 560.0) is none
}

// Zooms in to twice the size, and leaves the same point under the pixel.
fn pinch_about(tab: BrowserTab, x: F64, y: F64) {
  fingers = [(1, -40.0), (2, 40.0)]
  for (finger, dx) in fingers { tab.finger_down(css("canvas"), x + dx, y, finger: finger) }
  for (finger, dx) in fingers {
    tab.finger_move(css("canvas"), x + dx * 2.0, y, finger: finger)
  }

  for (finger, _) in fingers { tab.finger_up(finger: finger) }
}

test "a finger means the face that it's on, at any zoom" {
  set_time_limit(3m)
  tab = open_paused(1280, 800, has_touch: true)
  for gift in ["Crown", "Balloon", "Parasol"] {
    touch_with(tab, "Look", 766.0, 420.0)
    expect tab.has_text(css(".portrait h2"), "Emeka") and not tab.has_text(css(".portrait"), gift)
    touch_with(tab, gift, 766.0, 420.0)
    expect tab.has_text(css(".portrait"), gift)
    tab.tap("Close")
    pinch_about(tab, 766.0, 420.0)
  }
}
