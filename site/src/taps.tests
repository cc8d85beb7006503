// Who a tap means, in the opening scene at 1280 by 800.
import shading { Vec2, vec2 }
import test_tabs { BrowserTab, css }
import ./camera { Camera }
import ./helpers { Pixel, click_with, look_at, open_page, opening_world, touch_with }
import ./life/names
import ./life/world { World }
import ./rules/kinds { Kind }
import ./touches

with test_tabs

fn point_under(pixel: Pixel) -> Vec2 {
  Camera().point_under(vec2(F32(pixel.x), F32(pixel.y)), vec2(1280, 800))
}

// Gives something at a pixel, and returns who got it, having checked that nobody else changed.
fn give_at(edit world: World, kind: Kind, pixel: Pixel) -> Text {
  before = copy world.visitors
  expect touches.give(edit world, point_under(pixel), kind)
  owner = world.owner_of(world.ledger.belongings.size - 1)
  for id, visitor in world.visitors { expect id == owner or visitor == before[id] }
  names.of_visitor(owner)
}

test "a crown goes to the visitor whose face is tapped, and not to the one behind" {
  var world = opening_world()
  expect give_at(edit world, :crown, Pixel(766, 420)) == "Emeka"
  expect give_at(edit world, :crown, Pixel(169, 247)) == "Quinn"
  expect give_at(edit world, :crown, Pixel(224, 300)) == "Otto"
}

test "a hat that's tapped on Emeka, who has one, goes to the nearest who has none" {
  var world = opening_world()
  expect give_at(edit world, :hat, Pixel(766, 420)) == "Harun"
}

test "Look opens the card of the visitor whose face is tapped, and a gift there shows on it" {
  set_time_limit(3m)
  tab = open_page(is_paused: true)
  expect look_at(tab, Pixel(376, 564)) == "Zeke"
  expect not tab.has_text(css(".portrait"), "Balloon")
  click_with(tab, "Balloon", Pixel(376, 564))
  expect tab.has_text(css(".portrait"), "Balloon")

  expect look_at(tab, Pixel(734, 533)) == "Priya"
  expect look_at(tab, Pixel(173, 283)) == "Ximena"
  expect look_at(tab, Pixel(761, 395)) == "Lena"
  expect look_at(tab, Pixel(394, 537)) == "Milo"
}

test "Look picks a monkey, or someone who's close by, and closes the card far from everyone" {
  set_time_limit(3m)
  tab = open_page(is_paused: true)
  expect look_at(tab, Pixel(479, 558)) == "Clove"
  expect look_at(tab, Pixel(350, 660)) == "Mateo"
  expect look_at(tab, Pixel(1150, 560)) is none
}

// Zooms in to twice the size, and leaves the same point under the pixel.
fn pinch_about(tab: BrowserTab, pixel: Pixel) {
  Pixel { x, y } = pixel
  fingers = [(1, -40.0), (2, 40.0)]
  for (finger, dx) in fingers { tab.finger_down(css("canvas"), x + dx, y, finger: finger) }
  for (finger, dx) in fingers {
    tab.finger_move(css("canvas"), x + dx * 2.0, y, finger: finger)
  }

  for (finger, _) in fingers { tab.finger_up(finger: finger) }
}

test "a finger means the face that it's on, at any zoom" {
  set_time_limit(3m)
  tab = open_page(is_paused: true, has_touch: true)
  for gift in ["Crown", "Balloon", "Parasol"] {
    touch_with(tab, "Look", Pixel(766, 420))
    expect tab.has_text(css(".portrait h2"), "Emeka") and not tab.has_text(css(".portrait"), gift)
    touch_with(tab, gift, Pixel(766, 420))
    expect tab.has_text(css(".portrait"), gift)
    tab.tap("Close")
    pinch_about(tab, Pixel(766, 420))
  }
}
