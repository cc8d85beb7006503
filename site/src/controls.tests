import shading { vec2, white }
import test_tabs { css, open_tab, wait }
import ./helpers {
  color_at, count_in, is_blue, is_in_plain_view, is_yellow, open_terrace, shows, skip, skip_until,
  tap_at,
}
import ./life/market
import ./life/terrace

with test_tabs

test "a button or a key chooses a tool, and the hint says what it does" {
  tab = open_tab("/")
  tab.click("Hat")
  expect tab.texts(css(".hint")) == ["Tap a visitor to give them a hat."]
  tab.press("2")
  expect tab.texts(css("button[aria-pressed=true]")) == ["Stock"]
}

test "a clap sends out a ring from where the viewer taps" {
  set_time_limit(5m)
  (tab, at) = (open_terrace(), vec2(110, 45))
  tap_at(tab, at)
  skip(tab, 300ms)
  ray = List.filled_by(24, step => at + vec2(0, 13 + F32(step) * 0.25))
  expect ray.any(point => shows(tab, point, white, slack: 3))
}

test "crates fill a bare stall until it has no more room" {
  set_time_limit(10m)
  tab = open_terrace()
  var world = helpers.opening_world()
  stall = terrace.Place.north_stall
  (purse, heap) = (market.purse_of(stall), stall.counter() - vec2(0, 4.5))
  skip_until(
    tab,
    edit world,
    now => now.ledger.fruit_in(purse) == 0 and is_in_plain_view(now, heap),
  )
  tab.click("Pause")
  expect count_in(tab, heap, 1, is_yellow) == 0

  tab.click("Stock")
  for _ in 0..4 { tap_at(tab, heap) }
  wait(20ms)
  expect count_in(tab, heap, 1, is_yellow) > 8
  expect tab.is_visible("That stall is full.")
}

test "the wheel zooms in, which pushes the sea out of the picture" {
  set_time_limit(10m)
  (tab, sea) = (open_terrace(), vec2(40, -8))
  expect is_blue(color_at(tab, sea))
  for _ in 0..4 { tab.scroll_by(css("canvas"), 0.0, -500.0) }
  wait(20ms)
  expect not is_blue(color_at(tab, sea))
}
