// Tapping, zooming and aiming on the canvas, by pointer and by keyboard.
import shading { vec2 }
import test_tabs { BrowserTab, css, wait }
import ./helpers {
  Pixel, click_at, color_at, is_blue, laptop, open_page, opening_world, pixel_of, sight_in,
  steer_sight, touch_at,
}

with test_tabs

test "the wheel zooms in, which pushes the sea out of the picture" {
  set_time_limit(10m)
  (tab, sea) = (open_page(laptop, has_gpu: true), vec2(40, -8))
  expect is_blue(color_at(tab, sea))
  for _ in 0..4 { tab.scroll_by(css("canvas"), 0.0, -500.0) }
  wait(20ms)
  expect not is_blue(color_at(tab, sea))
}

fn crowns_handed_out(tab: BrowserTab) -> Int {
  wait(35ms)
  row = tab.texts(css("tbody tr")).last() else panic("the crown has the last row")
  row.cut_last(' ').1?.to_int() else panic("a row ends with how many there are")
}

type Gesture = click | touch | right_click | drag | pinch | interrupted_touch | wheel

fn Gesture.make(self, tab: BrowserTab, pixel: Pixel) {
  (canvas, Pixel { x, y }) = (css("canvas"), pixel)
  tab.point_at(canvas, x, y)
  match self {
    :click => click_at(tab, pixel)
    :touch => touch_at(tab, pixel)
    :right_click => tab.right_click(canvas)
    :drag => {
      tab.pointer_down()
      for dx in [30.0, 0.0] { tab.point_at(canvas, x + dx, y) }
      tab.pointer_up()
    }
    :pinch => {
      for finger in 1..=2 {
        tab.finger_down(canvas, x + F64(finger) * 20.0, y, finger: finger)
      }

      for finger in 1..=2 { tab.finger_up(finger: finger) }
    }
    :interrupted_touch => {
      tab.finger_down(canvas, x, y)
      tab.cancel_touch()
    }
    :wheel => tab.scroll_by(canvas, 0.0, 100.0)
  }
}

test "a click or a touch uses the tool once, and no other gesture uses it" {
  set_time_limit(3m)
  tab = open_page(laptop)
  tab.click("Crown")
  for gesture in Gesture.all {
    before = crowns_handed_out(tab)
    gesture.make(tab, pixel_of(tab, vec2(82, 8)))
    uses = crowns_handed_out(tab) - before
    expect (gesture, uses) == (gesture, if gesture is :click | :touch { 1 } else { 0 })
  }
}

test "a crown can be handed out with the keyboard alone" {
  set_time_limit(3m)
  tab = open_page(laptop)
  for key in ["9", "tab"] { tab.press(key) }
  expect tab.is_focused(css("canvas"))
  tab.press("enter")
  expect crowns_handed_out(tab) == 1
}

test "the keys zoom about the sight, which shows only while the keyboard is aiming" {
  set_time_limit(3m)
  tab = open_page(laptop, is_paused: true)
  start = pixel_of(tab, vec2(88, 30))
  tab.press("9")
  click_at(tab, pixel_of(tab, vec2(82, 8)))
  expect tab.count(css(".sight")) == 0
  tab.press("space")
  expect crowns_handed_out(tab) == 1 and sight_in(tab).y.is_near(start.y, 1.0)

  // Close up, the picture has room to center on it.
  for _ in 0..8 { tab.press("+") }
  expect sight_in(tab).y.is_near(350.0, 1.0)
  tab.press("0")
  expect sight_in(tab).y.is_near(start.y, 1.0)

  tab.key_down("enter")
  tab.key_repeat("enter")
  tab.key_up("enter")
  expect crowns_handed_out(tab) == 2
  tab.press("tab")
  expect tab.count(css(".sight")) == 0
}

fn results_in(tab: BrowserTab) -> List<Text> { tab.texts(css(".portrait, tbody tr, .toast")) }

test "every tool does the same for the arrows and Enter as for a tap" {
  set_time_limit(5m)
  by_keys = open_page(laptop, is_paused: true)
  by_mouse = open_page(laptop, is_paused: true)
  thief = opening_world().monkeys.first_where(monkey => monkey.task is :waiting(_))
    else panic("one is waiting")
  by_keys.press("tab")
  steer_sight(by_keys, thief.body.at - vec2(0, 2.5))
  sight = sight_in(by_keys)

  for index in 0..controls.tools.size {
    before = results_in(by_mouse)
    for tab in [by_keys, by_mouse] { tab.press("{index + 1}") }

    // A fourth crate is sure to be refused, which shows.
    for _ in 0..(if controls.tools[index] == :stock { 4 } else { 1 }) {
      by_keys.press("enter")
      click_at(by_mouse, sight)
    }

    wait(35ms)
    expect results_in(by_mouse) != before
    expect results_in(by_keys) == results_in(by_mouse)
  }
}
