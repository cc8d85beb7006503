// A button has to stay under the pointer from the press to the release, or its click is lost.
import test_tabs { BrowserTab, css, wait }
import ./helpers { Pixel, click_with, has_scared_a_thief, open_chart, open_page, windows }

with test_tabs

// Presses the middle of a button, and lets go a tenth of a second later without moving.
fn click_slowly(tab: BrowserTab, button: Str) {
  expect tab.count(css(".sight")) == 1
  box = tab.bounding_box(button)
  tab.point_at(button, box.width / 2.0, box.height / 2.0)
  tab.pointer_down()
  wait(100ms)
  tab.pointer_up()
  wait(35ms)
}

test "one click on its cross closes the key while the sight shows, and doesn't clap" {
  set_time_limit(3m)
  tab = open_page(is_paused: true)
  for key in ["tab", "k"] { tab.press(key) }
  expect tab.count(css(".legend")) == 1
  click_slowly(tab, "Close the key")
  expect tab.count(css(".legend")) == 0 and not has_scared_a_thief(tab)
}

test "one click starts a craze, or closes the chart, after a zoom by keyboard" {
  set_time_limit(3m)
  tab = open_page((1000, 700), is_paused: true)
  open_chart(tab, :hat)
  click_with(tab, "Look", Pixel(60, 400))
  tab.press("+")
  click_slowly(tab, "Start a craze")
  expect tab.texts(css(".craze")) == ["A craze for hats: 5:00 left"]

  tab.press_in(css("canvas"), "+")
  click_slowly(tab, "Close the chart")
  expect tab.count(css(".chart")) == 0
}

// Presses each button in turn, after each use of the keyboard. It slides off before letting go, so
// that nothing is clicked.
fn check_presses(tab: BrowserTab, buttons: [Text]) {
  for button in buttons {
    for key in ["+", "tab"] {
      tab.press_in(css("canvas"), key)
      box = tab.bounding_box(button)
      tab.point_at(button, box.width / 2.0, box.height / 2.0)
      before = tab.bounding_boxes(css("button, summary"))
      tab.pointer_down()
      wait(20ms)
      expect (button, key, tab.bounding_boxes(css("button, summary"))) == (button, key, before)
      tab.point_at(css("canvas"), 1.0, 1.0)
      tab.pointer_up()
    }
  }
}

type Panel = rates | card | key | chart

// Returns the buttons to try.
fn Panel.open(self, tab: BrowserTab) -> List<Text> {
  match self {
    :rates => [css("summary"), "Stock"]
    :card => {
      click_with(tab, "Look", Pixel(376, 564))
      ["Close"]
    }
    :key => {
      tab.click("Key")
      ["Close the key"]
    }
    :chart => {
      open_chart(tab, :hat)
      ["Start a craze", "Close the chart"]
    }
  }
}

test "in any window, no press on a button moves any button, whatever the keyboard last did" {
  set_time_limit(10m)
  tab = open_page(is_paused: true)
  buttons = each(Panel.all).open(tab)
  for (width, height) in windows {
    tab.resize(width, height)
    check_presses(tab, buttons)
  }
}
