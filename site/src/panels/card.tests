import test_tabs { BrowserTab, css, wait }
import ../helpers {
  Pixel, click_with, encloses, fits_in, open_chart, open_page, phone, touch_with, windows,
}

with test_tabs

// All of the card can be read, no other panel touches it, and the rates' heading is in reach.
fn check_card(tab: BrowserTab, window: (Int, Int)) {
  card = tab.bounding_box(css(".portrait"))
  expect (window, tab.bounding_box(css(".rates")).overlaps(card)) == (window, false)
  expect not tab.bounding_boxes(css(".hint, .buttons")).any(box => box.overlaps(card))
  expect fits_in(window, card) and fits_in(window, tab.bounding_box(css("summary")))
  expect tab.bounding_boxes(css(".portrait :is(h2, p, li)")).all(line => encloses(card, line))
  expect not tab.overflows_horizontally(css(".portrait li"))

  // Pointing fails at whatever is covered.
  tab.point_at(css("summary"), 20.0, 10.0)
}

test "on a phone, Femi's card keeps clear of the rates as it grows, and they go back afterward" {
  set_time_limit(3m)
  tab = open_page(phone, is_paused: true, has_touch: true)
  rates = tab.bounding_box(css(".rates"))
  touch_with(tab, "Look", Pixel(139, 337))
  expect tab.has_text(css(".portrait h2"), "Femi") and tab.count(css(".portrait li")) == 2
  check_card(tab, phone)

  for gift in ["Balloon", "Parasol", "Camera", "Crown"] { touch_with(tab, gift, Pixel(139, 337)) }
  expect tab.count(css(".portrait li")) == 6
  check_card(tab, phone)

  tab.tap("Close")
  wait(35ms)
  expect tab.is_visible("Balloon chart") and tab.bounding_box(css(".rates")) == rates
}

fn toggle_rates(tab: BrowserTab) {
  was_open = tab.is_visible("Balloon chart")
  tab.click(css("summary"))
  wait(35ms)
  expect tab.is_visible("Balloon chart") != was_open
}

test "in any window, no card overlaps the rates, whether they're folded or open" {
  set_time_limit(10m)
  tab = open_page(is_paused: true, has_touch: each(false, true))
  for (name, face) in [("Clove", Pixel(479, 558)), ("Zeke", Pixel(376, 564))] {
    tab.resize(1280, 800)
    click_with(tab, "Look", face)
    expect tab.has_text(css(".portrait h2"), name)
    if name == "Zeke" {
      for gift in ["Balloon", "Hat", "Parasol", "Crown"] { click_with(tab, gift, face) }
      expect tab.count(css(".portrait li")) == 6
    }

    for (width, height) in windows {
      tab.resize(width, height)
      wait(35ms)
      for _ in 0..2 {
        check_card(tab, (width, height))
        toggle_rates(tab)
      }
    }
  }
}

test "on a phone, each card folds the rates, which go back as they were whatever is done meanwhile" {
  set_time_limit(3m)
  tab = open_page(phone, is_paused: true)
  for was_open in [true, false] {
    rates = tab.bounding_box(css(".rates"))
    for toggles in [1, 0, 2] {
      click_with(tab, "Look", Pixel(139, 337))
      expect not tab.is_visible("Balloon chart")
      for _ in 0..toggles { toggle_rates(tab) }
      tab.click("Close")
      wait(35ms)
      expect tab.is_visible("Balloon chart") == was_open
        and tab.bounding_box(css(".rates")) == rates
    }

    toggle_rates(tab)
  }
}

test "the rates stay open beside a card, and fold only while the window is too narrow for both" {
  set_time_limit(3m)
  tab = open_page(is_paused: true)
  click_with(tab, "Look", Pixel(376, 564))
  for (width, height, is_open) in [
    (1280, 800, true), (390, 760, false), (667, 375, true), (740, 900, false), (761, 900, true),
  ] {
    tab.resize(width, height)
    wait(35ms)
    expect (width, tab.is_visible("Balloon chart")) == (width, is_open)
    check_card(tab, (width, height))
  }
}

test "a chart's cross still closes it when a card has folded its row away" {
  set_time_limit(3m)
  tab = open_page(phone, is_paused: true)
  open_chart(tab, :hat)
  click_with(tab, "Look", Pixel(139, 315))  // This is between the rates and the chart.
  expect not tab.is_visible("Hat chart")
  tab.click("Close the chart")
  tab.press("k")
  expect tab.count(css(".chart")) == 0 and tab.count(css(".legend")) == 1
}
