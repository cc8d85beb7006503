import test_tabs { BrowserTab, css, wait }
import ../helpers {
  Pixel, click_with, encloses, fits_in, look_at, open_chart, open_page, phone, run_for, touch_with,
  windows,
}

with test_tabs

// ## What a card says

fn doing(tab: BrowserTab) -> Text { tab.texts(css(".portrait p")).join("") }
fn facts(tab: BrowserTab) -> List<Text> { tab.texts(css(".portrait li")) }

test "a card says what each monkey or visitor of the opening scene is doing" {
  set_time_limit(3m)
  tab = open_page(is_paused: true)
  for (name, pixel, words) in [
    ("Juno", Pixel(241, 506), "Eating a banana."),
    ("Fig", Pixel(669, 557), "Watching Momo trade."),
    ("Bongo", Pixel(1029, 384), "Going after Bram's parasol."),
    ("Rosa", Pixel(516, 306), "Running for fruit."),
    ("Theo", Pixel(429, 446), "Pleading for the balloon."),
  ] {
    expect look_at(tab, pixel) == name and doing(tab) == words
  }
}

test "after a clap, the thief's card has it running, and the owner's has the loot on the grass" {
  set_time_limit(3m)
  tab = open_page(is_paused: true)
  click_with(tab, "Clap", Pixel(470, 565))
  expect look_at(tab, Pixel(479, 558)) == "Clove" and doing(tab) == "Running from the noise."
  expect look_at(tab, Pixel(483, 345)) == "Una"
  expect facts(tab).has("Camera: worth 8, worry 3, on the grass")
}

test "a monkey's card closes when it retires, and the baby in its place has seen no trade" {
  set_time_limit(3m)
  tab = open_page(is_paused: true)
  expect look_at(tab, Pixel(632, 635)) == "Ziggy"
  expect doing(tab) == "Waiting for an offer for Rosa's spectacles."
  run_for(tab, 20s)
  expect doing(tab) == "Retiring to the treetop."

  run_for(tab, 2s)
  expect tab.count(css(".portrait")) == 0
  expect tab.texts(css(".news li")).has("An elder has retired, and Ginger is born.")
  expect look_at(tab, Pixel(620, 556)) == "Ginger" and facts(tab) == ["Hasn't seen a trade yet."]
}

test "a visitor's card stays open while they go home and come back" {
  set_time_limit(3m)
  tab = open_page(is_paused: true)
  expect look_at(tab, Pixel(350, 660)) == "Mateo"
  for (time, words) in [(21s, "At home, and back soon."), (5s, "Strolling.")] {
    run_for(tab, time)
    expect tab.has_text(css(".portrait h2"), "Mateo") and doing(tab) == words
  }
}

test "a hat that's kept makes the news, and the cards follow it up the tree" {
  set_time_limit(3m)
  tab = open_page(is_paused: true)
  run_for(tab, 44s)
  expect tab.texts(css(".news li")).has("Biscuit refused 1 and kept Ines's hat.")
  expect look_at(tab, Pixel(235, 521)) == "Biscuit" and doing(tab) == "Hanging up Ines's hat."

  run_for(tab, 2s)
  expect look_at(tab, Pixel(126, 494)) == "Ines"
  expect facts(tab).has("Hat: worth 2, worry 5, up the Flame tree")
}

// ## Where a card goes

// All of the card can be read, no other panel touches it, and the rates' heading is in reach.
fn check_card(tab: BrowserTab, window: (Int, Int)) {
  card = tab.bounding_box(css(".portrait"))
  expect (window, tab.bounding_box(css(".rates")).overlaps(card)) == (window, false)
  expect not tab.bounding_boxes(css(".hint, .buttons")).any(box => box.overlaps(card))
  expect fits_in(window, card) and fits_in(window, tab.bounding_box(css("summary")))
  expect tab.bounding_boxes(css(".portrait :is(h2, p, li)")).all(line => encloses(card, line))
  expect not tab.overflows_horizontally(css(".portrait li"))

  // Pointing fails at whatever is covered.
  tab.point_at(css("summary"), 20.0, 10.0)
}

test "on a phone, Femi's card keeps clear of the rates as it grows, and they go back afterward" {
  set_time_limit(3m)
  tab = open_page(phone, is_paused: true, has_touch: true)
  rates = tab.bounding_box(css(".rates"))
  touch_with(tab, "Look", Pixel(139, 337))
  expect tab.has_text(css(".portrait h2"), "Femi") and tab.count(css(".portrait li")) == 2
  check_card(tab, phone)

  for gift in ["Balloon", "Parasol", "Camera", "Crown"] { touch_with(tab, gift, Pixel(139, 337)) }
  expect tab.count(css(".portrait li")) == 6
  check_card(tab, phone)

  tab.tap("Close")
  wait(35ms)
  expect tab.is_visible("Balloon chart") and tab.bounding_box(css(".rates")) == rates
}

fn toggle_rates(tab: BrowserTab) {
  was_open = tab.is_visible("Balloon chart")
  tab.click(css("summary"))
  wait(35ms)
  expect tab.is_visible("Balloon chart") != was_open
}

test "in any window, no card overlaps the rates, whether they're folded or open" {
  set_time_limit(10m)
  tab = open_page(is_paused: true, has_touch: each(false, true))
  for (name, face) in [("Clove", Pixel(479, 558)), ("Zeke", Pixel(376, 564))] {
    tab.resize(1280, 800)
    click_with(tab, "Look", face)
    expect tab.has_text(css(".portrait h2"), name)
    if name == "Zeke" {
      for gift in ["Balloon", "Hat", "Parasol", "Crown"] { click_with(tab, gift, face) }
      expect tab.count(css(".portrait li")) == 6
    }

    for (width, height) in windows {
      tab.resize(width, height)
      wait(35ms)
      for _ in 0..2 {
        check_card(tab, (width, height))
        toggle_rates(tab)
      }
    }
  }
}

test "on a phone, each card folds the rates, which go back as they were whatever is done meanwhile" {
  set_time_limit(3m)
  tab = open_page(phone, is_paused: true)
  for was_open in [true, false] {
    rates = tab.bounding_box(css(".rates"))
    for toggles in [1, 0, 2] {
      click_with(tab, "Look", Pixel(139, 337))
      expect not tab.is_visible("Balloon chart")
      for _ in 0..toggles { toggle_rates(tab) }
      tab.click("Close")
      wait(35ms)
      expect tab.is_visible("Balloon chart") == was_open
        and tab.bounding_box(css(".rates")) == rates
    }

    toggle_rates(tab)
  }
}

test "on a phone, the rates fold and unfold in the very frame that a card comes and goes" {
  set_time_limit(3m)
  tab = open_page(phone, is_paused: true)
  always(
    () => tab.is_visible("Balloon chart") == (tab.count(css(".portrait")) == 0),
    () => {
      expect look_at(tab, Pixel(139, 337)) == "Femi"
      tab.click("Close")
      wait(35ms)
    },
  )
}

test "the rates stay open beside a card, and fold only while the window is too narrow for both" {
  set_time_limit(3m)
  tab = open_page(is_paused: true)
  click_with(tab, "Look", Pixel(376, 564))
  for (width, height, is_open) in [
    (1280, 800, true), (390, 760, false), (667, 375, true), (740, 900, false), (761, 900, true),
  ] {
    tab.resize(width, height)
    wait(35ms)
    expect (width, tab.is_visible("Balloon chart")) == (width, is_open)
    check_card(tab, (width, height))
  }
}

test "a chart's cross still closes it when a card has folded its row away" {
  set_time_limit(3m)
  tab = open_page(phone, is_paused: true)
  open_chart(tab, :hat)
  click_with(tab, "Look", Pixel(139, 315))  // This is between the rates and the chart.
  expect not tab.is_visible("Hat chart")
  tab.click("Close the chart")
  tab.press("k")
  expect tab.count(css(".chart")) == 0 and tab.count(css(".legend")) == 1
}
