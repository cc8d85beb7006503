import test_tabs { BoundingBox, BrowserTab, css }
import ../helpers {
  encloses, fits_in, has_scared_a_thief, open_page, opening_world, phone, phone_sideways, pixel_of,
  start_a_craze, touch_at, windows,
}

with test_tabs

fn is_open(tab: BrowserTab) -> Bool { tab.count(css(".legend")) == 1 }

test "the key starts closed, and then shows and explains each sign" {
  set_time_limit(3m)
  tab = open_page()
  expect not is_open(tab)
  tab.click("Key")
  expect tab.count(css(".legend li svg")) == 7
  expect tab.texts(css(".legend li")) == [
    "Pale bananas on a tag are asked for, and not yet offered.",
    "Yellow bananas are on offer. Any extra sit on top of the tag.",
    "Red dots count the most offers that the thief will still refuse.",
    "A pink thread joins an owner to the monkey that has their thing.",
    "A red “!” marks an owner who's after a stolen thing.",
    "A ring under a tree keeps the crowd off, and grows as its gang wins.",
    "A sparkle marks a thing whose worth a craze is raising.",
  ]
}

test "in any window, all of the key can be read without scrolling, and the tools stay in reach" {
  set_time_limit(3m)
  tab = open_page()
  start_a_craze(tab, :spectacles)  // Its clock takes some of the room.
  tab.click("Key")
  for (width, height) in windows {
    tab.resize(width, height)

    // The crown's hint is one of the longest, and aiming adds another.
    tab.click("Crown")
    tab.press_in(css("canvas"), "left")
    panel = tab.bounding_box(css(".legend"))
    expect fits_in((width, height), panel)
    expect tab.bounding_boxes(css(".legend :is(h2, li)")).all(line => encloses(panel, line))
    expect not tab.overflows_horizontally(css(".legend, .legend li"))
    expect not tab.bounding_boxes(css(".craze, .hint, .buttons")).any(box => box.overlaps(panel))

    // Pointing fails at whatever is covered.
    for row in 1..=7 { tab.point_at(css(".legend li:nth-child({row})"), 60.0, 10.0) }
    tab.click("Clap")
    expect is_open(tab)
  }
}

test "on a phone, the key opens and closes by touch or by keyboard, and never claps" {
  set_time_limit(3m)
  tab = open_page(each(phone, phone_sideways), is_paused: true, has_touch: true)
  expect tab.attribute("Clap", "aria-pressed") == "true" and not is_open(tab)

  for closer in ["Key", "Close the key"] {
    tab.tap("Key")
    expect is_open(tab)
    tab.tap(closer)
    expect not is_open(tab)
  }

  expect tab.is_focused("Key")
  for (opener, closer) in [("enter", "enter"), ("space", "escape"), ("k", "k")] {
    tab.press(opener)
    expect is_open(tab)
    tab.press(closer)
    expect not is_open(tab)
  }

  // A touch on the key, over a thief, does nothing. The same touch claps once the key has gone.
  tab.tap("Key")
  panel = tab.bounding_box(css(".legend"))
  pixel = opening_world().monkeys
      .filter(monkey => monkey.loot() is not none)
      .map(thief => pixel_of(tab, thief.body.at))
      .first_where(at => encloses(panel, BoundingBox { x: at.x, y: at.y, width: 1.0, height: 1.0 }))
    else panic("the key covers a thief")
  tab.finger_down(css(".legend"), pixel.x - panel.x, pixel.y - panel.y)
  tab.finger_up()
  tab.tap("Close the key")
  expect not has_scared_a_thief(tab)

  touch_at(tab, pixel)
  expect has_scared_a_thief(tab)
}
