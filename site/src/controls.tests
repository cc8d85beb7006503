import test_tabs { css }
import ./helpers { open_page }

with test_tabs

test "a button or a key chooses a tool, and the hint says what it does" {
  set_time_limit(3m)
  tab = open_page()
  tab.click("Hat")
  expect tab.texts(css(".hint")) == ["Tap a visitor to give them a hat and put them at ease."]
  tab.press("3")
  expect tab.texts(css("button[aria-pressed=true]")) == ["Stock"]
}

test "the hint for each gift, and for no other tool, says that it puts the visitor at ease" {
  for tool in tools {
    expect tool.hint().contains("put them at ease") == (tool is :give(_))
  }
}
