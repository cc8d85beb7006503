// The example in README.md, step by step.
import test_tabs { BrowserTab, becomes_true, css, wait }
import ./helpers { click_at, open_chart, open_page, opening_world, pixel_of }

with test_tabs

fn crown_row(tab: BrowserTab) -> Text { tab.texts(css("tbody tr"))[5] }

fn has_news(tab: BrowserTab, ending: Str) -> Bool {
  tab.texts(css(".news li")).any(headline => headline.ends_with(ending))
}

// The price of each dot on the chart, oldest first.
fn ransoms_in(tab: BrowserTab) -> List<F64> {
  frame = tab.bounding_box(css(".drawing"))
  tab.bounding_boxes(css(".drawing circle"))
    .map(dot => ((frame.y + frame.height - dot.y - dot.height / 2.0) / frame.height * 12.0).round())
}

test "ten crowns are soon stolen and ransomed, and the chart shows their price being found" {
  set_time_limit(10m)
  tab = open_page()
  tab.set_frame_rate(12)
  tab.click("Crown")
  for visitor in opening_world().visitors.filter(visitor => visitor.presence == 1)[..10] {
    click_at(tab, pixel_of(tab, visitor.middle()))
  }

  wait(100ms)
  expect crown_row(tab) == "Crown ? ? ? 0 of 10"
  expect becomes_true(30s, () => has_news(tab, "'s crown!"))
  expect becomes_true(30s, () => has_news(tab, "'s crown."))
  expect not crown_row(tab).starts_with("Crown ? ? ?")

  open_chart(tab, :crown)
  tab.click("Faster")
  wait(2m)
  prices = ransoms_in(tab)
  expect 15 <= prices.size <= 30
  expect prices[0] <= 6.0 and prices.any(price => price >= 9.0)
}
