import test_tabs { css }
import ../helpers { open_page, opening_world }
import ./report

with test_tabs

test "the table shows each gang's rates, and a question mark for what nobody has traded" {
  set_time_limit(3m)
  tab = open_page(is_paused: true)
  rows = report.rates(opening_world()).map(rate => {
    figures = [rate.flame, rate.jacaranda, rate.cassia].map(
      figure => figure.map(price => "{price}") else "?"
    )
    "{rate.kind.label} {figures.join(" ")} {rate.held}"
  })

  expect tab.texts(css("tbody tr")) == rows
  expect rows[5] == "Crown ? ? ? 0 of 0"
}
