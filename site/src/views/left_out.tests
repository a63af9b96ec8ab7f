import test_tabs { BrowserTab, css }
import ../rules/lines { Line }
import ./helpers { enter, open_part }

with test_tabs

fn heights(tab: BrowserTab) -> List<F64> {
  [320, 353, 481, 737, 1217].flat_map(width => {
    tab.resize(width, 800)
    [
      tab.bounding_box(css(".verdict .left-out")).height,
      tab.bounding_box(css(".totals + .left-out")).height,
    ]
  })
}

test "at any width, the longest warning takes no more room than none" {
  set_time_limit(120s)
  tab = open_part("Payslip")
  before = heights(tab)
  for line in Line.all.filter(it => it != :rest_day) { enter(tab, "{line.label} amount", "") }
  expect tab.has_text(
    css(".verdict"),
    "basic pay, night differential, overtime, special day, regular holiday",
  )
  expect heights(tab) == before
}
