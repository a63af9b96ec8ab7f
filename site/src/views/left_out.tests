import test_tabs { BrowserTab, css }
import ../rules/helpers as sheets {
  filled, nothing, right_basic, right_night, sep, stayed_on, with_payslip,
}
import ../rules/lines { Line }
import ../rules/payslip { Entry }
import ../rules/read_back
import ./helpers { enter, open_part, open_with }

with test_tabs

fn heights(tab: BrowserTab) -> List<F64> {
  [320, 353, 481, 737, 1217].flat_map(width => {
    tab.resize(width, 800)
    [
      tab.bounding_box(css(".verdict .left-out")).height,
      tab.bounding_box(css(".totals + .left-out")).height,
    ]
  })
}

test "at any width, the longest warning takes no more room than none" {
  set_time_limit(120s)
  tab = open_part("Payslip")
  before = heights(tab)
  for line in Line.all.filter(it => it != :rest_day) { enter(tab, "{line.label} amount", "") }
  expect tab.has_text(
    css(".verdict"),
    "basic pay, night differential, overtime, special day, regular holiday",
  )
  expect heights(tab) == before
}

test "a balance that leaves out basic pay says so, until that's entered" {
  tab = open_with(with_payslip(filled(shifts: [stayed_on(sep(1), 120)]), [
    right_night,
    (:overtime, nothing),
  ]))
  warning = "No amount was entered for basic pay, so it isn't counted. The real difference may be larger or smaller."
  expect tab.texts(css(".headline")) == ["The payslip appears to be ₱375.00 short."]
  expect tab.texts(css(".verdict .left-out")) == [warning]

  tab.click("Claim")
  request = "By my records, the lines that I checked should come to ₱1,530.00, and the payslip has ₱1,155.00. {warning} Please review the differences below and pay the remaining ₱375.00."
  expect tab.texts(css(".request")) == [request]
  tab.click("Copy as text")
  expect tab.copied()?.contains(request) == true

  tab.click("Payslip")
  enter(tab, "Basic pay hours", "90")
  enter(tab, "Basic pay amount", "13,500")
  expect tab.texts(css(".headline")) == ["The payslip appears to be ₱75.00 short."]
  tab.click("Claim")
  expect not tab.screen().contains("larger or smaller")
}

test "the total isn't called right while a line is left out of it" {
  tab = open_with(with_payslip(filled(), [right_basic, (:night, Entry { minutes: 0 })]))
  expect tab.texts(css(".headline")) == ["What you entered balances, but some lines differ."]
  warning = "No amount was entered for night differential, so it isn't counted. The real difference may be larger or smaller."
  expect tab.texts(css(".verdict .left-out")) == [warning]
  tab.click("Claim")
  expect tab.texts(css(".request"))[0].ends_with("{warning} No money is claimed.")
}

test "with no amounts at all, there's no balance and no warning" {
  tab = open_with(with_payslip(filled(), [
    (:basic, Entry { minutes: 88 * 60 }),
    (:night, Entry { minutes: 0 }),
  ]))
  expect tab.texts(css(".headline")) == ["These shifts should pay ₱14,355.00."]
  tab.click("Claim")
  expect not tab.screen().contains("larger or smaller")
  tab.click("Payslip")
  expect not tab.screen().contains("larger or smaller")
  expect tab.texts(css(".totals dd")).last() == "—"
}

test "every place that gives the balance warns of just the lines that it leaves out" {
  set_time_limit(180s)
  sheet = read_back.with_blanks(9 * each(0..11))
  tab = open_with(sheet)
  for (part, place) in [
    ("Shifts", ".verdict .left-out"),
    ("Payslip", ".totals + .left-out"),
    ("Claim", ".request"),
  ] {
    tab.click(part)
    expect read_back.warned_of(tab.texts(css(place)).join(" ")) == read_back.left_out(sheet)
  }
}
