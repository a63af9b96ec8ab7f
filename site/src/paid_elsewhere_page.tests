// Hours that payroll paid, but printed on the wrong line.
import test_tabs { BrowserTab, css, wait }
import ./rules/helpers as sheets { approved_leave, daily, filled, sep, with_payslip, worked }
import ./rules/money { Amount }
import ./rules/payslip { Entry }
import ./rules/sheet { Sheet }
import ./views/helpers { enter, open_with, short_by, summary, traced, verdict }

with test_tabs

// Sunday the 13th is worth 1,560, and payroll printed it under Overtime.
fn under_overtime(amount: Amount, has_hours: Bool) -> Sheet {
  var sheet = daily(filled(shifts: [worked(sep(13), "22:00-06:00")]))
  sheet.payslip[:basic] = Entry { amount: 13_200 }
  sheet.payslip[:night] = Entry { amount: 1_311 }
  sheet.payslip[:overtime] = Entry { minutes: if has_hours { 8 * 60 } else { none }, amount }
  sheet.payslip[:rest_day] = Entry { minutes: if has_hours { 0 } else { none }, amount: 0 }
  sheet.payslip[:special] = Entry { amount: 0 }
  sheet.payslip[:regular] = Entry { amount: 0 }
  sheet
}

// How many marks of underpaid hours the rows, the chart, Stretches and the CSV each have.
fn marks(tab: BrowserTab) -> List<Int> {
  var counts: List<Int> = [tab.count(css(".summary .alarm")), tab.count(css(".track .underpaid"))]
  tab.click("Stretches")
  tab.type(css("input[type=search]"), "Rest day")
  wait(1s)
  expect tab.count(css("tbody tr")) == 2
  counts.push(tab.texts(css("td")).count(it => it.contains("underpaid")))
  tab.click("Download all as CSV")
  counts + [tab.downloads()[0].body.utf8_lossy().lines().count(it => it.contains("underpaid"))]
}

test "a rest day that was paid in full under Overtime is named, but isn't underpaid" {
  tab = open_with(under_overtime(1_560, each(true, false)))
  expect tab.texts(css(".headline")) == ["The total is right, but some lines differ."]
  expect tab.texts(css(".verdict dd"))[1] == "0h"
  expect marks(tab) == [0, 0, 0, 0]
  tab.click("Claim")
  expect tab.texts(css(".difference h3"))
    == ["1. Overtime ₱1,560.00 over", "2. Rest day ₱1,560.00 short"]
  expect tab.texts(css(".hours b")) == ["Sun 13 Sep 22:00–00:00; Mon 14 Sep 00:00–06:00"]
}

test "one that was paid too little there is still underpaid" {
  tab = open_with(under_overtime(1_500, true))
  expect tab.texts(css(".headline")) == ["The payslip appears to be ₱60.00 short."]
  expect tab.texts(css(".verdict dd"))[1] == "8h"
  expect marks(tab) == [1, 2, 2, 2]
}

test "Basic pay that was paid in full on another line leaves its leave unmarked too" {
  tab = open_with(with_payslip(daily(filled(marks: [(sep(3), approved_leave)])), [
    (:basic, Entry { amount: 0 }),
    (:night, Entry { amount: 1_050 }),
    (:regular, Entry { amount: 13_200 }),
  ]))
  (headline, time, named) = traced(tab)
  expect (headline, time) == ("The total is right, but some lines differ.", "0h")
  expect named.size == 11 and named[10] == "Thu 3 Sep"
  expect summary(tab, "Thu 3 Sep") == "Paid leave · 8h off"
  tab.click("Stretches")
  expect tab.count(css(".step")) == 3 and tab.count(css(".basic-sum .danger")) == 0

  tab.click("Payslip")
  enter(tab, "Regular holiday amount", "13,000")
  expect verdict(tab)[..3] == [short_by("200.00"), "80h", "88h"]
  tab.click("Stretches")
  expect tab.texts(css(".basic-sum td:has(.danger)"))
    == ["Thu 3 Sep: 8h of paid leave Appears underpaid"]
}
