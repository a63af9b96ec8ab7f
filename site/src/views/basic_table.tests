import test_tabs { css, open_tab }
import ../rules/helpers as sheets { salaried, sep, unfilled, with_paid_time_off }
import ../rules/payslip { Entry }
import ./helpers { basic_steps, open_with }

with test_tabs

test "by the hour, Basic pay is added up only if there's paid time off" {
  expect basic_steps(open_tab("/")).is_empty()
  var sheet = with_paid_time_off()
  sheet.timesheet.remove(sep(8))
  sheet.payslip[:basic] = Entry { minutes: 72 * 60 }
  sheet.payslip[:night] = Entry { minutes: 60 * 60 }
  tab = open_with(sheet)
  expect basic_steps(tab) == [
    "Worked: 68h at 100% (₱10,200.0000)",
    "Thu 3 Sep: 4h of paid leave (₱600.0000)",
    "Mon 7 Sep: 8h of paid holiday (₱1,200.0000)",
    "Tue 8 Sep: 8h of unpaid time off (₱0.0000)",
    "Total: rounded once, to ₱12,000.00 (₱12,000.0000)",
  ]
  tab.click("Stretches")
  expect tab.texts(css(".basic-sum td:has(.danger)"))
    == ["Mon 7 Sep: 8h of paid holiday Appears underpaid"]
}

test "a salary that's all lost shows what keeps it at zero" {
  expect basic_steps(open_with(salaried(unfilled())))[12..] == [
    "Added back: Basic pay never goes below zero (₱150.0000)",
    "Total: rounded once, to ₱0.00 (₱0.0000)",
  ]
}
