// What the page shows for a line that paid nothing.
import test_tabs { css, open_tab }
import ./rules/helpers as sheets {
  approved_leave, filled, letter_of, salaried, sep, with_paid_time_off, with_payslip,
}
import ./rules/payslip { Entry }
import ./views/helpers { basic_steps, enter, open_with, start_claim, verdict }

with test_tabs

test "a night differential of nothing is marked in the chart, the stretches, the CSV and the claim" {
  tab = open_tab("/")
  start_claim(tab, "2026-09-01", "2026-09-15", pay: "26,100", basis: "a month")
  tab.click("Fill 11 empty days from the roster")
  tab.click("Payslip")
  enter(tab, "Basic pay hours", "88")
  enter(tab, "Basic pay amount", "13,200")
  enter(tab, "Night differential hours", "0")
  enter(tab, "Night differential amount", "0")
  expect tab.texts(css(".headline")) == ["The payslip appears to be ₱1,155.00 short."]
  expect tab.texts(css(".verdict dd")) == ["88h", "77h", "0"]

  tab.click("Shifts")
  expect tab.texts(css(".summary .alarm")) == List<Text>.filled(11, "7h underpaid")
  expect tab.count(css(".track .underpaid")) == 33

  // A shift's fourth stretch is 06:00–07:00, which isn't night.
  tab.click("Stretches")
  notes: List<Text> = ["Appears underpaid", "Appears underpaid", "Appears underpaid", ""]
  expect tab.texts(css("td:nth-child(6)"))[..4] == notes
  tab.click("Download all as CSV")
  rows = tab.downloads()[0].body.utf8_lossy().lines()
  expect rows[1..].map(row => copy (row.cut_last(',').1 else "none"))
    == List.filled(11, notes).flat_map(it => it)

  tab.click("Claim")
  expect tab.count(css(".hours")) == 11
  expect tab.texts(css(".hours"))[0]
    == "Tue 1 Sep 22:00–00:00; Wed 2 Sep 00:00–02:00, 03:00–06:00 7h left off this line, due at 10% ₱105.0000"
}

test "by the hour, an empty Basic pay line names paid time off too, as does one that isn't traced" {
  var sheet = with_paid_time_off()
  sheet.payslip[:basic] = Entry { amount: 0 }
  tab = open_with(sheet)
  expect verdict(tab)[1..3] == ["76h", "88h"]
  tab.click("Claim")
  expect tab.texts(css(".hours b"))[10..] == ["Thu 3 Sep", "Mon 7 Sep"]

  sheet.payslip[:basic] = Entry { amount: 13_111 }
  expect letter_of(sheet)
    .text()
    .contains("07:00; 4h of paid leave on Thu 3 Sep; 8h of paid holiday on Mon 7 Sep.")
}

test "an empty salary has its sum in place of its hours, and one that isn't traced points to it" {
  tab = open_with(with_payslip(salaried(filled(marks: [(sep(3), approved_leave)])), [
    (:basic, Entry { minutes: 88 * 60, amount: 0 }),
    (:night, Entry { minutes: 70 * 60, amount: 1_050 }),
  ]))
  expect verdict(tab) == ["The payslip appears to be ₱13,050.00 short.", "80h", "0h", "0"]
  tab.click("Claim")
  expect tab.texts(css(".difference p")) == [
    "Due: ₱13,050.00. On the payslip: ₱0.00.",
    "Salary half of ₱26,100.00 a month ₱13,050.0000",
    "Thu 3 Sep 8h of paid leave, which the salary covers ₱0.0000",
    "Total rounded once, to ₱13,050.00 ₱13,050.0000",
  ]
  expect tab.count(css(".caveat")) == 0 and not tab.is_visible("How Basic pay adds up")

  tab.click("Payslip")
  enter(tab, "Less absences and lateness", "77")
  expect basic_steps(tab).size == 3
  expect tab.is_visible(
    "This couldn't be traced to particular hours. See how Basic pay adds up, below."
  )
}
