import test_tabs { BrowserTab, css, open_tab, role }
import ../rules/example
import ../rules/helpers as sheets { aug }
import ../rules/payslip { Entry }
import ../rules/sheet { Sheet }
import ./helpers { amounts_due, enter, mark_day, open_with, saved, start_claim, summary }

with test_tabs

test "a claim can be made from nothing" {
  tab = open_tab("/")
  expect tab.is_visible("Start my own claim")
  start_claim(tab, "2026-11-23", "2026-12-07")
  expect tab.texts(css(".headline")) == ["Enter your shifts to see what they should pay."]
  expect not tab.is_visible("Start my own claim")

  // Bonifacio Day has the first 2 hours of one shift, and 8 December has the last 6 of another.
  tab.click("Fill 11 empty days from the roster")
  expect amounts_due(tab) == ["₱8,800.00", "₱805.00", "₱0.00", "₱0.00", "₱180.00", "₱200.00"]
  enter(tab, "Special day amount", "0")
  tab.click("Claim")
  expect tab.texts(css(".paper dd")) == ["Ana Cruz", "Payroll", "23 Nov to 7 Dec 2026"]
  expect tab.texts(css(".hours b")) == ["Tue 8 Dec 00:00–02:00, 03:00–07:00"]
}

test "her next claim keeps her rules, and Undo brings the last one back" {
  tab = open_tab("/")
  start_claim(tab, "2026-11-23", "2026-12-07")
  tab.click("Fill 11 empty days from the roster")
  tab.click("Pay rules")
  enter(tab, "Night differential", "20")
  start_claim(tab, "2026-12-01", "2026-12-01")
  tab.click("Fill 1 empty day from the roster")
  expect amounts_due(tab)[1] == "₱140.00"

  tab.click("Undo")
  tab.click("Undo")
  expect tab.texts(css(".verdict dd"))[0] == "88h"
}

test "a period that's backward or too long is refused" {
  tab = open_tab("/")
  start_claim(tab, "2026-11-23", "2026-11-22")
  expect tab.texts(role(:alert)) == ["The period can't end before it begins."]
  tab.type("Last day", "2026-12-24")
  tab.click("Start")
  expect tab.texts(role(:alert)) == ["A pay period can have up to 31 days."]
  tab.type("Last day", "2026-12-23")
  tab.type("Basic pay in pesos", "")
  tab.click("Start")
  expect tab.texts(role(:alert)) == ["Enter your basic pay, such as 28,000."]
}

test "shortening the period sets shifts aside without losing them" {
  tab = open_tab("/")
  for (last, worked) in [("2026-08-18", "17h 30m"), ("2026-08-31", "92h 45m")] {
    tab.click("Change details")
    tab.type("Last day", last)
    tab.click("Save details")
    expect tab.texts(css(".verdict dd"))[0] == worked
  }
}

fn change_details(tab: BrowserTab, field: Str, text: Str) {
  tab.click("Change details")
  tab.type(field, text)
  tab.click("Save details")
}

test "the example becomes hers once it has her name, and keeps only what she changed" {
  tab = open_tab("/")
  tab.click("Edit Tue 18 Aug")
  tab.type("Worked to", "09:00")
  tab.click("Save day")
  tab.click("Payslip")
  enter(tab, "Overtime amount", "900")
  before = saved(tab)

  change_details(tab, "Your name", "Ana Cruz")
  expect not tab.is_visible("Start my own claim")
  after = saved(tab)
  expect after.timesheet.shifts.values() == [before.timesheet.shifts[aug(18)]]
  expect after.payslip.map((line, entry) => (line, entry))
    == [(:overtime, Entry { minutes: 210, amount: 900 })]
  expect after.roster.swaps.is_empty() and tab.texts(css(".verdict dd"))[0] == "10h"
  expect tab.is_visible(
    "This claim is now yours, so what you hadn't changed in the example was removed: 10 shifts, 2 swaps, 5 payslip lines, the employer. Undo brings it back."
  )

  tab.click("Undo")
  expect saved(tab) == before and tab.is_visible("Start my own claim")
}

test "with her own period and pay, her days aren't compared with the example's payslip" {
  tab = open_tab("/")
  tab.click("Change details")
  tab.type("Your name", "Ana Cruz")
  tab.type("First day", "2026-09-01")
  tab.type("Last day", "2026-09-15")
  tab.type("Basic pay in pesos", "26,100")
  tab.click("Save details")
  tab.click("Fill 11 empty days from the roster")
  expect tab.texts(css(".headline")) == ["These shifts should pay ₱14,355.00."]
}

test "changing the example's pay removes nothing, and nor does renaming a claim that's hers" {
  (is_example, field) = each((true, "Basic pay in pesos"), (false, "Your name"))
  tab = open_with(Sheet { ..example.sheet(), is_example })
  change_details(tab, field, "30000")
  after = saved(tab)
  expect after.is_example == is_example and not tab.screen().contains("was removed")
  expect after.timesheet == example.sheet().timesheet
  expect after.roster == example.sheet().roster and after.payslip == example.sheet().payslip
}

fn addressee(tab: BrowserTab) -> Text {
  tab.click("Claim")
  tab.texts(css(".paper dd"))[1]
}

test "her name clears the example's employer and keeps her mark, and one Undo brings it back" {
  tab = open_tab("/")
  mark_day(tab, "Mon 31 Aug", "Unpaid")
  before = saved(tab)
  change_details(tab, "Your name", "Ana Cruz")
  expect summary(tab, "Mon 31 Aug") == "Unpaid · 8h off"
  expect addressee(tab) == "Payroll" and not tab.screen().contains("Northlight")

  tab.click("Undo")
  expect saved(tab) == before and addressee(tab) == "Payroll, Northlight Support Services"
}

test "an employer that she typed is kept, whether that was before her name or with it" {
  tab = open_tab("/")
  if each(true, false) { change_details(tab, "Employer", "Acme") }
  tab.click("Change details")
  tab.type("Employer", "Acme")
  tab.type("Your name", "Ana Cruz")
  tab.click("Save details")
  expect tab.screen().contains("6 payslip lines. Undo") and addressee(tab) == "Payroll, Acme"
}

test "her next claim has none of the last one's marks" {
  tab = open_with(Sheet { ..example.sheet(), is_example: each(true, false) })
  mark_day(tab, "Mon 31 Aug", "Paid leave")
  start_claim(tab, "2026-08-16", "2026-08-31")
  expect saved(tab).marks.is_empty()
}
