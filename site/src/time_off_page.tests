// Marking a day's time off, and what that adds to the pay and to the missing approvals.
import test_tabs { css, open_tab }
import ./rules/helpers as sheets { filled, sep, with_paid_time_off }
import ./rules/time_off { Mark }
import ./views/helpers { due, mark_day, open_with, summary, verdict }

with test_tabs

test "paid time off adds to Basic pay's hours and amount, with no premium, and isn't work" {
  tab = open_with(with_paid_time_off())
  expect summary(tab, "Thu 3 Sep") == "22:00–02:00 4h Paid leave · 4h off"
  expect summary(tab, "Mon 7 Sep") == "Paid holiday · 8h off"
  expect [due(tab, :basic), due(tab, :night)] == [("88h", "₱13,200.00"), ("67h", "₱1,005.00")]
  expect verdict(tab)[1..] == ["76h", "0h", "0"]

  for day in ["Thu 3 Sep", "Mon 7 Sep"] { mark_day(tab, day, "Unmarked") }
  expect due(tab, :basic) == ("76h", "₱11,400.00")
}

test "leave with no approver is still due, and its approval is missing until she gives one" {
  tab = open_with(filled(marks: [(sep(3), Mark { kind: :leave })]))
  expect verdict(tab) == ["These shifts should pay ₱14,250.00.", "80h", "0h", "1"]
  expect summary(tab, "Thu 3 Sep") == "Paid leave · 8h off No approval"
  tab.click("Claim")
  expect tab.is_visible("8h of paid leave on Thu 3 Sep. It's counted in what's due.")

  mark_day(tab, "Thu 3 Sep", "Paid leave", approver: "Joy")
  expect verdict(tab) == ["These shifts should pay ₱14,250.00.", "80h", "0h", "0"]
  tab.click("Claim")
  expect tab.is_visible("The leave of Thu 3 Sep: Joy")
}

test "a marked day shows its mark and length, and is neither offered for filling nor warned of" {
  tab = open_tab("/")
  warning = "You were rostered but have no times for Mon 31 Aug."
  mark_day(tab, "Mon 31 Aug", "Unpaid")
  expect summary(tab, "Mon 31 Aug") == "Unpaid · 8h off"
  expect not tab.is_visible("Fill 1 empty day from the roster")
  tab.click("Claim")
  expect not tab.is_visible(warning)

  tab.click("Undo")
  expect tab.is_visible(warning) and summary(tab, "Mon 31 Aug") == "No times entered 8h off"
  expect tab.is_visible("Fill 1 empty day from the roster")
}

test "the time off follows what's typed, and its mark outlasts “I didn't work”" {
  tab = open_tab("/")
  tab.click("Edit Wed 19 Aug")
  tab.type("Worked to", "05:30")
  expect tab.screen().contains("Of this day's normal 8h, you had 1h 30m off.")
  tab.type("Mark it as", "Paid leave")
  tab.type("Leave approved by", "Joy")
  tab.click("I didn't work")
  tab.click("Save day")
  expect summary(tab, "Wed 19 Aug").starts_with("Paid leave · 8h off")

  tab.click("Edit Wed 19 Aug")
  expect (tab.value("Leave approved by"), tab.value("Approved by")) == ("Joy", "")
}

test "only a workday can be marked, going by approved swaps, and a rest day keeps its mark" {
  tab = open_tab("/")
  for (day, is_workday) in [("Fri 21 Aug", false), ("Sat 22 Aug", true), ("Sun 23 Aug", false)] {
    tab.click("Edit {day}")
    expect tab.is_visible("Mark it as") == is_workday
    tab.click("Cancel")
  }

  mark_day(tab, "Mon 31 Aug", "Paid holiday")
  for shown in ["", "Paid holiday · 8h off"] {
    tab.click("Edit Mon 31 Aug")
    tab.click(css("dialog input[type=checkbox]"))
    expect tab.screen().contains("is kept, but counts for nothing") == shown.is_empty()
    tab.click("Save day")
    expect summary(tab, "Mon 31 Aug").starts_with(shown)
      and summary(tab, "Mon 31 Aug").is_empty() == shown.is_empty()
  }
}
