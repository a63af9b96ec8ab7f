import test_tabs { css, role }
import ../rules/clock
import ../rules/drawn
import ../rules/helpers as sheets { dec, filled, hours, salaried, sep, unfilled }
import ./helpers { amounts_due, due, mark_day, open_part, open_with, summary, verdict }

with test_tabs

test "taking a swap's approval away makes Saturday a rest day again" {
  tab = open_part("Roster")
  tab.click("Edit the swap of Fri 21 Aug")
  tab.type("Approved by", " ")
  tab.click("Save swap")
  expect tab.texts(css(".swaps li")) == [
    "Fri 21 Aug 2026 for Sat 22 Aug 2026, with Paolo Waiting for approval",
    "Mon 31 Aug 2026 for Sat 5 Sep 2026, with Bea Waiting for approval",
  ]
  expect tab.texts(css(".verdict dd"))[2] == "4"
  expect amounts_due(tab)[3] == "₱2,510.34"
}

test "an approved swap of hours puts the old ones outside the roster" {
  tab = open_part("Roster")
  tab.click("Add a swap")
  tab.type("What you swapped", "My hours for a colleague's")
  tab.type("Day", "2026-08-17")
  tab.type("New hours from", "7pm")
  tab.type("New hours to", "4am")
  tab.type("Approved by", "Joy")
  tab.click("Save swap")
  expect tab.texts(css(".swaps li"))[0] == "Mon 17 Aug 2026 to 19:00–04:00 Approved by Joy"
  tab.click("Claim")
  expect tab.has_text(
    css(".paper"),
    "3h outside the roster in the shift of Mon 17 Aug (Tue 18 Aug 04:00–07:00)",
  )
}

test "a saved swap of hours leaves Saturday a rest day, which is filled from the roster" {
  var sheet = unfilled(first: sep(5), last: sep(5))
  sheet.roster.swaps = [
    Swap { day: sep(5), trade: :hours(hours("22:00-07:00")), approved_by: "Joy" },
  ]
  tab = open_with(sheet)
  expect tab.texts(css("li.day .name small")) == ["Rest day · Swapped"]
  expect tab.texts(css("li.day .summary")) == ["No times entered"]

  tab.click("Fill 1 empty day from the roster")
  expect tab.texts(css(".headline")) == ["These shifts should pay ₱1,696.50."]
  expect tab.texts(css(".verdict dd")) == ["8h", "0h", "0"]

  tab.click("Edit Sat 5 Sep")
  expect tab.is_visible(
    "That's before your approved swap, which makes this 22:00–07:00. It's still a rest day."
  )
}

test "a swap needs two different days that no other swap has" {
  tab = open_part("Roster")
  tab.click("Add a swap")
  tab.click("Save swap")
  expect tab.texts(role(:alert)) == ["Choose the day that you swapped."]
  tab.type("Day", "2026-08-17")
  for (other, problem) in [
    ("2026-08-17", "Choose two different days."),
    ("2026-08-22", "Sat 22 Aug is already in another swap."),
    ("1926-08-23", "Check the year of the day that you swapped it for."),
  ] {
    tab.type("Swapped for", other)
    tab.click("Save swap")
    expect tab.texts(role(:alert)) == [problem]
  }

  // The field itself refuses a half-typed year, so the date that it had before isn't saved.
  tab.type("Swapped for", "2026-08-23")
  tab.type("Swapped for", "0202-08-23")
  tab.click("Save swap")
  expect tab.count(css("input:invalid")) == 1

  tab.click("Cancel")
  expect tab.count(css(".swaps li")) == 2
}

test "swaps can be removed" {
  tab = open_part("Roster")
  tab.click("Remove the swap of Fri 21 Aug")
  tab.click("Remove the swap of Mon 31 Aug")
  expect tab.is_visible("There are no swaps.")
}

test "removing a swap leaves the other" {
  tab = open_part("Roster")
  tab.click("Remove the swap of Mon 31 Aug")
  expect tab.texts(css(".swaps li"))
    == ["Fri 21 Aug 2026 for Sat 22 Aug 2026, with Paolo Approved by Joy Tan"]
}

test "a swap in the wrong year shows its year, and is marked until it's corrected" {
  tab = open_with(unfilled(first: dec(16), last: dec(31)))
  tab.click("Roster")
  tab.click("Add a swap")
  tab.type("Approved by", "Joy")
  for (day, other, shown) in [
    (
      "2027-12-18",
      "2027-12-19",
      "Sat 18 Dec 2027 for Sun 19 Dec 2027 Approved by Joy Not in this claim",
    ),
    ("2026-12-18", "2026-12-19", "Fri 18 Dec 2026 for Sat 19 Dec 2026 Approved by Joy"),
    ("2026-12-31", "2027-01-02", "Thu 31 Dec 2026 for Sat 2 Jan 2027 Approved by Joy"),
  ] {
    tab.type("Day", day)
    tab.type("Swapped for", other)
    tab.click("Save swap")
    expect tab.texts(css(".swaps li")) == [shown]
    tab.click(css(".swaps button[aria-label^=Edit]"))
  }
}

test "a waiting swap's effect has the time off that it would end, and then leave counts for nothing" {
  var sheet = salaried(filled())
  sheet.timesheet.remove(sep(15))
  sheet.roster.swaps = [Swap { day: sep(15), trade: :days(sep(19)) }]
  tab = open_with(sheet)
  expect due(tab, :basic).1 == "₱11,850.00"
  tab.click("Claim")
  expect tab.has_text(css(".paper"), "approving it would raise what's due by ₱1,200.00.")

  mark_day(tab, "Tue 15 Sep", "Paid leave")
  tab.click("Roster")
  tab.click("Edit the swap of Tue 15 Sep")
  tab.type("Approved by", "Joy")
  tab.click("Save swap")
  expect due(tab, :basic).1 == "₱13,050.00"
    and summary(tab, "Tue 15 Sep") == ""
    and verdict(tab)[3] == "0"
}

test "Roster gives each swap's years, and marks just those that the claim doesn't list" {
  set_time_limit(180s)

  // The last swap is on the day after the period, which only rest days by the calendar can reach.
  var sheet = drawn.sheet(each(0..30))
  after = sheet.period.last + 1
  sheet.roster.swaps.retain(swap => not swap.touches(after))
  sheet.roster.swaps.push(Swap { day: after, trade: :days(after + 365) })
  tab = open_with(sheet)
  tab.click("Roster")
  shown = tab.texts(css(".swaps li"))

  tab.click("Claim")
  for i, swap in sheet.roster.swaps {
    expect swap.days().all(day => shown[i].contains("{words.day(day)} {clock.date_of(day).year}"))
    expect shown[i].contains("Not in this claim")
      == not tab.has_text(css(".paper"), "The swap of {words.swap(swap)}")
  }
}
