import test_tabs { BrowserTab, css, open_tab, role }
import ./helpers { amounts_due, enter }

with test_tabs

fn start_claim(tab: BrowserTab, first: Str, last: Str) {
  tab.click("New claim")
  tab.type("Your name", "Ana Cruz")
  tab.type("First day", first)
  tab.type("Last day", last)
  tab.type("Basic pay in pesos", "800")
  tab.type("That's for", "a day")
  tab.click("Start")
}

test "a claim can be made from nothing" {
  tab = open_tab("/")
  expect tab.is_visible("Start my own claim")
  start_claim(tab, "2026-11-23", "2026-12-07")
  expect tab.texts(css(".headline")) == ["Enter your shifts to see what they should pay."]
  expect not tab.is_visible("Start my own claim")

  // Bonifacio Day has the first 2 hours of one shift, and 8 December has the last 6 of another.
  tab.click("Fill 11 empty days from the roster")
  expect amounts_due(tab) == ["₱8,800.00", "₱805.00", "₱0.00", "₱0.00", "₱180.00", "₱200.00"]
  enter(tab, "Special day amount", "0")
  tab.click("Claim")
  expect tab.texts(css(".paper dd")) == ["Ana Cruz", "Payroll", "23 Nov to 7 Dec 2026"]
  expect tab.texts(css(".hours b")) == ["Tue 8 Dec 00:00–02:00, 03:00–07:00"]
}

test "her next claim keeps her rules, and Undo brings the last one back" {
  tab = open_tab("/")
  start_claim(tab, "2026-11-23", "2026-12-07")
  tab.click("Fill 11 empty days from the roster")
  tab.click("Pay rules")
  enter(tab, "Night differential", "20")
  start_claim(tab, "2026-12-01", "2026-12-01")
  tab.click("Fill 1 empty day from the roster")
  expect amounts_due(tab)[1] == "₱140.00"

  tab.click("Undo")
  tab.click("Undo")
  expect tab.texts(css(".verdict dd"))[0] == "88h"
}

test "a period that's backward or too long is refused" {
  tab = open_tab("/")
  start_claim(tab, "2026-11-23", "2026-11-22")
  expect tab.texts(role(:alert)) == ["The period can't end before it begins."]
  tab.type("Last day", "2026-12-24")
  tab.click("Start")
  expect tab.texts(role(:alert)) == ["A pay period can have up to 31 days."]
  tab.type("Last day", "2026-12-23")
  tab.type("Basic pay in pesos", "")
  tab.click("Start")
  expect tab.texts(role(:alert)) == ["Enter your basic pay, such as 28,000."]
}

test "shortening the period sets shifts aside without losing them" {
  tab = open_tab("/")
  for (last, worked) in [("2026-08-18", "17h 30m"), ("2026-08-31", "92h 45m")] {
    tab.click("Change details")
    tab.type("Last day", last)
    tab.click("Save details")
    expect tab.texts(css(".verdict dd"))[0] == worked
  }
}

test "filling from the roster skips a day that would overlap, and says so" {
  tab = open_tab("/")
  tab.click("Edit Sun 30 Aug")
  tab.type("Worked from", "23:00")
  tab.type("Worked to", "22:30")
  tab.click("Save day")
  tab.click("Fill 1 empty day from the roster")
  expect tab.is_visible("Left empty, since it would run into another shift: Mon 31 Aug.")
}

test "the example becomes hers once it has her name" {
  tab = open_tab("/")
  tab.click("Change details")
  tab.type("Your name", "Ana Cruz")
  tab.click("Save details")
  expect not tab.is_visible("Start my own claim") and tab.texts(css(".verdict dd"))[0] == "92h 45m"
}
