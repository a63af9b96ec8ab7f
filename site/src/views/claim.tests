import test_tabs { BrowserTab, css, open_tab }
import ../rules/helpers as sheets {
  filled, nothing, right_basic, right_night, sep, stayed_on, with_payslip,
}
import ../rules/payslip { Entry }
import ./helpers { enter, open_with }

with test_tabs

test "the claim lists each difference, with its hours" {
  tab = open_tab("/")
  tab.click("Claim")
  expect tab.texts(css(".difference h3")) == [
    "1. Basic pay ₱643.68 short",
    "2. Night differential ₱135.01 short",
    "3. Overtime ₱795.35 short",
    "4. Rest day ₱836.78 over",
    "5. Special day ₱289.66 short",
    "6. Regular holiday ₱1,029.89 short",
  ]
  expect tab.texts(css(".hours"))[1]
    == "Fri 21 Aug 00:00–02:00, 03:00–06:00 5h paid at 10%, due at 13% ₱24.1379…"
  expect tab.texts(css(".checklist li"))[..2]
    == ["You were rostered but have no times for Mon 31 Aug.", "Ask for the 2 missing approvals."]
}

test "the copy has everything that's on the paper" {
  tab = open_tab("/")
  tab.click("Claim")
  tab.click("Copy as text")
  copied = tab.copied() else panic("nothing was copied")
  expect tab.count(css(".paper li")) == 11
  for part in tab.texts(css(".paper li, .paper dd, .request, .hours > *")) {
    expect copied.contains(part)
  }
}

test "a line that's corrected leaves the claim, and one that's blank is flagged" {
  tab = open_tab("/")
  tab.click("Payslip")
  tab.type("Special day hours", "6")
  tab.type("Special day amount", "289.66")
  tab.type("Regular holiday amount", "")
  tab.click("Claim")
  expect tab.texts(css(".difference h3"))[4..] == ["5. Regular holiday 4h missing"]
  expect tab.texts(css(".checklist li"))[0] == "No payslip amount is entered for regular holiday."
  expect tab.has_text(css(".request"), "pay the remaining ₱737.26")
}

test "a claim with no name is flagged" {
  tab = open_tab("/")
  tab.click("Change details")
  tab.type("Your name", "")
  tab.click("Save details")
  tab.click("Claim")
  expect tab.texts(css(".checklist li"))[0] == "The claim doesn't have your name."
}

test "a difference that can't be traced says so on the paper" {
  tab = open_tab("/")
  tab.click("Payslip")
  tab.type("Special day hours", "1:17")
  tab.type("Special day amount", "")
  tab.click("Claim")
  expect tab.has_text(css(".paper"), "This couldn't be traced to particular hours.")
}

const simplest_fit = "On lines that paid something, the hours named are the simplest fit to the totals. Others may fit too, and the amount would be the same."

// How often that's said on the page, and in the copy.
fn times_said(tab: BrowserTab) -> List<Int> {
  tab.click("Claim")
  tab.click("Copy as text")
  [tab.screen(), tab.copied() else ""].map(text => text.split_text(simplest_fit).list().size - 1)
}

test "when two shifts' overtime would fit as well as the one that's named, the claim says others may" {
  tab = open_with(
    with_payslip(
      filled(shifts: [
        stayed_on(sep(1), 30), stayed_on(sep(2), 45), stayed_on(sep(3), 75), stayed_on(sep(4), 120),
      ]),
      [right_basic, right_night, (:overtime, Entry { minutes: 195, amount: 609.38 })],
    )
  )
  expect times_said(tab) == [1, 1]
  expect tab.texts(css(".headline")) == ["The payslip appears to be ₱234.37 short."]
  expect tab.texts(css(".hours b")) == ["Fri 4 Sep 07:00–08:15"]
}

test "that's said once, after all of the example's differences" {
  tab = open_tab("/")
  expect times_said(tab) == [1, 1]
  expect tab.texts(css(".difference + p:has(+ section:not(.difference))")) == [simplest_fit]
}

test "it isn't said while the only hours named are on an empty line" {
  tab = open_with(with_payslip(filled(shifts: [stayed_on(sep(1), 120)]), [
    right_night,
    (:overtime, nothing),
  ]))
  expect times_said(tab) == [0, 0] and tab.count(css(".hours")) == 1

  tab.click("Payslip")
  enter(tab, "Basic pay hours", "90")
  enter(tab, "Basic pay amount", "13,500")
  expect times_said(tab) == [1, 1]
}
