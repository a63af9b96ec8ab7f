import test_tabs { css, open_tab }

with test_tabs

test "the claim lists each difference, with its hours" {
  tab = open_tab("/")
  tab.click("Claim")
  expect tab.texts(css(".difference h3")) == [
    "1. Basic pay ₱643.68 short",
    "2. Night differential ₱135.01 short",
    "3. Overtime ₱795.35 short",
    "4. Rest day ₱836.78 over",
    "5. Special day ₱289.66 short",
    "6. Regular holiday ₱1,029.89 short",
  ]
  expect tab.texts(css(".hours"))[1]
    == "Fri 21 Aug 00:00–02:00, 03:00–06:00 5h paid at 10%, due at 13% ₱24.1379…"
  expect tab.texts(css(".checklist li"))[..2]
    == ["You were rostered but have no times for Mon 31 Aug.", "Ask for the 2 missing approvals."]
}

test "the copy has everything that's on the paper" {
  tab = open_tab("/")
  tab.click("Claim")
  tab.click("Copy as text")
  copied = tab.copied() else panic("nothing was copied")
  expect tab.count(css(".paper li")) == 11
  for part in tab.texts(css(".paper li, .paper dd, .request, .hours > *")) {
    expect copied.contains(part)
  }
}

test "a line that's corrected leaves the claim, and one that's blank is flagged" {
  tab = open_tab("/")
  tab.click("Payslip")
  tab.type("Special day hours", "6")
  tab.type("Special day amount", "289.66")
  tab.type("Regular holiday amount", "")
  tab.click("Claim")
  expect tab.texts(css(".difference h3"))[4..] == ["5. Regular holiday 4h missing"]
  expect tab.texts(css(".checklist li"))[0] == "No payslip amount is entered for regular holiday."
  expect tab.has_text(css(".request"), "pay the remaining ₱737.26")
}

test "a claim with no name is flagged" {
  tab = open_tab("/")
  tab.click("Change details")
  tab.type("Your name", "")
  tab.click("Save details")
  tab.click("Claim")
  expect tab.texts(css(".checklist li"))[0] == "The claim doesn't have your name."
}

test "a difference that can't be traced says so on the paper" {
  tab = open_tab("/")
  tab.click("Payslip")
  tab.type("Special day hours", "1:17")
  tab.type("Special day amount", "")
  tab.click("Claim")
  expect tab.has_text(css(".paper"), "This couldn't be traced to particular hours.")
}
