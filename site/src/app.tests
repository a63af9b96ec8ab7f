import test_tabs { css, open_tab }

with test_tabs

test "the page opens on an example, and says how short its payslip is" {
  tab = open_tab("/")
  expect tab.texts(css(".headline")) == ["The payslip appears to be ₱2,056.81 short."]
  expect tab.texts(css(".verdict dd")) == ["92h 45m", "13h 15m", "2"]
}

test "Next leads through every part to the claim" {
  tab = open_tab("/")
  for label in ["Roster", "Pay rules", "Payslip", "Stretches", "Claim"] {
    tab.click("Next: {label}")
  }

  expect tab.is_visible("Pay correction claim") and tab.count(css(".next")) == 0
}

test "every part fits a phone" {
  tab = open_tab("/")
  tab.resize(360, 760)
  for item in Part.all {
    tab.click(item.label)
    expect not tab.overflows_horizontally(css("html"))
  }
}

test "nothing that's clicked or typed makes the page panic" {
  set_time_limit(180s)
  tab = open_tab("/")
  for item in Part.all {
    tab.reload()
    tab.click(item.label)
    tab.run_random_steps(12)
  }
}
