import test_tabs { css, open_tab }

with test_tabs

test "the page opens on an example, and says how short its payslip is" {
  tab = open_tab("/")
  expect tab.texts(css(".headline")) == ["The payslip appears to be ₱2,056.81 short."]
  expect tab.texts(css(".verdict dd")) == ["92h 45m", "13h 15m", "2"]
}
