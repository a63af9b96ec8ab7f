import test_tabs { BrowserTab, css, open_tab }

pub fn open_part(name: Str) -> BrowserTab {
  tab = open_tab("/")
  tab.click(name)
  tab
}

pub fn enter(tab: BrowserTab, field: Str, text: Str) {
  tab.type(field, text)
  tab.press("enter")
}

// The payslip's column of amounts due, which leaves the tab on the payslip.
pub fn amounts_due(tab: BrowserTab) -> List<Text> {
  tab.click("Payslip")
  tab.texts(css("td:nth-child(5)"))
}
