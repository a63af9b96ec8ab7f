import test_tabs { BrowserTab, css, role }
import ./helpers { amounts_due, open_part }

with test_tabs

fn add_holiday(tab: BrowserTab, name: Str, date: Str, kind: Str) {
  tab.click("Add a holiday")
  tab.type("Name", name)
  tab.type("Date", date)
  tab.type("Kind", kind)
  tab.click("Save holiday")
}

test "a city's holiday is paid from midnight to midnight, across two shifts" {
  tab = open_part("Roster")
  add_holiday(tab, "Quezon City Day", "2026-08-19", "Special non-working day")
  expect tab.texts(css(".holidays li"))[0] == "Quezon City Day Wed 19 Aug · Special non-working day"

  // Tuesday's shift has 6 hours of it before overtime, and Wednesday's has 2. Friday keeps its 6.
  expect amounts_due(tab)[4] == "₱675.86"
}

test "a usual holiday can be replaced with another kind, and that can be removed too" {
  tab = open_part("Roster")
  tab.click("Remove Ninoy Aquino Day")
  add_holiday(tab, "Ninoy Aquino Day", "2026-08-21", "Regular holiday")
  expect amounts_due(tab)[4..] == ["₱0.00", "₱1,995.40"]
  tab.click("Roster")
  tab.click("Remove Ninoy Aquino Day")
  tab.click("Remove National Heroes Day")
  expect tab.is_visible("There are none in this period.")
}

test "a second regular holiday makes a double one, but the same one twice doesn't" {
  tab = open_part("Roster")
  add_holiday(tab, "national heroes day", "2026-08-31", "Regular holiday")
  expect tab.texts(role(:alert)) == ["That holiday is already listed."]
  tab.type("Name", "Eid")
  tab.click("Save holiday")
  expect tab.has_text(css(".holidays"), "Paid as a double holiday")
  expect amounts_due(tab)[5] == "₱1,866.67"
}

test "a holiday needs a name, and a date near the period" {
  tab = open_part("Roster")
  add_holiday(tab, " ", "2025-08-19", "Regular holiday")
  expect tab.texts(role(:alert)) == ["Give the holiday a name."]
  tab.type("Name", "Fiesta")
  tab.click("Save holiday")
  expect tab.texts(role(:alert)) == ["No shift in this pay period can reach that date."]
}
