import test_tabs { css, role }
import ../rules/helpers as sheets { daily, unfilled }
import ./helpers { amounts_due, enter, open_part, open_with }

with test_tabs

test "a Sunday that's no longer a rest day loses its premium" {
  tab = open_part("Roster")
  tab.click("Sun")
  expect amounts_due(tab)[3] == "₱0.00"
  tab.click("Roster")
  tab.click("Mon")
  expect amounts_due(tab)[3] == "₱3,347.13"
}

test "the usual hours and meal are what a day is filled with" {
  tab = open_part("Roster")
  enter(tab, "Shift from", "9pm")
  enter(tab, "Meal until", "02:30")
  tab.click("Shifts")
  tab.click("Edit Mon 31 Aug")
  tab.click("As rostered")
  expect ["Worked from", "Worked to", "Break 1 from", "Break 1 to"].map(field => tab.value(field))
    == ["21:00", "07:00", "02:00", "02:30"]

  tab.click("Cancel")
  tab.click("Roster")
  tab.click("It has a meal break")
  tab.click("Shifts")
  tab.click("Edit Mon 31 Aug")
  tab.click("As rostered")
  expect tab.has_text(css(".preview"), "10h worked")
}

test "a meal that's turned off can be turned on again" {
  tab = open_part("Roster")
  tab.click("It has a meal break")
  tab.click("It has a meal break")
  expect [tab.value("Meal from"), tab.value("Meal until")] == ["02:00", "03:00"]
}

const stray_meal = "This meal isn't inside the shift, so days that you fill will have no break."

test "moving the shift away from its meal is pointed out" {
  tab = open_part("Roster")
  enter(tab, "Shift from", "3pm")
  enter(tab, "Shift until", "12am")
  expect tab.is_visible(stray_meal)
}

test "a usual day is filled with its meal, or else the page has said that it won't be" {
  set_time_limit(120s)
  tab = open_part("Roster")
  enter(tab, "Shift from", each("22:00", "01:59", "02:00", "02:30", "05:00"))
  enter(tab, "Shift until", each("01:00", "03:00", "03:01"))
  was_told = tab.is_visible(stray_meal)
  tab.click("Shifts")
  tab.click("Edit Mon 31 Aug")
  tab.click("As rostered")
  expect tab.is_visible("Break 1 from") == not was_told
}

test "the meal can be moved an hour later, start first, and the days are filled with it" {
  tab = open_with(daily(unfilled()))
  tab.click("Roster")
  for (field, time, warnings) in [("Meal from", "03:00", 1), ("Meal until", "04:00", 0)] {
    tab.type(field, time)
    tab.press("tab")
    expect tab.count(role(:alert)) == warnings
  }

  tab.reload()
  tab.click("Roster")
  expect [tab.value("Meal from"), tab.value("Meal until")] == ["03:00", "04:00"]
  tab.click("Shifts")
  tab.click("Fill 11 empty days from the roster")
  expect tab.texts(css(".headline em, .verdict dd"))[..2] == ["₱14,355.00", "88h"]
}
