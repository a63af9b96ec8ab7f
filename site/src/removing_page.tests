// A Remove button takes its own row, however it's pressed.
import test_tabs { BrowserTab, css, wait }
import ./rules/helpers as sheets { daily, dec, filled, worked }
import ./rules/roster { Swap }
import ./views/helpers { open_part, open_with, saved }

with test_tabs

const remove_buttons = "button[aria-label^=Remove]"

// Late December has its holidays, and gets three swaps and a shift with three breaks.
fn open_lists(place: Str) -> BrowserTab {
  var sheet = daily(filled(first: dec(16), last: dec(31)))
  sheet.roster.swaps = [dec(17), dec(18), dec(21)].map(day => Swap { day, trade: :days(day + 30) })
  breaks: List<Text> = ["23:00-23:30", "02:00-03:00", "05:00-05:45"]
  sheet.timesheet.put(worked(dec(16), "22:00-07:00", breaks: breaks)) catch _ { panic("it fits") }
  tab = open_with(sheet)
  tab.click(place)
  tab
}

test "a double click on any row's Remove button does just what one click does" {
  set_time_limit(180s)
  (place, row, rows) = each(
    ("Roster", ".holidays li", 5),
    ("Roster", ".swaps li", 3),
    ("Edit Wed 16 Dec", "dialog fieldset[tabindex] .row", 3),
  )
  button = css("{row}:nth-of-type({1 + each(0..rows)}) {remove_buttons}")
  outcomes = [false, true].map(is_double => {
    tab = open_lists(place)
    before = tab.count(css(remove_buttons))
    if is_double { tab.double_click(button) } else { tab.click(button) }
    expect tab.count(css(remove_buttons)) == before - 1

    wait(1s)
    if place != "Roster" { tab.click("Save day") }
    saved(tab)
  })

  expect outcomes[0] == outcomes[1]
}

test "a double click removes Christmas Eve alone, and one Undo brings it back" {
  tab = open_with(daily(filled(first: dec(16), last: dec(31))))
  tab.click("Roster")
  tab.double_click("Remove Christmas Eve")
  expect tab.is_visible("Remove Christmas Day") and not tab.is_visible("Remove Christmas Eve")
  expect tab.texts(css(".headline em")) == ["₱19,636.50"]
  tab.click("Undo")
  expect tab.texts(css(".headline em")) == ["₱20,028.00"]
}

test "a double click removes the first swap alone" {
  tab = open_part("Roster")
  tab.double_click("Remove the swap of Fri 21 Aug")
  expect tab.texts(css(".swaps li"))
    == ["Mon 31 Aug 2026 for Sat 5 Sep 2026, with Bea Waiting for approval"]
}
