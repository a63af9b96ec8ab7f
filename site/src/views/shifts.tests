import test_tabs { css, open_tab }
import ../rules/example
import ../rules/helpers as sheets { aug }
import ../rules/holidays { Holiday }
import ../rules/payslip { Entry }
import ./helpers { in_row, open_with, summary }

with test_tabs

test "each day's row says what was worked, and what's wrong with it" {
  tab = open_tab("/")
  expect tab.count(css("li.day .summary")) == 16
  expect summary(tab, "Tue 18 Aug") == "22:00–08:30 9h 30m"
  expect summary(tab, "Thu 20 Aug") == "22:00–07:00 8h 6h underpaid"
  expect summary(tab, "Wed 26 Aug") == "22:00–08:15 9h 15m 1h 15m underpaid No approval"
  expect tab.texts(in_row(tab, "Fri 21 Aug", ".name small"))
    == ["Ninoy Aquino Day · Rest day · Swapped"]
  expect tab.texts(in_row(tab, "Mon 31 Aug", ".name small"))
    == ["National Heroes Day · Swap waiting"]
}

test "Sunday's bars have their rates, and the red marks are under the hours after midnight" {
  tab = open_tab("/")
  expect tab.texts(in_row(tab, "Sun 30 Aug", ".bar"))
    == ["130%", "143%", "286%", "286%", "371.8%", "338%"]

  // The axis runs for 14 hours from 19:00, so midnight is five fourteenths of the way along.
  expect tab.attribute(in_row(tab, "Sun 30 Aug", ".bar + .underpaid"), "style")
    == "left: 35.714%; width: 14.286%;"
}

test "a holiday is shaded after midnight on the row before it, and up to midnight on its own" {
  tab = open_tab("/")
  expect tab.count(css(".holiday")) == 4
  expect ["Thu 20 Aug", "Fri 21 Aug"].map(
    day => tab.attribute(in_row(tab, day, ".holiday"), "style")
  ) == ["left: 35.714%; width: 64.286%;", "left: 0%; width: 35.714%;"]
}

test "the bars and outlines show the overtime, the kind of day and the roster" {
  tab = open_tab("/")
  expect tab.texts(css(".track .bar[data-overtime=true]")) == ["125%", "125%", "371.8%", "338%"]
  expect tab.texts(css(".track .bar[data-day=special]")) == ["143%", "143%", "130%"]
  expect tab.count(css(".track .bar[data-rest=true]")) == 6

  // The swap moved Friday's hours to Saturday.
  days: List<Text> = ["Thu 20 Aug", "Fri 21 Aug", "Sat 22 Aug", "Sun 23 Aug"]
  expect days.map(day => tab.count(in_row(tab, day, ".rostered"))) == [1, 0, 1, 0]
  expect tab.attribute(in_row(tab, "Sat 22 Aug", ".rostered"), "style")
    == "left: 21.429%; width: 64.286%;"
}

test "on a phone, a day with two notes keeps its name on one line" {
  tab = open_tab("/")
  tab.resize(390, 800)
  expect tab.bounding_box("Edit Wed 26 Aug").height == tab.bounding_box("Edit Tue 25 Aug").height
}

test "at any width, every day's name is on one line, and clear of its notes" {
  set_time_limit(120s)

  // Every shift is underpaid, and the 26th also has a holiday with a long name.
  var crowded = example.sheet()
  crowded.payslip[:basic] = Entry { amount: 0 }
  name = "Foundation Day of the City and of the Province"
  crowded.add_holiday(Holiday { day: aug(26), name, kind: :special })

  tab = open_with(crowded)
  expect tab.count(css(".alarm")) == 11
  one_line = tab.bounding_box("Edit Sun 16 Aug").height
  for width in [320, 390, 736, 737, 832, 833] {
    tab.resize(width, 800)
    expect not tab.overflows_horizontally(css("html"))
    for day in crowded.period.days() {
      button = tab.bounding_box("Edit {words.day(day)}")
      expect button.height == one_line
      if crowded.timesheet.shifts.has(day) {
        expect not button.overlaps(tab.bounding_box(in_row(tab, words.day(day), ".summary")))
      }
    }
  }
}

test "filling from the roster skips a day that would overlap, and says so" {
  tab = open_tab("/")
  tab.click("Edit Sun 30 Aug")
  tab.type("Worked from", "23:00")
  tab.type("Worked to", "22:30")
  tab.click("Save day")
  tab.click("Fill 1 empty day from the roster")
  expect tab.is_visible("Left empty, since it would run into another shift: Mon 31 Aug.")
}
