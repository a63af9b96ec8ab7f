import test_tabs { css, open_tab }
import ./rules/clock { Hours }
import ./rules/helpers as sheets { dec, nothing }
import ./rules/holidays { Holiday }
import ./rules/lines { Line }
import ./rules/money { BasicPay }
import ./rules/payslip { Entry }
import ./rules/sheet { Period, Sheet }
import ./rules/shift { Shift, Timesheet }
import ./rules/time_off { Mark }
import ./views/helpers { open_with }

with test_tabs

test "the page opens on an example, and says how short its payslip is" {
  tab = open_tab("/")
  expect tab.texts(css(".headline")) == ["The payslip appears to be ₱2,056.81 short."]
  expect tab.texts(css(".verdict dd")) == ["92h 45m", "13h 15m", "2"]
}

test "Next leads through every part to the claim" {
  tab = open_tab("/")
  for label in ["Roster", "Pay rules", "Payslip", "Stretches", "Claim"] {
    tab.click("Next: {label}")
  }

  expect tab.is_visible("Pay correction claim") and tab.count(css(".next")) == 0
}

test "every part fits a phone" {
  tab = open_tab("/")
  tab.resize(360, 760)
  for item in Part.all {
    tab.click(item.label)
    expect not tab.overflows_horizontally(css("html"))
  }
}

test "the tabs' labels are apart, and all in sight, on the narrowest phones" {
  set_time_limit(120s)
  tab = open_tab("/")
  for width in [320, 360] {
    tab.resize(width, 760)
    boxes = Part.all.map(item => tab.bounding_box(item.label))
    expect boxes.all(box => box.x + box.width <= F64(width - 15))
    for i in 1..boxes.size {
      (before, box) = (boxes[i - 1], boxes[i])
      expect box.y > before.y or box.x >= before.x + before.width + 7.9
    }
  }
}

test "every range of times on the page is kept from wrapping at its dash" {
  set_time_limit(120s)
  tab = open_tab("/")
  tab.resize(320, 760)
  for (opener, place) in [
    ("Shifts", "main"), ("Payslip", "main"), ("Stretches", "main"), ("Claim", "main"),
    ("Shifts", "main"), ("Edit Sat 22 Aug", "dialog"),
  ] {
    tab.click(opener)
    dashes = tab.texts(css(place)).join("").split_text(":00–").list().size - 1
    expect dashes > 0
      and tab.texts(css("{place} .range")).count(it => it.contains(":00–")) == dashes
  }

  tab.click("Cancel")
  tab.click("Claim")
  (first, second) = (
    ".difference:nth-of-type(5) .range:first-child",
    ".difference:nth-of-type(5) .range:last-child",
  )
  for width in 200..280 by 10 {
    tab.resize(width, 760)
    expect tab.bounding_box(css(second)).height == tab.bounding_box(css(first)).height
  }
}

test "nothing that's clicked or typed makes the page panic" {
  set_time_limit(180s)
  tab = open_tab("/")
  for item in Part.all {
    tab.reload()
    tab.click(item.label)
    tab.run_random_steps(12)
  }
}

// A December of 31 uneven shifts, against a payslip that nothing explains, is the longest search.
fn hardest_sheet() -> Sheet {
  var sheet = Sheet {
    period: Period { first: dec(1), last: dec(31) },
    basic_pay: BasicPay { amount: 28_000 },
  }

  for i, day in sheet.period.days() {
    span = Hours { start: 20 * 60 + i, end: 7 * 60 + 3 * i }.on(day)
    meal = Hours { start: 60, end: 120 }.on(day + 1)
    sheet.timesheet.put(Shift { day, span, breaks: [meal] }) catch _ { panic("they fit") }
  }

  for line in Line.all { sheet.payslip[line] = Entry { minutes: 1, amount: 1 } }
  sheet
}

test "the longest period is worked out in full" {
  tab = open_with(hardest_sheet())
  expect tab.texts(css(".verdict dd")) == ["325h 30m", "0h", "31"]
  tab.click("Claim")
  expect tab.count(css(".difference")) == 6
}

test "the longest period, with every shift close to the next, has each warning" {
  var sheet = Sheet { ..hardest_sheet(), timesheet: Timesheet() }
  for day in sheet.period.first - 1..=sheet.period.last + 1 {
    sheet.timesheet.put(Shift { day, span: Hours { start: 20 * 60, end: 20 * 60 - 1 }.on(day) })
  }

  tab = open_with(sheet)
  expect tab.count(css(".too-close")) == 2 * 31
  tab.click("Claim")
  expect tab.texts(css(".checklist li")).count(item => item.contains("hours apart")) == 32
}

test "the longest period, with every line empty, is traced in full" {
  var sheet = hardest_sheet()
  for line in Line.all { sheet.payslip[line] = nothing }
  tab = open_with(sheet)
  expect tab.texts(css(".verdict dd")) == ["325h 30m", "325h 30m", "31"]
  tab.click("Claim")
  expect tab.count(css(".difference:has(.hours)")) == 6
}

test "the longest period, on a salary with leave every day, has every step of its Basic pay" {
  set_time_limit(120s)

  // Each shift is cut short, and has hours on a holiday that's listed in full.
  var sheet = hardest_sheet()
  sheet.basic_pay.is_fixed = true
  sheet.roster.week.rest_days.clear()
  sheet.rules.lists_holidays_in_full = true
  for i, day in sheet.period.days() {
    sheet.timesheet.put(Shift { day, span: Hours { start: 20 * 60 + i, end: 60 + 3 * i }.on(day) })
    sheet.marks[day] = Mark { kind: :leave }
    sheet.added_holidays.push(Holiday { day, name: "Fiesta", kind: :special })
  }

  tab = open_with(sheet)
  expect tab.texts(css(".verdict dd")) == ["170h 30m", "0h", "62"]
  tab.click("Stretches")
  expect tab.count(css(".basic-sum td:nth-child(1)")) == 1 + 31 + 31 + 1
  tab.resize(320, 760)
  for item in Part.all {
    tab.click(item.label)
    expect not tab.overflows_horizontally(css("html"))
  }
}
