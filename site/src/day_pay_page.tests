// The column of each day's pay on Shifts.
import test_tabs { BrowserTab, css, open_tab }
import ./rules/helpers as sheets {
  approved_leave, aug, daily, dec, filled, hours, salaried, sep, unfilled, usual_meal, worked,
}
import ./rules/holidays { Holiday }
import ./rules/money { BasicPay }
import ./rules/pay_rules { DayRate, PayRules }
import ./rules/sheet { Sheet }
import ./views/helpers { enter, expect_column_adds_up, mark_day, open_with, pay_on, sums }

with test_tabs

// Each day's figure, or "" if it has none.
fn days(tab: BrowserTab) -> List<Text> {
  List.filled_by(
    tab.count(css("li.day")),
    i => tab.texts(css("li.day:nth-child({i + 1}) .pay")).join(""),
  )
}

// What 1 to 15 September shows if every workday has this figure.
fn on_workdays(figure: Str) -> List<Text> {
  List.filled_by(15, i => if i + 1 is 5 | 6 | 12 | 13 { "" } else { copy figure })
}

// Overtime, lateness, a day and a half of leave, an absence and a rest day's work.
fn eventful() -> Sheet {
  shifts = [
    worked(sep(1), "22:00-08:00", breaks: usual_meal),
    worked(sep(2), "22:30-07:00", breaks: usual_meal),
    worked(sep(4), "22:00-02:00"),
    worked(sep(13), "22:00-07:00", breaks: usual_meal),
  ]
  var sheet = filled(shifts: shifts, marks: [(sep(3), approved_leave), (sep(4), approved_leave)])
  sheet.timesheet.remove(sep(7))
  sheet
}

test "each workday has its pay once it's filled, and a rest day has none" {
  tab = open_with(daily(unfilled()))
  expect days(tab) == on_workdays("₱0.00") and sums(tab) == ["Total due ₱0.00"]
  tab.click("Fill 11 empty days from the roster")
  expect days(tab) == on_workdays("₱1,305.00") and sums(tab) == ["Total due ₱14,355.00"]
}

test "a day's pay has its overtime, its lateness and its paid time off" {
  tab = open_with(daily(eventful()))
  usual = "₱1,305.00"
  expect days(tab) == [
    "₱1,492.50", "₱1,222.50", "₱1,200.00", "₱1,260.00", "", "", "₱0.00",
    usual, usual, usual, usual, "", "₱1,696.50", usual, usual,
  ]
  expect sums(tab) == ["Total due ₱14,701.50"]
}

test "a holiday's hours stay with their shift's day, however the payslip lists them" {
  var sheet = daily(filled(first: aug(16), last: aug(31)))
  sheet.rules.lists_holidays_in_full = each(false, true)
  tab = open_with(sheet)
  usual = "₱1,305.00"
  expect days(tab) == [
    "", usual, usual, usual, "₱1,597.50", "₱1,404.00", "",
    "", usual, usual, usual, usual, usual, "", "", "₱1,635.00",
  ]
  expect sums(tab) == ["Total due ₱15,076.50"]
}

test "a fixed salary comes first, and its payslip changes no figure" {
  tab = open_with(salaried(filled()))
  for is_entered in [false, true] {
    if is_entered {
      tab.click("Payslip")
      enter(tab, "Basic pay amount", "13,050")
      enter(tab, "Less absences and lateness", "1,200")
      expect tab.texts(css(".headline")) == ["The payslip appears to be ₱1,200.00 short."]
      tab.click("Shifts")
    }

    expect days(tab) == on_workdays("+₱105.00")
    expect sums(tab) == ["Salary ₱13,050.00", "Total due ₱14,205.00"]
    expect tab.texts(css(".pay"))[0] == "₱13,050.00"
  }
}

test "each day adds to a salary or takes from it, and follows an edit and Undo" {
  tab = open_with(salaried(eventful()))
  usual = "+₱105.00"
  before: List<Text> = [
    "+₱292.50", "+₱22.50", "₱0.00", "+₱60.00", "", "", "−₱1,200.00",
    usual, usual, usual, usual, "", "+₱1,696.50", usual, usual,
  ]
  expect days(tab) == before and sums(tab) == ["Salary ₱13,050.00", "Total due ₱14,551.50"]

  mark_day(tab, "Mon 7 Sep", "Paid leave")
  var after = copy before
  after[6] = "₱0.00"
  expect days(tab) == after and sums(tab) == ["Salary ₱13,050.00", "Total due ₱15,751.50"]

  tab.click("Undo")
  expect days(tab) == before and sums(tab) == ["Salary ₱13,050.00", "Total due ₱14,551.50"]
}

// Only Wednesday 16 December was worked.
fn late_december() -> Sheet {
  shifts = [worked(dec(16), "22:00-07:00", breaks: usual_meal)]
  salaried(unfilled(first: dec(16), last: dec(31), shifts: shifts))
}

test "what stops Basic pay at zero has its own row" {
  tab = open_with(late_december())
  expect days(tab).filter(it => not it.is_empty())
    == ["+₱105.00"] + List<Text>.filled(11, "−₱1,200.00")
  expect sums(tab) == ["Salary ₱13,050.00", "Basic pay stops at zero +₱150.00", "Total due ₱105.00"]
}

test "the odd centavos have their own row, so the column adds up to all that's due" {
  tab = open_tab("/")
  expect sums(tab) == ["Rounding +₱0.01", "Total due ₱18,728.71"]
  expect_column_adds_up(tab, 18_728_71)

  // A night adds ₱112.6436… to this salary.
  fixed = open_with(salaried(filled(), amount: 28_000))
  expect days(fixed) == on_workdays("+₱112.64")
  expect sums(fixed) == ["Salary ₱14,000.00", "Rounding +₱0.04", "Total due ₱15,239.08"]

  // A night is ₱763.425.
  over = open_with(daily(filled(), amount: 702))
  expect days(over) == on_workdays("₱763.43")
  expect sums(over) == ["Rounding −₱0.05", "Total due ₱8,397.68"]
}

// Every figure is on one line, whole, clear of its label, and under the one before.
fn expect_column_fits(tab: BrowserTab, width: Int) {
  tab.resize(width, 800)
  expect not tab.overflows_horizontally(css("html"))
  expect not tab.overflows_horizontally(css(".days"))

  var rows = List<Text>()
  for i, figure in days(tab) {
    if not figure.is_empty() { rows.push("li.day:nth-child({i + 1})") }
  }

  for i in 0..sums(tab).size { rows.push(".sum:nth-child({i + 1} of .sum)") }

  whole = tab.bounding_box(css(".days"))
  for row in rows {
    box = tab.bounding_box(css("{row} .pay"))
    expect box.height < 24.0 and not tab.overflows_horizontally(css("{row} .pay"))
    expect (box.x + box.width - whole.x - whole.width).abs() < 0.5
    expect not box.overlaps(tab.bounding_box(css("{row} .name > :first-child")))
  }
}

test "every figure can be read whole, on a narrow phone and on either side of the rows' stacking" {
  set_time_limit(180s)
  expect_column_fits(open_with(late_december()), 320)
  tab = open_with(salaried(eventful()))
  for width in [320, 832, 833] { expect_column_fits(tab, width) }
}

test "the highest pay, for the longest shifts of the longest period, fits a narrow phone too" {
  set_time_limit(180s)
  most = DayRate { workday: 1000, rest_day: 1000 }
  shifts = List.filled_by(31, i => worked(aug(i + 1), "20:00-19:59"))
  var sheet = Sheet {
    ..unfilled(first: aug(1), last: aug(31), shifts: shifts),
    basic_pay: BasicPay { amount: 10_000_000, days_per_year: 1, hours_per_day: 1, is_fixed: true },
    rules: PayRules {
      overtime_after: 1,
      premium_overtime: 300,
      night: hours("20:00-19:59"),
      night_extra: 300,
      special: most,
      regular: most,
    },
  }

  for day in aug(1)..=sep(1) {
    sheet.added_holidays.push(Holiday { day, name: "Fiesta", kind: :special })
  }

  tab = open_with(sheet)
  expect pay_on(tab, "Sat 1 Aug") == "+₱460,240,000,000.00"
  expect_column_adds_up(tab, 14_267_408_000_000_00)
  expect_column_fits(tab, 320)
}
