// Time off and a fixed salary, from what she enters to what the page shows.
import test_tabs { BrowserTab, css, open_tab, role }
import ./rules/clock { Day }
import ./rules/helpers as sheets {
  approved, approved_leave, aug, daily, dec, filled, letter_of, nothing, salaried, sep, unfilled,
  usual_meal, worked,
}
import ./rules/money { Amount, Pesos }
import ./rules/payslip { Entry }
import ./rules/roster { Swap }
import ./rules/sheet { Sheet }
import ./rules/shift { Shift }
import ./rules/time_off { Mark }
import ./views/helpers { amounts_due, enter, mark_day, open_file, open_with, storage_key, summary }

with test_tabs

fn verdict(tab: BrowserTab) -> List<Text> { tab.texts(css(".headline, .verdict dd")) }

// The hours and the amount that are due on the payslip's nth line.
fn due(tab: BrowserTab, nth: Int) -> (Text, Text) {
  amount = amounts_due(tab)[nth - 1]
  (tab.texts(css("td:nth-child(4)"))[nth - 1], amount)
}

// Thursday the 3rd is half leave, and Monday the 7th is a paid holiday.
fn paid_by_the_day() -> Sheet {
  marks = [(sep(3), approved_leave), (sep(7), Mark { kind: :holiday })]
  daily(filled(shifts: [worked(sep(3), "22:00-02:00")], marks: marks))
}

test "paid time off adds to Basic pay's hours and amount, with no premium, and isn't work" {
  tab = open_with(paid_by_the_day())
  expect summary(tab, "Thu 3 Sep") == "22:00–02:00 4h Paid leave · 4h off"
  expect summary(tab, "Mon 7 Sep") == "Paid holiday · 8h off"
  expect [due(tab, 1), due(tab, 2)] == [("88h", "₱13,200.00"), ("67h", "₱1,005.00")]
  expect verdict(tab)[1..] == ["76h", "0h", "0"]

  for day in ["Thu 3 Sep", "Mon 7 Sep"] { mark_day(tab, day, "Unmarked") }
  expect due(tab, 1) == ("76h", "₱11,400.00")
}

test "a period with leave and no shifts still has its headline" {
  var sheet = unfilled()
  sheet.marks[sep(3)] = approved_leave
  expect verdict(open_with(sheet))[0] == "These shifts should pay ₱1,200.00."
}

test "leave with no approver is still due, and its approval is missing until she gives one" {
  tab = open_with(filled(marks: [(sep(3), Mark { kind: :leave })]))
  expect verdict(tab) == ["These shifts should pay ₱14,250.00.", "80h", "0h", "1"]
  expect summary(tab, "Thu 3 Sep") == "Paid leave · 8h off No approval"
  tab.click("Claim")
  expect tab.is_visible("8h of paid leave on Thu 3 Sep. It's counted in what's due.")

  mark_day(tab, "Thu 3 Sep", "Paid leave", approver: "Joy")
  expect verdict(tab) == ["These shifts should pay ₱14,250.00.", "80h", "0h", "0"]
  tab.click("Claim")
  expect tab.is_visible("The leave of Thu 3 Sep: Joy")
}

test "time off that wasn't paid is named by its day and length, and traced as underpaid" {
  var sheet = paid_by_the_day()
  sheet.payslip[:basic] = Entry { minutes: 80 * 60, amount: 12_000 }
  sheet.payslip[:night] = Entry { minutes: 67 * 60, amount: 1_005 }
  tab = open_with(sheet)
  expect verdict(tab) == ["The payslip appears to be ₱1,200.00 short.", "76h", "8h", "0"]
  expect summary(tab, "Mon 7 Sep") == "Paid holiday · 8h off 8h underpaid"
  tab.click("Claim")
  expect tab.texts(css(".hours"))
    == ["Mon 7 Sep 8h of paid holiday left off this line, due at 100% ₱1,200.0000"]
  expect tab.is_visible("It appears that a day's paid time off wasn't paid (7 Sep). See basic pay.")
  expect tab.count(css(".caveat")) == 1
}

test "by the hour, an empty Basic pay line names paid time off too, as does one that isn't traced" {
  var sheet = paid_by_the_day()
  sheet.payslip[:basic] = Entry { amount: 0 }
  tab = open_with(sheet)
  expect verdict(tab)[1..3] == ["76h", "88h"]
  tab.click("Claim")
  expect tab.texts(css(".hours b"))[10..] == ["Thu 3 Sep", "Mon 7 Sep"]

  sheet.payslip[:basic] = Entry { amount: 13_111 }
  expect letter_of(sheet)
    .text()
    .contains("07:00; 4h of paid leave on Thu 3 Sep; 8h of paid holiday on Mon 7 Sep.")
}

const fixed = "It's a fixed salary"

test "once the salary is fixed, its line matches whatever hours were entered, and her next claim keeps it" {
  var sheet = filled(first: dec(16), last: dec(31))
  sheet.payslip[:basic] = Entry { minutes: 88 * 60, amount: 13_050 }
  tab = open_with(sheet)
  expect verdict(tab)[0] == "The payslip appears to be ₱1,350.00 short."

  tab.click("Pay rules")
  tab.click(fixed)
  expect verdict(tab)[0] == "The lines that you entered are right."
  expect due(tab, 1) == ("—", "₱13,050.00") and not tab.is_visible("Basic pay hours")

  tab.click("New claim")
  expect tab.is_checked(fixed)
  tab.click("Start")
  tab.click("Pay rules")
  expect tab.is_checked(fixed)

  tab.type("Paid for", "a day")
  expect not tab.is_visible(fixed)
}

test "a fixed salary is refused with a week's period, whichever comes first, and nothing changes" {
  why = "A fixed salary is paid for half a month (13 to 16 days) or a whole one (28 to 31), and this period has 7 days."
  tab = open_with(salaried(filled()))
  tab.click("Change details")
  tab.type("Last day", "2026-09-07")
  tab.click("Save details")
  expect tab.texts(role(:alert)) == [why] and tab.is_disabled("Undo")

  tab.click(fixed)
  tab.click("Save details")
  before = tab.stored(:local, storage_key)
  tab.click("Pay rules")
  tab.click(fixed)
  expect tab.texts(role(:alert)) == [why] and not tab.is_checked(fixed)
  expect tab.stored(:local, storage_key) == before
}

test "a waiting swap's effect has the time off that it would end, and then leave counts for nothing" {
  var sheet = salaried(filled())
  sheet.timesheet.remove(sep(15))
  sheet.roster.swaps = [Swap { day: sep(15), trade: :days(sep(19)) }]
  tab = open_with(sheet)
  expect due(tab, 1).1 == "₱11,850.00"
  tab.click("Claim")
  expect tab.has_text(css(".paper"), "approving it would raise what's due by ₱1,200.00.")

  mark_day(tab, "Tue 15 Sep", "Paid leave")
  tab.click("Roster")
  tab.click("Edit the swap of Tue 15 Sep")
  tab.type("Approved by", "Joy")
  tab.click("Save swap")
  expect due(tab, 1).1 == "₱13,050.00"
    and summary(tab, "Tue 15 Sep") == ""
    and verdict(tab)[3] == "0"
}

// Thursday the 3rd is leave, which payroll took off her salary.
fn docked(marks: List<(Day, Mark)>) -> Sheet {
  var sheet = salaried(filled(marks: marks))
  nights = 11 - marks.size
  sheet.payslip[:basic] = Entry { amount: 13_050, deduction: 1_200 }
  sheet.payslip[:night] = Entry { minutes: nights * 7 * 60, amount: Pesos.units(nights * 105_00) }
  sheet
}

fn expect_leave_is_claimed(tab: BrowserTab) {
  expect verdict(tab) == ["The payslip appears to be ₱1,200.00 short.", "80h", "8h", "0"]
  tab.click("Claim")
  expect tab.texts(css(".difference p")) == [
    "Due: ₱13,050.00. On the payslip: ₱13,050.00, less ₱1,200.00 for absences and lateness, which leaves ₱11,850.00.",
    "Thu 3 Sep 8h of paid leave left off this line, due at 100% ₱1,200.0000",
  ]
  expect tab.is_visible("The leave of Thu 3 Sep: Joy")
}

test "a deduction for approved leave is claimed, after a reload and from a saved copy too" {
  var sheet = docked([(sep(3), approved_leave)])
  sheet.payslip[:basic].deduction = none
  tab = open_with(sheet)
  expect verdict(tab)[0] == "The lines that you entered are right."
  tab.click("Payslip")
  enter(tab, "Less absences and lateness", "1,200")
  expect tab.texts(css(".totals dd")) == ["₱14,100.00", "₱12,900.00", "₱1,200.00"]
  expect_leave_is_claimed(tab)
  tab.reload()
  expect_leave_is_claimed(tab)

  tab.click("Save a copy")
  phone = open_tab("/", browser: "phone")
  open_file(phone, tab.downloads()[0].body.utf8_lossy())
  phone.click("Open")
  expect_leave_is_claimed(phone)
}

test "with no approver, that deduction is still claimed" {
  expect verdict(open_with(docked([(sep(3), Mark { kind: :leave })])))
    == ["The payslip appears to be ₱1,200.00 short.", "80h", "8h", "1"]
}

test "when either of two days' leave would fit the deduction, neither is named" {
  tab = open_with(docked([(sep(3), approved_leave), (sep(4), approved_leave)]))
  expect verdict(tab) == ["The payslip appears to be ₱1,200.00 short.", "72h", "0h", "0"]
  tab.click("Claim")
  expect tab.has_text(css(".difference"), "The totals fit more than one set of hours.")
}

test "a deduction can take the line below zero, and still counts once the salary isn't fixed" {
  var sheet = salaried(unfilled())
  sheet.marks[sep(3)] = approved_leave
  sheet.payslip[:basic] = Entry { amount: 13_050, deduction: 13_200 }
  tab = open_with(sheet)
  expect verdict(tab) == ["The payslip appears to be ₱1,200.00 short.", "0h", "8h", "0"]

  tab.click("Pay rules")
  tab.click(fixed)
  expect verdict(tab)[0] == "The payslip appears to be ₱1,350.00 short."
  tab.click("Payslip")
  expect tab.value("Less absences and lateness") == "13,200.00"
}

test "with no shifts and no marks, the headline asks for them unless money is owed" {
  var sheet = salaried(unfilled())
  expect verdict(open_with(sheet))[0] == "Enter your shifts to see what they should pay."
  sheet.payslip[:basic] = Entry { amount: 13_050, deduction: 13_200 }
  expect verdict(open_with(sheet))[0] == "The payslip appears to be ₱150.00 short."
}

// How Basic pay adds up, which Stretches, the claim and its copy all have to say alike.
fn basic_sum(tab: BrowserTab) -> List<Text> {
  tab.click("Stretches")
  (said, amounts) = (tab.texts(css(".step")), tab.texts(css(".basic-sum td:nth-child(2)")))
  steps = List.filled_by(said.size, i => "{said[i]} ({amounts[i]})")
  tab.click("Claim")
  tab.click("Copy as text")
  expect tab.is_visible("How Basic pay adds up") == not steps.is_empty()
  expect steps.all(step => tab.is_visible(step) and tab.copied()?.contains(step) == true)
  steps
}

test "lateness and an absence come off the salary, whether or not they're marked unpaid" {
  shifts = [
    worked(sep(1), "22:30-07:00", breaks: usual_meal),
    worked(sep(2), "22:30-07:30", breaks: usual_meal),
    approved(worked(sep(3), "22:00-08:00", breaks: usual_meal)),
  ]
  var sheet = salaried(filled(shifts: shifts))
  sheet.timesheet.remove(sep(4))
  tab = open_with(sheet)
  for is_marked in [false, true] {
    if is_marked { mark_day(tab, "Fri 4 Sep", "Unpaid") }
    expect [1, 2, 3].map(nth => due(tab, nth))
      == [("—", "₱11,775.00"), ("69h", "₱1,035.00"), ("1h", "₱187.50")]
    expect basic_sum(tab) == [
      "Salary: half of ₱26,100.00 a month (₱13,050.0000)",
      "Tue 1 Sep: 30m of unpaid time off (−₱75.0000)",
      "Fri 4 Sep: 8h of unpaid time off (−₱1,200.0000)",
      "Total: rounded once, to ₱11,775.00 (₱11,775.0000)",
    ]
    expect tab.is_visible("You were rostered but have no times for Fri 4 Sep.") == not is_marked
  }
}

test "a rest day's hours on a holiday are on top of the salary, and are traced if they're missed" {
  sunday = approved(worked(aug(30), "22:00-07:00", breaks: usual_meal))
  var sheet = salaried(filled(first: aug(16), last: aug(31), shifts: [sunday]))
  sheet.payslip[:basic] = Entry { amount: 13_050 }
  sheet.payslip[:night] = Entry { minutes: 84 * 60, amount: 1_428 }
  sheet.payslip[:overtime] = nothing
  sheet.payslip[:rest_day] = Entry { minutes: 8 * 60, amount: 1_560 }
  sheet.payslip[:special] = Entry { minutes: 8 * 60, amount: 360 }
  sheet.payslip[:regular] = Entry { minutes: 8 * 60, amount: 1_200 }
  tab = open_with(sheet)
  expect verdict(tab)[0] == "The payslip appears to be ₱292.50 short."
  expect basic_sum(tab)[1..] == [
    "Shift of Sun 30 Aug: 6h of work that the salary doesn't cover (₱900.0000)",
    "Total: rounded once, to ₱13,950.00 (₱13,950.0000)",
  ]
  [cause] = causes(tab) else panic("there's one")
  expect cause.starts_with(
    "It appears that hours after midnight were paid at the rate of the day the shift began."
  )

  tab.click("Pay rules")
  tab.click("The holiday lines include basic pay")
  expect basic_sum(tab)[1..4] == [
    "Shift of Thu 20 Aug: 6h of normal hours listed in full under special day (−₱900.0000)",
    "Shift of Fri 21 Aug: 2h of normal hours listed in full under special day (−₱300.0000)",
    "Shift of Mon 31 Aug: 2h of normal hours listed in full under regular holiday (−₱300.0000)",
  ]
}

test "by the hour, Basic pay is added up only if there's paid time off" {
  expect basic_sum(open_tab("/")).is_empty()
  var sheet = paid_by_the_day()
  sheet.timesheet.remove(sep(8))
  sheet.payslip[:basic] = Entry { minutes: 72 * 60 }
  sheet.payslip[:night] = Entry { minutes: 60 * 60 }
  tab = open_with(sheet)
  expect basic_sum(tab) == [
    "Worked: 68h at 100% (₱10,200.0000)",
    "Thu 3 Sep: 4h of paid leave (₱600.0000)",
    "Mon 7 Sep: 8h of paid holiday (₱1,200.0000)",
    "Tue 8 Sep: 8h of unpaid time off (₱0.0000)",
    "Total: rounded once, to ₱12,000.00 (₱12,000.0000)",
  ]
  tab.click("Stretches")
  expect tab.texts(css(".basic-sum td:has(.danger)"))
    == ["Mon 7 Sep: 8h of paid holiday Appears underpaid"]
}

test "a salary that's all lost shows what keeps it at zero" {
  expect basic_sum(open_with(salaried(unfilled())))[12..] == [
    "Added back: Basic pay never goes below zero (₱150.0000)",
    "Total: rounded once, to ₱0.00 (₱0.0000)",
  ]
}

test "an empty salary has its sum in place of its hours, and one that isn't traced points to it" {
  var sheet = docked([(sep(3), approved_leave)])
  sheet.payslip[:basic] = Entry { minutes: 88 * 60, amount: 0 }
  tab = open_with(sheet)
  expect verdict(tab) == ["The payslip appears to be ₱13,050.00 short.", "80h", "0h", "0"]
  tab.click("Claim")
  expect tab.texts(css(".difference p")) == [
    "Due: ₱13,050.00. On the payslip: ₱0.00.",
    "Salary half of ₱26,100.00 a month ₱13,050.0000",
    "Thu 3 Sep 8h of paid leave, which the salary covers ₱0.0000",
    "Total rounded once, to ₱13,050.00 ₱13,050.0000",
  ]
  expect tab.count(css(".caveat")) == 0 and not tab.is_visible("How Basic pay adds up")

  tab.click("Payslip")
  enter(tab, "Less absences and lateness", "77")
  expect basic_sum(tab).size == 3
  expect tab.is_visible(
    "This couldn't be traced to particular hours. See how Basic pay adds up, below."
  )
}

// This is its Basic pay, and every other line has just the hours and the amount that are due.
fn with_basic(sheet: Sheet, basic: Entry) -> Sheet {
  var paid = copy sheet
  for row in sheet.compare(sheet.stretches()) {
    paid.payslip[row.line] = Entry { minutes: row.due.minutes, amount: row.due.amount }
  }

  paid.payslip[:basic] = basic
  paid
}

fn on_leave(days: List<Day>, shifts: List<Shift> = []) -> Sheet {
  filled(shifts: shifts, marks: days.map(day => (day, approved_leave)))
}

fn deducting(deduction: Amount, sheet: Sheet) -> Sheet {
  with_basic(salaried(sheet), Entry { amount: 13_050, deduction })
}

// The headline, the time that's traced as underpaid, and the days or hours that the claim names.
fn traced(tab: BrowserTab) -> (Text, Text, List<Text>) {
  said = verdict(tab)
  tab.click("Claim")
  (said[0], said[2], tab.texts(css(".hours b")))
}

fn short_by(amount: Str) -> Text { "The payslip appears to be ₱{amount} short." }

fn causes(tab: BrowserTab) -> List<Text> {
  tab.texts(css(".paper li")).filter(it => it.starts_with("It "))
}

const two_days: List<Text> = ["Thu 3 Sep", "Fri 4 Sep"]
const five_days: List<Text> = ["Mon 7 Sep", "Tue 8 Sep", "Wed 9 Sep", "Thu 10 Sep", "Fri 11 Sep"]
const tie = "The totals fit more than one set of hours."

test "two days of docked leave are each named, counted and marked" {
  tab = open_with(deducting(2_400, on_leave([3, 4].map(sep))))
  expect due(tab, 2) == ("63h", "₱945.00")
  expect verdict(tab) == [short_by("2,400.00"), "72h", "16h", "0"]
  for day in two_days {
    expect summary(tab, day) == "Paid leave · 8h off 8h underpaid"
  }

  tab.click("Claim")
  expect tab.texts(css(".hours"))
    == two_days.map(day => "{day} 8h of paid leave left off this line, due at 100% ₱1,200.0000")
  expect causes(tab)
    == ["It appears that a day's paid time off wasn't paid (3 Sep, 4 Sep). See basic pay."]
  expect tab.count(css(".caveat")) == 1

  tab.click("Stretches")
  expect tab.texts(css(".basic-sum td:has(.danger)"))
    == two_days.map(day => "{day}: 8h of paid leave, which the salary covers Appears underpaid")
}

test "a week of docked leave is named day by day" {
  tab = open_with(deducting(6_000, on_leave([7, 8, 9, 10, 11].map(sep))))
  expect traced(tab) == (short_by("6,000.00"), "40h", five_days)
}

test "on daily pay, docked leave is found from Basic pay's amount, its hours or both" {
  (two, five) = (daily(on_leave([3, 4].map(sep))), daily(on_leave([7, 8, 9, 10, 11].map(sep))))
  expect traced(open_with(with_basic(two, Entry { amount: 10_800 })))
    == (short_by("2,400.00"), "16h", two_days)
  expect traced(open_with(with_basic(five, Entry { minutes: 48 * 60, amount: 7_200 })))
    == (short_by("6,000.00"), "40h", five_days)

  (_, time, named) = traced(open_with(with_basic(five, Entry { minutes: 48 * 60 })))
  expect (time, named) == ("40h", five_days)
}

test "when any two of three days' leave would fit the deduction, none is named" {
  tab = open_with(deducting(2_400, on_leave([2, 3, 4].map(sep))))
  expect traced(tab) == (short_by("2,400.00"), "0h", [])
  expect tab.has_text(css(".difference"), tie)
}

test "the lengths of three days' leave can tell whether two were docked, or all" {
  sheet = on_leave([2, 3, 4].map(sep), shifts: [worked(sep(2), "22:00-02:00")])
  expect traced(open_with(deducting(2_400, sheet))) == (short_by("2,400.00"), "16h", two_days)
  expect traced(open_with(deducting(3_000, sheet)))
    == (short_by("3,000.00"), "20h", ["Wed 2 Sep"] + two_days)
}

test "docked leave is found beside a fair deduction for lateness, and missed overtime" {
  shifts = [
    worked(sep(1), "22:30-07:00", breaks: usual_meal),
    approved(worked(sep(8), "22:00-08:00", breaks: usual_meal)),
  ]
  var sheet = deducting(2_475, on_leave([3, 4].map(sep), shifts: shifts))
  sheet.payslip[:overtime] = nothing
  tab = open_with(sheet)
  expect traced(tab) == (short_by("2,587.50"), "17h", two_days + ["Wed 9 Sep 07:00–08:00"])
  expect tab.texts(css(".difference h3"))
    == ["1. Basic pay ₱2,400.00 short", "2. Overtime ₱187.50 short"]
}

test "two docked holidays are named, though payroll rounded each day's pay" {
  marks = [dec(24), dec(25)].map(day => (day, Mark { kind: :holiday }))
  sheet = salaried(filled(first: dec(16), last: dec(31), marks: marks), amount: 28_000)
  tab = open_with(with_basic(sheet, Entry { amount: 14_000, deduction: 2_574.72 }))
  expect traced(tab) == (short_by("2,574.72"), "16h", ["Thu 24 Dec", "Fri 25 Dec"])
}

test "a deduction that no days' leave would fit isn't traced" {
  tab = open_with(deducting(2_000, on_leave([3, 4].map(sep))))
  expect traced(tab) == (short_by("2,000.00"), "0h", [])
  expect tab.has_text(css(".difference"), "This couldn't be traced to particular hours.")
}

test "the period's only day of leave is named once, with one cause" {
  tab = open_with(deducting(1_200, on_leave([sep(3)])))
  expect traced(tab) == (short_by("1,200.00"), "8h", ["Thu 3 Sep"])
  expect causes(tab)
    == ["It appears that a day's paid time off wasn't paid (3 Sep). See basic pay."]
}

const less = "Less absences and lateness"

test "on daily pay, a deduction for lateness comes off Basic pay, in place of comparing its hours" {
  set_time_limit(120s)
  late = worked(sep(2), "23:00-07:00", breaks: usual_meal)
  tab = open_with(daily(filled(shifts: [late])))
  tab.click("Payslip")
  enter(tab, less, "150")
  enter(tab, "Basic pay hours", "88")
  enter(tab, "Basic pay amount", "13,200")
  enter(tab, "Night differential amount", "1,000")
  expect verdict(tab)[0] == short_by("140.00")
  expect tab.value("Basic pay hours") == "88:00" and tab.is_visible("Not compared")
  tab.click("Claim")
  expect tab.texts(css(".difference h3")) == ["1. Night differential ₱140.00 short"]

  tab.click("Payslip")
  enter(tab, less, "300")
  expect verdict(tab)[0] == short_by("290.00")
  tab.click("Claim")
  expect tab.texts(css(".difference p"))[0]
    == "Due: 87h, ₱13,050.00. On the payslip: ₱13,200.00, less ₱300.00 for absences and lateness, which leaves ₱12,900.00."

  tab.click("Payslip")
  for text in ["0", ""] {
    enter(tab, less, text)
    expect verdict(tab)[0] == "The payslip has ₱10.00 more than expected."
    expect tab.texts(css(".difference"))[0] == "₱150.00 over 1h too many"
    expect not tab.is_visible("Not compared")
  }
}

test "on daily pay, a deduction for leave is traced, though the payslip prints the leave's hours" {
  var sheet = daily(on_leave([sep(3)]))
  sheet.payslip[:basic] = Entry { minutes: 88 * 60, amount: 13_200, deduction: 1_200 }
  sheet.payslip[:night] = Entry { minutes: 70 * 60, amount: 1_050 }
  expect traced(open_with(sheet)) == (short_by("1,200.00"), "8h", ["Thu 3 Sep"])
}
