import ./clock
import ./example
import ./helpers { aug }
import ./letter
import ./pay_rules { PayRules }
import ./shift
import ./slips { Slip }

// The figures in this file were worked out separately, with exact fractions.
test "the example's lines come to what was worked out by hand" {
  report = Report(example.sheet())
  expect report.rows.map(row => (row.due.minutes, row.due.amount)) == [
    (84 * 60, 13_517.24),
    (77 * 60, 1_414.16),
    (4 * 60 + 45, 1_640.98),
    (4 * 60, 836.78),
    (6 * 60, 289.66),
    (4 * 60, 1_029.89),
  ]
  expect report.balance() == 2_056.81
}

test "the example's shortfall is traced to three mornings, with nothing left over" {
  report = Report(example.sheet())
  for finding in report.findings {
    expect finding.is_pinned_down() and finding.traces.all(trace => trace.leftover == 0)
    expect finding.sure_causes() == [Slip { kind: :start_day_rate }]
  }

  mornings = [21, 27, 31].map(
    date => report.underpaid_work()
      .filter(it => it.terms.date == aug(date))
      .sum(it => it.span.minutes())
  )
  expect mornings == [360, 75, 360]
  expect report.underpaid_work().sum(stretch => stretch.span.minutes()) == 795
}

test "the example lacks one approval for overtime, and one for a swap" {
  report = Report(example.sheet())
  expect report.unapproved.map(it => (it.day, it.stretches.size)) == [(aug(26), 1)]
  expect report.waiting_swaps.map(it => (it.swap.colleague, it.effect)) == [("Bea", 0)]
}

test "hours that were only put on the wrong line aren't called underpaid" {
  var sheet = example.sheet()
  sheet.rules.ordinary_overtime = 0
  sheet.payslip.clear()
  sheet.payslip[:basic] = payslip.Entry { minutes: 82 * 60 + 45 }
  sheet.payslip[:overtime] = payslip.Entry { minutes: 0 }
  sheet.period.last = aug(29)
  report = Report(sheet)
  expect report.findings.map(finding => finding.is_pinned_down()) == [true, true]
  expect report.underpaid_work().is_empty()
}

// The rest of this file draws shifts, rules and payslips, and checks them minute by minute.

type Start = Int where 12 * 60 <= it < 24 * 60
type Length = Int where 1 <= it < 12 * 60
type Nights = List<(Start, Length)> where 1 <= it.size <= 7
type Figure = blank | zero | right | half
type Figures = List<(Figure, Figure)> where it.size == 6

fn Figure.of(self, due: Int) -> Int? {
  match self {
    :blank => none
    :zero => 0
    :right => due
    :half => due / 2
  }
}

// The shifts begin on Thursday the 20th, so they meet a special day, and then rest days. The last
// is on the Sunday before a regular holiday. Some are long enough to be cut into pieces.
fn drawn_sheet(nights: Nights, rules: PayRules, figures: Figures) -> Sheet {
  var sheet = Sheet { ..example.sheet(), rules, timesheet: shift.Timesheet() }
  for i, (start, length) in nights {
    day = aug(if i == nights.size - 1 { 30 } else { 20 + i })
    from = clock.midnight(day) + start
    sheet.timesheet.put(shift.Shift { day, span: clock.Span { from, to: from + length } }) catch _ {
      panic("they fit")
    }
  }

  for i, row in sheet.compare(sheet.stretches()) {
    sheet.payslip[row.line] = payslip.Entry {
      minutes: figures[i].0.of(row.due.minutes)
        .map(it => payslip.PaidMinutes.of(it) else panic("it fits")),
      amount: figures[i].1.of(row.due.amount.units)
        .map(it => money.Amount.of(Pesos.units(it)) else panic("it fits")),
    }
  }

  sheet
}

fn each_minute(work: [Stretch]) -> List<Int> {
  work.flat_map(it => List.filled_by(it.span.minutes(), i => it.span.from + i)).sorted()
}

// Each empty line in turn takes an overpayment that names no hours, if one is within a peso.
fn paid_on_another_line(report: Report) -> List<Line> {
  var spare = report.findings
    .filter(it => not it.names_hours())
    .map(it => (it.row.paid.amount?.units else 0) - it.row.due.amount.units)
    .filter(it => it > 0)
  var elsewhere = List<Line>()
  for row in report.rows {
    if not row.paid.is_empty() or row.due.amount == 0 { continue }
    at = spare.find_where(it => (it - row.due.amount.units).abs() <= 100) else continue
    spare.remove(at)
    elsewhere.push(row.line)
  }

  elsewhere
}

test "an empty line's minutes are all named, and each loss counts once, whatever the other lines say" (
  nights: Nights,
  rules: PayRules,
  figures: Figures,
) {
  set_time_limit(120s)
  sheet = drawn_sheet(nights, rules, figures)
  report = Report(sheet)
  written = letter.Letter.of(sheet, report)
  elsewhere = paid_on_another_line(report)
  var losses = Map<Int, Int>()
  for i, finding in report.findings {
    (row, named) = (finding.row, finding.sure_changes())
    for change in named.filter(_ => not elsewhere.has(row.line)) {
      for minute in each_minute([change.stretch]) {
        losses.get_or_insert(minute, 0) += (change.due else 0) - (change.paid else 0)
      }
    }

    if (row.paid.minutes else 0) > 0 or (row.paid.amount else 0) > 0 { continue }
    belonging = report.work.filter(it => row.line.minutes_in(it, rules) > 0)
    expect each_minute(named.map(it => it.stretch)) == each_minute(belonging)
    expect named.sum(it => it.missed_weight()) == row.due.weight
    expect written.differences[i].caveat is none
    expect written.differences[i].details.all(it => it.what.contains("left off this line"))
  }

  losses.retain((_, loss) => loss > 0)
  expect each_minute(report.underpaid_work()) == losses.keys().sorted()
  expect written.request == letter.Letter.of(sheet, Report { ..report, findings: [] }).request
}
