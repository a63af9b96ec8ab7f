// Reads the claim and the CSV as payroll would, on drawn sheets, and checks them with the clerk.
import time
import ./basic_sum
import ./clerk
import ./clock
import ./drawn
import ./helpers { letter_of, nothing, section }
import ./ledger
import ./letter { Letter }
import ./lines { Line }
import ./money { BasicPay, Pesos }
import ./payroll { factor_on }
import ./report { Report }
import ./sheet { Sheet }
import ./typed
import ./words

// A payslip with one slip in it. On some, a line is also empty and another has no amount.
fn with_slip(seed: Int) -> Sheet {
  var sheet = payroll.run(seed).sheet
  if seed % 5 == 0 { sheet.payslip[Line.all[seed % 6]] = nothing }

  if seed % 7 == 0 { sheet.payslip[Line.all[seed / 7 % 6]].amount = none }
  sheet
}

fn time_in(text: Str) -> Int { typed.read_time(text) else panic("not a time") }

// From the start, up to the next time that the clock shows the end.
fn minutes_between(day: Int, start: Str, end: Str) -> List<Int> {
  length = (time_in(end) - time_in(start) - 1).floor_mod(1440) + 1
  List.filled_by(length, i => day * 1440 + time_in(start) + i)
}

// Reads "Thu 20 Aug 22:00–00:00; Fri 21 Aug 00:00–02:00, 03:00–07:00".
fn minutes_named(when: Str, sheet: Sheet) -> List<Int> {
  near = List.filled_by(36, i => sheet.period.first - 2 + i)
  var found = List<Int>()
  for part in when.split_text("; ") {
    day = near.first_where(day => part.starts_with("{words.day(day)} ")) else panic("no such day")
    for times in part[words.day(day).size..].split(',') {
      (start, some(end)) = times.cut_text("–") else panic("times need a dash")
      found.append(minutes_between(day, start, end))
    }
  }

  found
}

fn digits(amount: Str) -> Text { amount.replace(",", "").replace("₱", "").replace("…", "") }

// The exact pay for so many millionths of a minute, cut at four places.
fn cut_pay(weight: Int, pay: BasicPay) -> Text {
  (centavos, minutes) = clerk.basic_rate(pay)
  cut = Int(i128(weight.abs()) * centavos * 100 / (minutes * 1_000_000))
  "{if weight < 0 { "−" } else { "" }}{cut / 10_000}.{(cut % 10_000).zero_pad(4)}"
}

test "the claim asks for what the clerk says is owed, and lists just the lines that differ" {
  set_time_limit(120s)
  sheet = with_slip(each(0..drawn.sheets_tried))
  written = letter_of(sheet)
  var due: Pesos = 0, paid: Pesos = 0, expected = List<(Text, Text, Bool)>()
  for i, (minutes, centavos) in clerk.due(sheet) {
    entry = sheet.payslip[Line.all[i]]
    is_salary = i == 0 and sheet.basic_pay.is_fixed
    net = entry.amount.map(amount => Pesos.units(amount.units - (entry.deduction?.units else 0)))
    (missing, short) = (
      if is_salary { 0 } else { minutes - (entry.minutes else minutes) },
      Pesos.units(centavos) - (net else Pesos.units(centavos)),
    )
    if net is some(amount) { (due, paid) = (due + amount + short, paid + amount) }

    label = Line.all[i].label
    if written.differences.first_where(it => it.line == label) is some(item) {
      printed = entry.amount.map(amount => ", {words.pesos(amount)}") else ""
      less = entry.deduction.map(
        it => ", less {words.pesos(it)} for absences and lateness, which leaves {words.pesos(net else 0)}"
      ) else ""
      expect item.figures
        == if is_salary {
          "Due: {words.pesos(Pesos.units(centavos))}. On the payslip: {printed[2..]}{less}."
        } else {
          "Due: {words.duration(minutes)}, {words.pesos(Pesos.units(centavos))}. On the payslip: {words.duration(entry.minutes else 0)}{printed}."
        }
    }

    if short != 0 {
      expected.push(
        (label, "{words.pesos(short.abs())} {if short > 0 { "short" } else { "over" }}", short > 0)
      )
    } else if missing != 0 {
      expected.push(
        (
          label,
          "{words.duration(missing)} {if missing > 0 { "missing" } else { "too many" }}",
          missing > 0,
        )
      )
    }
  }

  expect written.differences.map(it => (it.line, it.verdict, it.is_short)) == expected
  expect written.request.contains(
    "come to {words.pesos(due)}, and the payslip has {words.pesos(paid)}."
  )
  expect written.request.contains("pay the remaining {words.pesos(due - paid)}") == (due > paid)
  expect written.request.contains("overpaid")
    == (due > paid and expected.any(it => it.1.ends_with("over")))
}

// The lines that the clerk would say a balance leaves out. There's none if no amount is entered.
pub fn left_out(sheet: Sheet) -> List<Line> {
  if Line.all.all(line => sheet.payslip[line].amount is none) { return [] }
  due = clerk.due(sheet)
  Line.all.filter(line => {
    entry = sheet.payslip[line]
    has_hours = (entry.minutes else 0) > 0 and not (line == :basic and sheet.basic_pay.is_fixed)
    entry.amount is none and (due[Int(line)].1 > 0 or has_hours)
  })
}

// The lines that this text warns of.
pub fn warned_of(text: Str) -> List<Line> {
  named = Line.all.filter(line => text.contains(line.label.lower_ascii()))
  expect text.contains("may be larger or smaller") == not named.is_empty()
  named
}

// The seed's six lowest bits say which amounts are blank.
pub fn with_blanks(seed: Int) -> Sheet {
  var sheet = payroll.run(seed).sheet
  for i, line in Line.all {
    if (seed >> i) & 1 == 1 { sheet.payslip[line].amount = none }
  }

  sheet
}

test "the request warns of just the lines that its balance leaves out, whichever are blank" {
  set_time_limit(120s)
  sheet = with_blanks(each(0..drawn.sheets_tried))
  expect warned_of(letter_of(sheet).request) == left_out(sheet)
}

test "each entry of named hours has its own minutes, length, rate and money" {
  set_time_limit(120s)
  sheet = with_slip(each(0..drawn.sheets_tried))
  report = Report(sheet)
  owed = Map.of(clerk.minutes(sheet), it => (it.at, clerk.postings(it.premiums, sheet.rules)))
  written = Letter.of(sheet, report)
  text = written.text()
  for i, item in written.differences {
    // An empty salary has the steps of its sum, which the next test reads.
    if item.details.first()?.when == "Salary" { continue }
    var paid = Map<Int, Int?>()
    for change in report.findings[i].sure_changes() {
      for minute in change.stretch.span.from..change.stretch.span.to { paid[minute] = change.paid }
    }

    // Time off comes last, and has its day and length in place of times.
    withheld = report.findings[i].sure_time_off()
    of_work = item.details[..item.details.size - withheld.size]
    expect item.details[of_work.size..].map(
      it => (it.when, "{it.what.cut_text(" of paid ").0}", digits(it.amount))
    )
      == clerk.attendance(sheet)
        .filter(it => withheld.any(named => named.day == it.day))
        .map(
          it => (
            words.day(it.day),
            words.duration(it.paid_off()),
            cut_pay(it.paid_off() * 1_000_000, sheet.basic_pay),
          )
        )

    expect of_work.flat_map(it => minutes_named(it.when, sheet)).sorted() == paid.keys().sorted()
    expect text.contains(item.figures) and text.contains(item.caveat else "")
    for hours in of_work {
      named = minutes_named(hours.when, sheet)
      line = report.findings[i].row.line
      [(due, got)] = Set.of(named.map(it => (factor_on(line, owed[it]), paid[it]))).keys() else {
        panic("an entry's minutes were paid alike")
      }

      expect hours.what.starts_with("{words.duration(named.size)} ")
      expect hours.what.contains("due at {words.factor(due else 0)}") == (due is not none)
      expect hours.what.contains("left off") == (got is none)
      expect got is none or hours.what.contains(" at {words.factor(got else 0)}")
      expect digits(hours.amount)
        == cut_pay(named.size * ((due else 0) - (got else 0)), sheet.basic_pay)
    }
  }
}

test "the steps of Basic pay have each day's time off, and add up to what the clerk says is due" {
  set_time_limit(120s)
  sheet = with_slip(each(0..drawn.sheets_tried))
  (report, days, pay) = (Report(sheet), clerk.attendance(sheet), sheet.basic_pay)
  var steps = basic_sum.shown(sheet, report)
  expect steps.is_empty() == not (pay.is_fixed or days.any(it => it.paid_off() > 0))

  text = Letter.of(sheet, report).text()
  for step in steps {
    said = "- {step.when}: {step.what} ("
    [_, rest] = text.split_text(said).list() else panic("it's there once")
    expect digits(rest.cut(')').0) == cut_pay(step.weight, pay)
  }

  total = steps.pop() else return
  expect steps.sum(it => it.weight) == total.weight
  expect total.what.ends_with(words.pesos(Pesos.units(clerk.due(sheet)[0].1)))
  for it in days {
    minutes = if pay.is_fixed { it.paid_off() - it.off } else { it.paid_off() }
    own = steps.filter(step => step.when == words.day(it.day))
    expect own.size == Int(it.off > 0)
    expect own.all(
      step => step.weight == minutes * 1_000_000
        and step.what.starts_with("{words.duration(it.off)} of ")
    )
  }

  (_, elsewhere, on_top) = clerk.salary_minutes(sheet)
  expect steps.filter(it => it.when.starts_with("Shift of ")).sum(it => it.weight)
    == (if pay.is_fixed { (on_top - elsewhere) * 1_000_000 } else { 0 })
}

test "the claim says once that other hours may fit, just when it names some on a line that paid" {
  set_time_limit(120s)
  seed = each(0..drawn.sheets_tried)
  sheet = if seed % 2 == 0 { with_slip(seed) } else { with_blanks(seed) }
  written = letter_of(sheet)
  is_guessing = Line.all.any(line => {
    entry = sheet.payslip[line]
    has_hours = (entry.minutes else 0) > 0 and not (line == :basic and sheet.basic_pay.is_fixed)
    (has_hours or (entry.amount else 0) > 0 or (entry.deduction else 0) > 0)
      and written.differences.any(it => it.line == line.label and not it.details.is_empty())
  })

  paragraphs = written.text().split_text("\n\n").list()
  expect paragraphs.count(it => it.contains("the simplest fit")) == Int(is_guessing)

  // The title, the facts and the request come before the differences.
  expect paragraphs[3 + written.differences.size].contains("the simplest fit") == is_guessing
}

test "the missing approvals name just the minutes that lack one" {
  set_time_limit(120s)
  sheet = drawn.sheet(each(0..drawn.sheets_tried))
  var items = section(letter_of(sheet), "Approvals still missing")
  expect not items.is_empty()
  items.retain(it => it.contains(" in the shift of "))
  for day in sheet.period.days() {
    lacking = clerk.minutes(sheet).filter(it => it.shift_day == day and it.lacks_approval)
    if lacking.is_empty() { continue }
    (what, some(rest)) = items.remove(0).cut_text(" in the shift of {words.day(day)} (")
      else panic("it's another shift")
    expect minutes_named(rest.cut(')').0, sheet) == lacking.map(it => it.at)

    overtime = lacking.count(it => it.premiums.is_overtime)
    expect what.starts_with("{words.duration(overtime)} of overtime") == (overtime > 0)
    expect what.ends_with("{words.duration(lacking.size - overtime)} outside the roster")
      == (overtime < lacking.size)
  }

  expect items.is_empty()
}

test "leave that was taken is missing its approval, or else has it on record" {
  set_time_limit(120s)
  sheet = drawn.sheet(each(drawn.plain_sheets..drawn.sheets_tried))
  var missing = List<Text>(), on_record = List<Text>()
  for it in clerk.attendance(sheet).filter(it => it.mark?.kind == :leave) {
    if it.mark?.approved_by is some(name) {
      on_record.push("The leave of {words.day(it.day)}: {name}")
    } else if it.off > 0 {
      missing.push(
        "{words.duration(it.off)} of paid leave on {words.day(it.day)}. It's counted in what's due."
      )
    }
  }

  written = letter_of(sheet)
  for (title, expected) in [
    ("Approvals still missing", missing),
    ("Approvals on record", on_record),
  ] {
    expect section(written, title).filter(it => it.contains("leave")) == expected
  }
}

// Which of a row's minutes its note marks. That's all of them, unless it gives times.
fn marked_underpaid(row: Str, minutes: [Int]) -> List<Int> {
  (_, some(rest)) = row.cut_text("Appears underpaid") else return []
  (start, some(end)) = rest.cut(',').0.replace(`"`, "").cut_text("–") else return minutes
  minutes_between(minutes[0] / 1440, start, end)
}

test "the CSV has every worked minute once, with its shift, rate, pay and notes" {
  set_time_limit(120s)
  sheet = with_slip(each(0..drawn.sheets_tried))
  report = Report(sheet)
  worked = Map.of(clerk.minutes(sheet), it => (it.at, it))
  underpaid = report.underpaid_work()
  var seen = List<Int>()
  for row in ledger.as_csv(ledger.rows(sheet, report)).lines()[1..] {
    [shift, date, from, to, length, _, rate, pay, ..] =
      row.split(',').list() else panic("it's short")
    minutes = minutes_between((time.Date.parse(date) else panic("a date")).day_number(), from, to)
    seen.extend(minutes)

    first = worked[minutes[0]]
    factor = clerk.postings(first.premiums, sheet.rules).sum(it => it.1)
    expect (shift, length) == ("{clock.date_of(first.shift_day)}", "{minutes.size}")
    expect (rate, pay) == (words.factor(factor), cut_pay(minutes.size * factor, sheet.basic_pay))
    expect row.contains("No approval") == first.lacks_approval
    expect marked_underpaid(row, minutes)
      == minutes.filter(minute => underpaid.any(it => it.span.has(minute)))
  }

  expect seen == worked.keys()
}
