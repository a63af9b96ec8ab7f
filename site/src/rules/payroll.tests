// A payroll that makes slips on a drawn sheet. It works from the clerk's minutes, and not from
// slips.stet, so it knows by itself which minutes it paid wrongly.
import random
import ./clerk { Minute }
import ./drawn
import ./lines { Line }
import ./money { Amount, Pesos }
import ./payslip { Entry }
import ./report { Report }
import ./sheet { Sheet }
import ./slips { Slip, SlipKind }

// `paid` has what each worked minute put on each line.
pub data Run { sheet: Sheet, slip: Slip, paid: Map<Int, List<(Line, Int)>> }

pub fn run(seed: Int) -> Run {
  var sheet = drawn.sheet(seed), rng = random.stream(seed, 1)
  worked = clerk.minutes(sheet)
  chosen = rng.choice(worked)
  paid_days = clerk.attendance(sheet).filter(it => it.paid_off() > 0)
  of_work = SlipKind.all.filter(it => it != :time_off_missed)
  kind = if paid_days.size > 0 and seed % 3 == 0 {
    SlipKind.time_off_missed
  } else {
    of_work[seed % of_work.size]
  }

  day = match kind {
    :holiday_missed => chosen.map(minute => minute.at / 1440)
    :rest_day_missed | :overtime_missed | :night_missed | :shift_missed => chosen?.shift_day
    :time_off_missed => rng.choice(paid_days)?.day
    else => none
  }

  slip = Slip { kind, day }
  paid = pay(sheet, [slip])
  print(
    edit sheet,
    paid,
    if kind == :time_off_missed and day is some(docked) { [docked] } else { [] },
  )
  Run { sheet, slip, paid }
}

// Fills in the payslip, with what was paid for work, and all paid time off but these days'.
pub fn print(edit sheet: Sheet, paid: Map<Int, List<(Line, Int)>>, docked: [Int]) {
  days_paid = clerk.attendance(sheet).filter(it => not docked.has(it.day))
  posted = paid.values().flat_map(it => it) + days_paid.flat_map(it => it.postings())
  for i, (minutes, centavos) in clerk.totals(posted, sheet) {
    sheet.payslip[Line.all[i]] = Entry { minutes, amount: Amount.of(Pesos.units(centavos)) }
  }

  // It prints a salary in full, and takes off any that it doesn't pay.
  if sheet.basic_pay.is_fixed {
    net = Pesos.units(clerk.totals(posted, sheet)[0].1)
    in_full = max(net, Pesos.units(sheet.basic_pay.amount.units / 2))
    sheet.payslip[:basic].amount = Amount.of(in_full)
    sheet.payslip[:basic].deduction = if net < in_full { Amount.of(in_full - net) } else { none }
  }
}

pub fn pay(sheet: Sheet, made: [Slip]) -> Map<Int, List<(Line, Int)>> {
  var known = copy sheet
  if made.any(slip => slip.kind == :swaps_ignored) { known.roster.swaps.clear() }

  worked = clerk.minutes(sheet)
  var paid = Map<Int, List<(Line, Int)>>()
  var firsts = Map<Int, Minute>()
  var counts = Map<(Int, Int), Int>()
  for i, minute in clerk.minutes(known) {
    first = copy firsts.get_or_insert(minute.shift_day, minute)
    shift_and_date = (minute.shift_day, minute.at / 1440)
    counts.get_or_insert(shift_and_date, 0) += 1

    var seen = copy minute.premiums, is_left_out = false, paid_as_on = minute.at / 1440
    for slip in made {
      is_its_shift = slip.day == minute.shift_day
      match slip.kind {
        :start_day_rate => {
          (seen.day_type, seen.is_rest_day) = (first.premiums.day_type, first.premiums.is_rest_day)
          paid_as_on = first.at / 1440
        }
        :overtime_restarted =>
          seen.is_overtime = counts[shift_and_date] > sheet.rules.overtime_after
        :unapproved_left_out => if worked[i].lacks_approval { is_left_out = true }
        :night_skips_overtime => seen.is_night = seen.is_night and not seen.is_overtime
        :holiday_missed => if slip.day == paid_as_on { seen.day_type = :ordinary }
        :rest_day_missed => seen.is_rest_day = seen.is_rest_day and not is_its_shift
        :overtime_missed => if is_its_shift and minute.premiums.is_overtime { is_left_out = true }
        :night_missed => seen.is_night = seen.is_night and not is_its_shift
        :shift_missed => if is_its_shift { is_left_out = true }
        :swaps_ignored | :night_on_basic | :time_off_missed => {}
      }
    }

    var posted = if is_left_out { [] } else { clerk.postings(seen, sheet.rules) }
    for edit (line, factor) in posted {
      if line == :night and made.any(slip => slip.kind == :night_on_basic) {
        factor = sheet.rules.night_extra * 10_000
      }
    }

    paid[minute.at] = posted
  }

  paid
}

pub fn factor_on(line: Line, posted: [(Line, Int)]) -> Int? {
  posted.first_where(it => it.0 == line)?.1
}

test "after any one slip, the claim finds it, and names no minute that was paid otherwise" {
  set_time_limit(120s)
  Run { sheet, slip, paid } = run(each(0..drawn.sheets_tried))
  for finding in Report(sheet).findings {
    row = finding.row
    for change in finding.sure_changes() {
      for minute in change.stretch.span.from..change.stretch.span.to {
        expect factor_on(row.line, paid[minute]) == change.paid
      }
    }

    for workday in finding.sure_time_off() {
      expect slip == Slip { kind: :time_off_missed, day: workday.day }
    }

    is_rounding = (row.missing_minutes() else 0) == 0 and (row.shortfall() else 0).abs() <= 1
    expect is_rounding or finding.traces.any(trace => trace.causes == [slip])
  }
}

test "any mix of slips is replayed as this payroll would pay it, minute by minute" {
  set_time_limit(120s)
  seed = each(0..drawn.sheets_tried)
  sheet = drawn.sheet(seed)
  work = sheet.stretches()
  var rng = random.stream(seed, 3), made = List<Slip>()
  for slip in slips.candidates(work, []) {
    if rng.chance(if slip.day is none { 0.5 } else { 0.15 }) { made.push(slip) }
  }

  changes = slips.changes(slips.pieces(work, sheet.setting()), made, sheet.rules)
  (due, paid) = (pay(sheet, []), pay(sheet, made))
  for minute, posted in paid {
    for line in Line.all {
      change = changes.first_where(it => it.line == line and it.stretch.span.has(minute))
      replayed = if change is some(found) { found.paid } else { factor_on(line, due[minute]) }
      expect replayed == factor_on(line, posted)
    }
  }
}

test "each kind of slip changes some of the drawn payslips" {
  set_time_limit(120s)
  var counts = Map<SlipKind, Int>()
  for seed in 0..drawn.sheets_tried {
    Run { sheet, slip, .. } = run(seed)
    if sheet.compare(sheet.stretches()).any(row => row.differs()) {
      counts.get_or_insert(slip.kind, 0) += 1
    }
  }

  expect SlipKind.all.filter(kind => (counts.get(kind) else 0) < 3) == []
}
