import random
import ./drawn
import ./helpers { filled, hours, outcome, right_basic, sep, stayed_on, with_payslip }
import ./holidays { Holiday }
import ./money { Amount }
import ./payslip { Entry }
import ./report { Report }

// A drawn sheet's evidence, after up to five slips. Some figures are blank, and some are ones that
// no slip would give.
fn muddle(seed: Int) -> Evidence {
  sheet = drawn.sheet(seed)
  work = sheet.stretches()
  blank = Evidence.of(sheet, work, sheet.compare(work))
  var rng = random.stream(seed, 2), rows = List<Comparison>()
  made = rng.sample(blank.possible, 1 + rng.below(5))
  changes = blank.changes(blank.possible.filter(slip => made.has(slip)))
  for row in blank.rows {
    printed = blank.replay(row, changes, blank.withheld(row.line, made)).due
    paid = match rng.below(8) {
      0 => Entry { minutes: printed.minutes }
      1 => Entry { minutes: row.due.minutes, amount: Amount.of(row.due.amount) }
      2 => Entry { minutes: row.due.minutes + 1 }
      else => Entry { minutes: printed.minutes, amount: Amount.of(printed.amount) }
    }

    rows.push(Comparison { ..row, paid })
  }

  Evidence { ..blank, rows }
}

fn as_printed(evidence: Evidence, theory: [Slip]) -> List<Comparison> {
  changes = evidence.changes(theory)
  evidence.rows.map(row => evidence.replay(row, changes, evidence.withheld(row.line, theory)))
}

test "no theory makes a right figure wrong, or takes a line's hours further off" {
  set_time_limit(120s)
  evidence = muddle(each(0..drawn.sheets_tried))
  for theory in evidence.best().theories {
    for i, replayed in as_printed(evidence, theory) {
      expect minutes_off(replayed) <= minutes_off(evidence.rows[i])
      expect amount_fits(replayed) or not amount_fits(evidence.rows[i])
    }
  }
}

test "a rival that differs from the best theory by one slip, and prints the same, isn't dropped" {
  set_time_limit(120s)
  evidence = muddle(each(0..drawn.sheets_tried))
  (best, possible) = (evidence.best().theories, evidence.possible)
  winner = best.first() else return
  printed = as_printed(evidence, winner)
  for added in possible.filter(slip => not winner.has(slip) and evidence.is_worth_trying(slip)) {
    for removed in winner {
      rival = possible.filter(slip => slip == added or (slip != removed and winner.has(slip)))
      expect best.has(rival) or as_printed(evidence, rival) != printed
    }
  }
}

test "a night differential that lacks one night of 11 still can't say which" {
  found = outcome(with_payslip(filled(), [
    right_basic,
    (:night, Entry { minutes: 70 * 60, amount: 1_050 }),
  ]))
  expect (found.balance, found.traced) == (105, "0h")
  expect found.differences[0].caveat?.starts_with("The totals fit more than one set") == true
}

test "when any few of 11 nights are missing, the claim doesn't pick one" {
  set_time_limit(120s)
  kept = 11 - each(1..=5)
  found = outcome(with_payslip(filled(), [
    (:basic, Entry { minutes: kept * 8 * 60, amount: Pesos.units(kept * 1_200_00) }),
    (:night, Entry { minutes: kept * 7 * 60, amount: Pesos.units(kept * 105_00) }),
  ]))
  expect found.differences.map(it => it.details.size) == [0, 0] and found.traced == "0h"
}

test "four slips at once are traced: three shifts' overtime, and one of two holidays" {
  overtime = [(sep(1), 10), (sep(2), 20), (sep(3), 40), (sep(4), 80), (sep(7), 160)].map(
    ((day, minutes)) => stayed_on(day, minutes)
  )
  var sheet = with_payslip(filled(shifts: overtime), [
    right_basic,
    (:overtime, Entry { minutes: 100, amount: 312.50 }),
    (:special, Entry { minutes: 2 * 60, amount: 90 }),
  ])
  for date in [10, 14] {
    sheet.add_holiday(Holiday { day: sep(date), name: "Fiesta", kind: :special })
  }

  expect outcome(sheet).differences.map(it => it.details.map(hours => hours.when)) == [
    ["Wed 2 Sep 07:00–07:10", "Fri 4 Sep 07:00–07:40", "Tue 8 Sep 07:00–09:40"],
    ["Thu 10 Sep 00:00–02:00, 03:00–07:00", "Thu 10 Sep 22:00–00:00"],
  ]
}

test "two slips aren't blamed if together they'd have changed an amount that's right" {
  // Each shift's overtime has 94 centavos of night pay, which alone could be rounding.
  var sheet = with_payslip(
    filled(shifts: [stayed_on(sep(1), 10), stayed_on(sep(2), 20), stayed_on(sep(3), 40)]),
    [right_basic, (:overtime, Entry { minutes: 40, amount: 125 })],
  )
  sheet.rules.night = hours("07:00-07:03")
  expect outcome(sheet).traced == "30m"
  sheet.payslip[:night] = Entry { amount: 2.81 }
  expect outcome(sheet).traced == "0h"
}

test "two shifts' missed overtime still isn't found from that line's amount alone" {
  sheet = with_payslip(
    filled(shifts: [stayed_on(sep(1), 60), stayed_on(sep(2), 120), stayed_on(sep(3), 240)]),
    [right_basic, (:overtime, Entry { amount: 750 })],
  )
  expect Report(sheet).findings.map(it => (it.row.shortfall(), it.traces.size)) == [(562.50, 0)]
}
