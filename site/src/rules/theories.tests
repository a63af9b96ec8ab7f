import random
import ./drawn
import ./money { Amount }
import ./payslip { Entry }

// A drawn sheet's evidence, after up to five slips, with the slips that could have been made. Some
// figures are blank, and some are ones that no slip would give.
fn muddle(seed: Int) -> (Evidence, List<Slip>) {
  sheet = drawn.sheet(seed)
  work = sheet.stretches()
  possible = slips.candidates(work, sheet.workdays(work))
  blank = Evidence {
    rows: sheet.compare(work),
    pieces: slips.pieces(work, sheet.setting()),
    workdays: sheet.workdays(work),
    rules: sheet.rules,
    rate: sheet.basic_pay.hourly(),
  }

  var rng = random.stream(seed, 2), rows = List<Comparison>()
  made = rng.sample(possible, 1 + rng.below(5))
  changes = blank.changes(possible.filter(slip => made.has(slip)))
  for row in blank.rows {
    printed = blank.replay(row, changes, blank.withheld(row.line, made)).due
    paid = match rng.below(8) {
      0 => Entry { minutes: printed.minutes }
      1 => Entry { minutes: row.due.minutes, amount: Amount.of(row.due.amount) }
      2 => Entry { minutes: row.due.minutes + 1 }
      else => Entry { minutes: printed.minutes, amount: Amount.of(printed.amount) }
    }

    rows.push(Comparison { ..row, paid })
  }

  (Evidence { ..blank, rows }, possible)
}

fn as_printed(evidence: Evidence, theory: [Slip]) -> List<Comparison> {
  changes = evidence.changes(theory)
  evidence.rows.map(row => evidence.replay(row, changes, evidence.withheld(row.line, theory)))
}

test "no theory makes a right figure wrong, or takes a line's hours further off" {
  set_time_limit(120s)
  (evidence, possible) = muddle(each(0..drawn.sheets_tried))
  for theory in evidence.best_theories(possible) {
    for i, replayed in as_printed(evidence, theory) {
      expect minutes_off(replayed) <= minutes_off(evidence.rows[i])
      expect amount_fits(replayed) or not amount_fits(evidence.rows[i])
    }
  }
}

test "a rival that differs from the best theory by one slip, and prints the same, isn't dropped" {
  set_time_limit(120s)
  (evidence, possible) = muddle(each(0..drawn.sheets_tried))
  best = evidence.best_theories(possible)
  winner = best.first() else return
  printed = as_printed(evidence, winner)
  for added in possible.filter(slip => not winner.has(slip) and evidence.is_worth_trying(slip)) {
    for removed in winner {
      rival = possible.filter(slip => slip == added or (slip != removed and winner.has(slip)))
      expect best.has(rival) or as_printed(evidence, rival) != printed
    }
  }
}
