// Payroll may pay a line in full, but print it on another. Totals can't always show that, so this
// goes by the amounts alone.
import ./findings { Finding }
import ./lines { Line }
import ./theories { rounding_allowance }
import ./tracing

// Each empty line whose hours count as paid elsewhere, with the overpaid line that has their pay.
pub fn find(found: [Finding]) -> Map<Line, Line> {
  claim every empty, overpaid in result { could_pay_for(overpaid, empty, found) }
  claim pays_for_one_each(result)
  claim every empty: Line { had_its_turn(empty, result, found) }

  var pairs = Map<Line, Line>()
  for at, empty in Line.all {
    invariant pays_for_one_each(pairs)
    invariant every done, _ in pairs { Int(done) < at }
    invariant every done: Line {
      if Int(done) < at { had_its_turn(done, pairs, found) }
    }

    overpaid = Line.all.first_where(
      line => could_pay_for(line, empty, found) and not pairs.any((_, spent) => spent == line)
    ) else continue
    pairs[empty] = overpaid
  }

  pairs
}

spec fn pays_for_one_each(pairs: Map<Line, Line>) -> Bool {
  every empty, overpaid in pairs {
    every other_empty, other in pairs { empty == other_empty or overpaid != other }
  }
}

// The line is paid elsewhere, unless all that could pay for it have gone to lines before it.
spec fn had_its_turn(empty: Line, pairs: Map<Line, Line>, found: [Finding]) -> Bool {
  pairs.has(empty) or every overpaid: Line {
    if could_pay_for(overpaid, empty, found) {
      any earlier, spent in pairs { spent == overpaid and Int(earlier) < Int(empty) }
    }
  }
}

// An empty line is short of all that's due on it, even if only its hours were entered.
fn could_pay_for(overpaid: Line, empty: Line, found: [Finding]) -> Bool {
  // One line paid nothing of what's due. The other names no hours, and is over by that, to a peso.
  claim result
    == (found.first_where(it => it.row.line == overpaid) is some(over)
      and found.first_where(it => it.row.line == empty) is some(short)
      and tracing.paid_nothing(short.row)
      and short.row.due.amount > 0
      and over.sure_changes().is_empty()
      and over.sure_time_off().is_empty()
      and over.row.paid.net() is some(paid)
      and paid > over.row.due.amount
      and -100 <= paid.units - over.row.due.amount.units - short.row.due.amount.units <= 100)

  over = found.first_where(it => it.row.line == overpaid) else return false
  short = found.first_where(it => it.row.line == empty) else return false
  (extra, lacking) = (-(over.row.shortfall() else 0), short.row.due.amount)
  is_as_much = extra > 0 and lacking > 0 and (extra - lacking).abs() <= rounding_allowance
  is_as_much and short.row.paid.is_empty() and not over.names_hours()
}
