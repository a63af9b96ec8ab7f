// What's due on each of the payslip's lines, beside what she entered for it.
part of sheet

// Compares each of the payslip's lines with what's due for `work`.
pub fn Sheet.compare(self, work: [Stretch]) -> List<Comparison> {
  claim @is_compared_in(result, work)

  // With no fixed salary and no marks, a line is due just what was worked.
  claim if not @basic_pay.is_fixed and @marks.is_empty() {
    every row in result {
      row.due.minutes == work.sum(stretch => row.line.exact_minutes_in(stretch, @rules))
        and row.due.weight == work.sum(stretch => row.line.exact_weight_in(stretch, @rules))
    }
  }

  rate = @basic_pay.hourly()
  Line.all.map(line => {
    due = if line == :basic {
      @basic_due(work, @workdays(work))
    } else {
      line.total(work, @rules, rate)
    }

    Comparison { line, due, paid: @entry(line) }
  })
}

// Basic pay has the paid time off too, or else is a fixed salary. It's rounded afresh from its
// exact weight.
fn Sheet.basic_due(self, work: [Stretch], workdays: [Workday]) -> Total {
  spec earned = work.sum(stretch => Line.basic.exact_weight_in(stretch, @rules))
  claim result.minutes
    == work.sum(stretch => Line.basic.exact_minutes_in(stretch, @rules))
      + workdays.sum(it => it.paid_off())
  claim result.weight == @stated_basic(earned, workdays)
  claim @basic_pay.rounds_to(result.weight, result.amount.units)

  // A salary never leaves her owing, and she loses none of it for paid time off, however long.
  claim if salary.weight(self) is some(fixed) {
    result.amount >= 0
      and if earned >= 0 and workdays.all(it => it.paid_off() == it.normal) {
        result.weight >= fixed
      }
  }

  rate = @basic_pay.hourly()
  worked = Line.basic.total(work, @rules, rate)
  paid_off = time_off.paid_minutes(workdays)
  by_the_hour = worked.weight + paid_off * basic_factor
  weight = salary.add_up(self, work, workdays)?.due else by_the_hour
  Total { minutes: worked.minutes + paid_off, weight, amount: rate.pay(weight) }
}

// The figures that are compared. Only Basic pay has a deduction.
pub fn Sheet.entry(self, line: Line) -> Entry {
  entered = @payslip.get(line) else Entry {}
  Entry {
    minutes: if @compares_hours(line) { entered.minutes } else { none },
    amount: entered.amount,
    deduction: if line == :basic { entered.deduction } else { none },
  }
}

// A fixed salary isn't paid by the hour, and the hours beside a deduction may be from before it was
// taken off. Those hours are kept, but count for nothing.
pub fn Sheet.compares_hours(self, line: Line) -> Bool {
  is_deducted = line == :basic and (@payslip.get(line)?.deduction else 0) > 0
  not salary.is_on(line, self) and not is_deducted
}

// Each line has one row, with what she entered for it and what this work puts on it, rounded once.
// Paid time off is on the basic line alone.
pub spec fn Sheet.is_compared_in(self, rows: [Comparison], work: [Stretch]) -> Bool {
  rows.map(row => row.line) == Line.all and every row in rows {
    (entered, is_basic) = (@payslip.get(row.line) else Entry {}, row.line == :basic)
    off = if is_basic { @workdays(work).sum(it => it.paid_off()) } else { 0 }
    earned = work.sum(stretch => row.line.exact_weight_in(stretch, @rules))
    skips_hours = is_basic and (salary.is_fixed(self) or (entered.deduction?.units else 0) > 0)
    row.paid.amount == entered.amount
      and row.paid.deduction == (if is_basic { entered.deduction } else { none })
      and row.paid.minutes == (if skips_hours { none } else { entered.minutes })
      and row.due.minutes == work.sum(stretch => row.line.exact_minutes_in(stretch, @rules)) + off
      and row.due.weight == (if is_basic { @stated_basic(earned, @workdays(work)) } else { earned })
      and @basic_pay.rounds_to(row.due.weight, row.due.amount.units)
  }
}

// `earned` is what her work puts on the basic line. By the hour, paid time off is added to that at
// 100%. A salary loses the unpaid time off, and already has the 100% of the normal hours that she
// worked, whichever line lists them.
pub spec fn Sheet.stated_basic(self, earned: Int, workdays: [Workday]) -> Int {
  fixed = salary.weight(self) else return earned + workdays.sum(it => it.paid_off()) * 1_000_000
  (unpaid, covered) = (workdays.sum(it => it.unpaid_off()), workdays.sum(it => it.normal_worked()))
  max(0, fixed - unpaid * 1_000_000 + earned - covered * 1_000_000)
}
