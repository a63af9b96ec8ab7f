// What she received, beside what was due.
import ./lines { Line, Total }
import ./money { Amount, Pesos }

// No line can have more hours than there are in the longest period, with a day on each side.
pub type PaidMinutes = Int where 0 <= it <= 34 * 24 * 60

// One line as it's printed. A figure that's left blank isn't compared, so it's never taken for
// zero. `deduction` is what Basic pay lost for absences and lateness, and a blank means none.
pub data Entry { minutes: PaidMinutes? = none, amount: Amount? = none, deduction: Amount? = none }

// What the line paid in the end, which may be below zero.
pub fn Entry.net(self) -> Pesos? {
  claim (result is none) == (@amount is none)
  claim if result is some(net) {
    net.units == (@amount?.units else 0) - (@deduction?.units else 0)
  }

  Pesos.units((try @amount).units - (@deduction?.units else 0))
}

// The line paid nothing: at least one figure is entered, and all that are entered are zero.
pub fn Entry.is_empty(self) -> Bool {
  (@minutes == 0 or @amount == 0)
    and (@minutes else 0) == 0
    and (@amount else 0) == 0
    and (@deduction else 0) == 0
}

pub data Comparison { key line: Line, due: Total, paid: Entry }

// Both of these are negative if the payslip has more than was due.
pub fn Comparison.missing_minutes(self) -> Int? { @due.minutes - try @paid.minutes }

pub fn Comparison.shortfall(self) -> Pesos? { @due.amount - try @paid.net() }

pub fn Comparison.differs(self) -> Bool {
  claim result
    == ((@paid.minutes is some(minutes) and minutes != @due.minutes)
      or (@paid.net() is some(amount) and amount.units != @due.amount.units))

  (@missing_minutes() else 0) != 0 or (@shortfall() else 0) != 0
}

pub fn total_due(rows: [Comparison]) -> Pesos { rows.sum(row => row.due.amount) }

// What she's owed in all. A line that was overpaid counts against her.
pub fn balance(comparisons: [Comparison]) -> Pesos {
  // Paying this brings what she got, on the lines that she entered, to exactly what was due.
  claim result.units + centavos_paid(comparisons) == centavos_checked(comparisons)

  var total: Pesos = 0
  for row in comparisons { total += row.shortfall() else 0 }
  total
}

pub spec fn centavos_paid(rows: [Comparison]) -> Int {
  rows.sum(row => row.paid.net()?.units else 0)
}

// What's due on the lines whose amounts were entered.
pub spec fn centavos_checked(rows: [Comparison]) -> Int {
  rows.sum(row => if row.paid.amount is none { 0 } else { row.due.amount.units })
}
