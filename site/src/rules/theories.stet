// A payslip has only totals. To get from those to hours, this file looks for the fewest slips that
// would have made payroll print them.
import ./lines { Line, Total }
import ./money { HourlyRate, Pesos }
import ./pay_rules { PayRules, basic_factor }
import ./payslip { Comparison }
import ./slips { Change, Piece, Slip }
import ./time_off { Workday }

// Payroll may round its rate, or each day's pay. So an amount fits a theory if it's within this
// much of it. The difference that's claimed is still exact.
pub const rounding_allowance: Pesos = 1.00

const most_slips = 4

// Every slip and every pair is tried. After that, only this many of the closest theories grow.
const kept_growing = 12

// All the theories of the winner's size are then tried, unless there are more than this many.
const most_rivals = 20_000

pub data Evidence {
  rows: List<Comparison>,
  pieces: List<Piece>,
  workdays: List<Workday>,
  rules: PayRules,
  rate: HourlyRate,
}

pub fn Evidence.changes(self, theory: [Slip]) -> List<Change> {
  slips.changes(@pieces, theory, @rules)
}

// The days whose paid time off payroll would leave off this line.
pub fn Evidence.withheld(self, line: Line, theory: [Slip]) -> List<Workday> {
  if line != :basic { return [] }
  misses_all = theory.has(Slip { kind: :time_off_missed })
  @workdays.filter(
    it => it.paid_off() > 0
      and (misses_all or theory.has(Slip { kind: :time_off_missed, day: it.day }))
  )
}

// The row as it would be if payroll's total, after these changes and without these days' paid time
// off, were what's due.
pub fn Evidence.replay(
  self,
  row: Comparison,
  changes: [Change],
  withheld: [Workday],
) -> Comparison {
  spec off = withheld.sum(it => it.paid_off())
  claim result.line == row.line and result.paid == row.paid
  claim result.due.minutes
    == row.due.minutes
      - changes.filter(it => it.line == row.line).sum(it => it.missed_minutes())
      - off
  claim if changes.any(it => it.line == row.line) or not withheld.is_empty() {
    @rate.rounds_to(
      row.due.weight
        - changes.filter(it => it.line == row.line).sum(it => it.exact_missed_weight())
        - off * 1_000_000,
      result.due.amount.units,
    )
  }

  own = changes.filter(change => change.line == row.line)
  if own.is_empty() and withheld.is_empty() { return row }
  unpaid = time_off.paid_minutes(withheld)
  weight = row.due.weight - own.sum(change => change.missed_weight()) - unpaid * basic_factor
  minutes = row.due.minutes - own.sum(change => change.missed_minutes()) - unpaid
  Comparison { ..row, due: Total { minutes, weight, amount: @rate.pay(weight) } }
}

pub fn amount_fits(row: Comparison) -> Bool { (row.shortfall() else 0).abs() <= rounding_allowance }

fn minutes_off(row: Comparison) -> Int { (row.missing_minutes() else 0).abs() }

// `picks` are positions in the list of candidates, in order. `explained` counts the payslip's
// figures that were wrong and that the theory reproduces.
data Theory {
  picks: List<Int>,
  explained: Int = 0,
  minutes_off: Int = 0,
  amount_off: Pesos = 0,
  spoils_a_figure: Bool = false,
  overshoots: Bool = false,
}

// Slips have to earn their place, since enough of them could be made to fit anything.
fn Theory.merit(self) -> (Int, Int) { (2 * @explained - @picks.size, -@picks.size) }

fn Evidence.judge(self, picks: List<Int>, candidates: [Slip]) -> Theory {
  made = picks.map(pick => candidates[pick])
  changes = @changes(made)
  var theory = Theory { picks }
  for row in @rows {
    replayed = @replay(row, changes, @withheld(row.line, made))
    theory.weigh(minutes_off(row) == 0, minutes_off(replayed) == 0)
    theory.weigh(amount_fits(row), amount_fits(replayed))
    theory.minutes_off += minutes_off(replayed)
    theory.amount_off += (replayed.shortfall() else 0).abs()
    if minutes_off(replayed) > minutes_off(row) { theory.overshoots = true }
  }

  theory
}

fn Theory.weigh(edit self, did_fit: Bool, fits_now: Bool) {
  if fits_now and not did_fit { @explained += 1 }
  if did_fit and not fits_now { @spoils_a_figure = true }
}

// The best theories, with the closest first. There's more than one if the totals can't tell them
// apart, and none if no slip explains anything.
pub fn Evidence.best_theories(self, possible: [Slip]) -> List<List<Slip>> {
  wrong_figures =
    @rows.count(row => minutes_off(row) > 0) + @rows.count(row => not amount_fits(row))
  candidates = possible.filter(slip => @is_worth_trying(slip))
  var tried = List<Theory>(), seeds: List<List<Int>> = [[]]
  for size in 1..=most_slips {
    if 2 * wrong_figures - size <= (best_of(tried).first()?.merit().0 else 0) { break }
    level = @grow(seeds, candidates)
    seeds = (if size == 1 { level[..] } else { level[..min(level.size, kept_growing)] }).map(
      it => it.picks
    )
    tried.append(level)
  }

  // Past pairs, the search may have dropped a rival of the winner.
  winner = best_of(tried).first()?.picks else return []
  if winner.size > 2 {
    tried.append(@grow(seeds_of_rivals(winner, candidates.size), candidates))
  }

  Set.of(best_of(tried).map(theory => theory.picks))
    .keys()
    .map(picks => picks.map(pick => candidates[pick]))
}

// Whether a theory that was never tried could be as small as these, and fit as well.
pub fn Evidence.may_have_rivals(self, best: [List<Slip>], possible: [Slip]) -> Bool {
  winner = best.first() else return false
  not can_try_all(winner.size, possible.count(slip => @is_worth_trying(slip)))
}

fn can_try_all(size: Int, candidates: Int) -> Bool {
  var count = 1
  for i in 0..size { count = count * (candidates - i) / (i + 1) }
  count <= most_rivals
}

// These grow into every theory of the winner's size, or else into those that differ by one slip.
fn seeds_of_rivals(winner: [Int], candidates: Int) -> List<List<Int>> {
  if not can_try_all(winner.size, candidates) {
    return winner.map(pick => winner.filter(other => other != pick))
  }

  var seeds: List<List<Int>> = [[]]
  for _ in 1..winner.size { seeds = with_one_more(seeds, candidates) }
  seeds
}

fn Evidence.is_worth_trying(self, slip: Slip) -> Bool {
  changes_pay = not @changes([slip]).is_empty() or not @withheld(:basic, [slip]).is_empty()
  changes_pay and not @judge([0], [slip]).spoils_a_figure
}

// The theories that have one more slip than a seed, with the closest first.
fn Evidence.grow(self, seeds: [List<Int>], candidates: [Slip]) -> List<Theory> {
  with_one_more(seeds, candidates.size)
    .map(picks => @judge(picks, candidates))
    .sorted_by(theory => (-theory.explained, theory.minutes_off, theory.amount_off.units))
}

// Adds one more pick to each seed, in every way.
fn with_one_more(seeds: [List<Int>], candidates: Int) -> List<List<Int>> {
  var grown = Set<List<Int>>()
  for seed in seeds {
    for pick in 0..candidates {
      if not seed.has(pick) { grown.add((copy seed + [pick]).sorted()) }
    }
  }

  grown.keys()
}

fn best_of(tried: [Theory]) -> List<Theory> {
  sound = tried.filter(it => it.merit().0 > 0 and not it.spoils_a_figure and not it.overshoots)
  best = sound.map(theory => theory.merit()).max() else return []
  sound.filter(theory => theory.merit() == best)
}
