// A payslip has only totals. To get from those to hours, this file looks for the fewest slips that
// would have made payroll print them.
import ./lines { Line, Total }
import ./money { HourlyRate, Pesos }
import ./pay_rules { PayRules, basic_factor }
import ./payslip { Comparison }
import ./slips { Change, Piece, Slip }
import ./time_off { Workday }

// Payroll may round its rate, or each day's pay. So an amount fits a theory if it's within this
// much of it. The difference that's claimed is still exact.
pub const rounding_allowance: Pesos = 1.00

const most_slips = 4

// Any slip can grow into a pair. After that, only this many of the closest theories grow.
const kept_growing = 12

// All the theories of the winner's size are then tried, unless there are more than this many.
const most_rivals = 20_000

pub data Evidence {
  rows: List<Comparison>,
  pieces: List<Piece>,
  workdays: List<Workday>,
  rules: PayRules,
  rate: HourlyRate,
}

pub fn Evidence.changes(self, theory: [Slip]) -> List<Change> {
  slips.changes(@pieces, theory, @rules)
}

// The days whose paid time off payroll would leave off this line.
pub fn Evidence.withheld(self, line: Line, theory: [Slip]) -> List<Workday> {
  if line != :basic { return [] }
  misses_all = theory.has(slips.all_time_off)
  @workdays.filter(
    it => it.paid_off() > 0
      and (misses_all or theory.has(Slip { kind: :time_off_missed, day: it.day }))
  )
}

// The row as it would be if payroll's total, after these changes and without these days' paid time
// off, were what's due.
pub fn Evidence.replay(
  self,
  row: Comparison,
  changes: [Change],
  withheld: [Workday],
) -> Comparison {
  spec off = withheld.sum(it => it.paid_off())
  claim result.line == row.line and result.paid == row.paid
  claim result.due.minutes
    == row.due.minutes
      - changes.filter(it => it.line == row.line).sum(it => it.missed_minutes())
      - off
  claim if changes.any(it => it.line == row.line) or not withheld.is_empty() {
    @rate.rounds_to(
      row.due.weight
        - changes.filter(it => it.line == row.line).sum(it => it.exact_missed_weight())
        - off * 1_000_000,
      result.due.amount.units,
    )
  }

  own = changes.filter(change => change.line == row.line)
  if own.is_empty() and withheld.is_empty() { return row }
  unpaid = time_off.paid_minutes(withheld)
  weight = row.due.weight - own.sum(change => change.missed_weight()) - unpaid * basic_factor
  minutes = row.due.minutes - own.sum(change => change.missed_minutes()) - unpaid
  Comparison { ..row, due: Total { minutes, weight, amount: @rate.pay(weight) } }
}

pub fn amount_fits(row: Comparison) -> Bool { (row.shortfall() else 0).abs() <= rounding_allowance }

fn minutes_off(row: Comparison) -> Int { (row.missing_minutes() else 0).abs() }

fn fits(row: Comparison) -> Bool { minutes_off(row) == 0 and amount_fits(row) }

// `picks` are positions in the list of candidates, in order. `explained` counts the payslip's
// figures that were wrong and that the theory reproduces. It `settles_basic` if Basic pay was
// wrong, and it reproduces all of that line.
data Theory {
  picks: List<Int>,
  explained: Int = 0,
  minutes_off: Int = 0,
  amount_off: Pesos = 0,
  spoils_a_figure: Bool = false,
  overshoots: Bool = false,
  settles_basic: Bool = false,
}

// Slips have to earn their place, since enough of them could be made to fit anything.
fn Theory.merit(self) -> (Int, Int) { (2 * @explained - @picks.size, -@picks.size) }

fn Evidence.judge(self, picks: List<Int>, candidates: [Slip]) -> Theory {
  made = picks.map(pick => candidates[pick])
  changes = @changes(made)
  var theory = Theory { picks }
  for row in @rows {
    replayed = @replay(row, changes, @withheld(row.line, made))
    theory.weigh(minutes_off(row) == 0, minutes_off(replayed) == 0)
    theory.weigh(amount_fits(row), amount_fits(replayed))
    theory.minutes_off += minutes_off(replayed)
    theory.amount_off += (replayed.shortfall() else 0).abs()
    if minutes_off(replayed) > minutes_off(row) { theory.overshoots = true }
    if row.line == :basic { theory.settles_basic = fits(replayed) and not fits(row) }
  }

  theory
}

fn Theory.weigh(edit self, did_fit: Bool, fits_now: Bool) {
  if fits_now and not did_fit { @explained += 1 }
  if did_fit and not fits_now { @spoils_a_figure = true }
}

// The best theories, with the closest first. There's more than one if the totals can't tell them
// apart, and none if no slip explains anything.
pub fn Evidence.best_theories(self, possible: [Slip]) -> List<List<Slip>> {
  candidates = possible.filter(slip => @is_worth_trying(slip))
  @search(candidates, @docked_time_off(candidates))
}

// If Basic pay lacks just one day's time off, two days' or all of it, these theories say so, along
// with the best that can be said of the other lines. The search alone could miss them, since two
// slips don't earn their place by one figure, and the other lines may need all of `most_slips`.
fn Evidence.docked_time_off(self, candidates: [Slip]) -> List<List<Slip>> {
  days = candidates.filter(slip => slip.kind == :time_off_missed)
  singles = with_one_more([[]], days.size)
  docked = (copy singles + with_one_more(singles, days.size))
    .filter(picks => @judge(picks, days).settles_basic)
    .map(picks => picks.map(pick => days[pick]))
  first = docked.first() else return []

  settled = Evidence {
    ..self,
    rows: @rows.map(row => @replay(row, [], @withheld(row.line, first))),
  }

  of_work = candidates.filter(slip => not days.has(slip) and settled.is_worth_trying(slip))
  others = settled.search(of_work, [])

  // The two parts explain different lines, so each choice need only be in one theory.
  docked.map(made => (others.first() else []) + made) + others.map(made => made + first)
}

// Any `docked` theories are tried too, and then Basic pay can't be left unexplained.
fn Evidence.search(self, candidates: [Slip], docked: [List<Slip>]) -> List<List<Slip>> {
  wrong_figures =
    @rows.count(row => minutes_off(row) > 0) + @rows.count(row => not amount_fits(row))
  is_docked = not docked.is_empty()
  var tried = docked.map(made => @judge(made.filter_map(slip => candidates.find(slip)), candidates))
  var seeds: List<List<Int>> = [[]]
  for size in 1..=most_slips {
    // It stops once even a theory that explained every figure would be worse than the best so far.
    best_so_far = best_of(tried, is_docked).first()?.merit() else (0, 0)
    if (2 * wrong_figures - size, -size) < best_so_far { break }
    level = @grow(seeds, candidates)
    seeds = level.map(it => it.picks)
    if size > 1 {
      // All of the time off comes close to many a shortfall, and would crowd out the true slips.
      seeds.retain(picks => picks.all(pick => candidates[pick] != slips.all_time_off))
      seeds.truncate(min(seeds.size, kept_growing))
    }

    tried.append(level)
  }

  // Past pairs, the search may have dropped a rival of the winner.
  winner = best_of(tried, is_docked).first()?.picks else return []
  if winner.size > 2 {
    tried.append(@grow(seeds_of_rivals(winner, candidates.size), candidates))
  }

  Set.of(best_of(tried, is_docked).map(theory => theory.picks))
    .keys()
    .map(picks => picks.map(pick => candidates[pick]))
}

// Whether a theory that was never tried could be as small as these, and fit as well.
pub fn Evidence.may_have_rivals(self, best: [List<Slip>], possible: [Slip]) -> Bool {
  winner = best.first() else return false
  not can_try_all(winner.size, possible.count(slip => @is_worth_trying(slip)))
}

fn can_try_all(size: Int, candidates: Int) -> Bool {
  var count = 1
  for i in 0..size { count = count * (candidates - i) / (i + 1) }
  count <= most_rivals
}

// These grow into every theory of the winner's size, or else into those that differ by one slip.
fn seeds_of_rivals(winner: [Int], candidates: Int) -> List<List<Int>> {
  if not can_try_all(winner.size, candidates) {
    return winner.map(pick => winner.filter(other => other != pick))
  }

  var seeds: List<List<Int>> = [[]]
  for _ in 1..winner.size { seeds = with_one_more(seeds, candidates) }
  seeds
}

fn Evidence.is_worth_trying(self, slip: Slip) -> Bool {
  changes_pay = not @changes([slip]).is_empty() or not @withheld(:basic, [slip]).is_empty()
  changes_pay and not @judge([0], [slip]).spoils_a_figure
}

// The theories that have one more slip than a seed, with the closest first.
fn Evidence.grow(self, seeds: [List<Int>], candidates: [Slip]) -> List<Theory> {
  with_one_more(seeds, candidates.size)
    .map(picks => @judge(picks, candidates))
    .sorted_by(theory => (-theory.explained, theory.minutes_off, theory.amount_off.units))
}

// Adds one more pick to each seed, in every way.
fn with_one_more(seeds: [List<Int>], candidates: Int) -> List<List<Int>> {
  var grown = Set<List<Int>>()
  for seed in seeds {
    for pick in 0..candidates {
      if not seed.has(pick) { grown.add((copy seed + [pick]).sorted()) }
    }
  }

  grown.keys()
}

fn best_of(tried: [Theory], must_settle_basic: Bool) -> List<Theory> {
  sound = tried.filter(it => {
    is_enough = if must_settle_basic { it.settles_basic } else { it.merit().0 > 0 }
    is_enough and not it.spoils_a_figure and not it.overshoots
  })

  best = sound.map(theory => theory.merit()).max() else return []
  sound.filter(theory => theory.merit() == best)
}
