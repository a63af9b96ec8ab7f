// A payslip has only totals. To get from those to hours, this file looks for the fewest slips that
// would have made payroll print them.
import ./lines { Line, Total }
import ./money { HourlyRate, Pesos }
import ./pay_rules { PayRules, basic_factor }
import ./payslip { Comparison }
import ./sheet { Sheet }
import ./slips { Change, Piece, Slip }
import ./stretches { Stretch }
import ./time_off { Workday }

// Payroll may round its rate, or each day's pay. So an amount fits a theory if it's within this
// much of it. The difference that's claimed is still exact.
pub const rounding_allowance: Pesos = 1.00

const most_slips = 4

// Enough slips could be made to fit anything, so a theory needs fewer than this many for each
// figure that it explains. One slip takes one figure, two or three take two, and four take three.
const slips_per_figure = 2

// Any slip can grow into a pair. After that, only this many of the closest theories grow.
const kept_growing = 12

// All the theories of the winner's size are then tried, unless there are more than this many.
const most_rivals = 20_000

// What the search goes by. `possible` has the slips that could have been made.
pub data Evidence {
  rows: List<Comparison>,
  pieces: List<Piece>,
  workdays: List<Workday>,
  possible: List<Slip>,
  rules: PayRules,
  rate: HourlyRate,
}

pub fn Evidence.of(sheet: Sheet, work: [Stretch], rows: [Comparison]) -> Evidence {
  workdays = sheet.workdays(work)
  Evidence {
    rows,
    pieces: slips.pieces(work, sheet.setting()),
    possible: slips.candidates(work, workdays),
    workdays,
    rules: sheet.rules,
    rate: sheet.basic_pay.hourly(),
  }
}

pub fn Evidence.changes(self, theory: [Slip]) -> List<Change> {
  slips.changes(@pieces, theory, @rules)
}

// The days whose paid time off payroll would leave off this line.
pub fn Evidence.withheld(self, line: Line, theory: [Slip]) -> List<Workday> {
  if line != :basic { return [] }
  misses_all = theory.has(slips.all_time_off)
  @workdays.filter(
    it => it.paid_off() > 0
      and (misses_all or theory.has(Slip { kind: :time_off_missed, day: it.day }))
  )
}

// The row as it would be if payroll's total, after these changes and without these days' paid time
// off, were what's due.
pub fn Evidence.replay(
  self,
  row: Comparison,
  changes: [Change],
  withheld: [Workday],
) -> Comparison {
  spec off = withheld.sum(it => it.paid_off())
  claim result.line == row.line and result.paid == row.paid
  claim result.due.minutes
    == row.due.minutes
      - changes.filter(it => it.line == row.line).sum(it => it.missed_minutes())
      - off
  claim if changes.any(it => it.line == row.line) or not withheld.is_empty() {
    @rate.rounds_to(
      row.due.weight
        - changes.filter(it => it.line == row.line).sum(it => it.exact_missed_weight())
        - off * 1_000_000,
      result.due.amount.units,
    )
  }

  own = changes.filter(change => change.line == row.line)
  if own.is_empty() and withheld.is_empty() { return row }
  unpaid = time_off.paid_minutes(withheld)
  weight = row.due.weight - own.sum(change => change.missed_weight()) - unpaid * basic_factor
  minutes = row.due.minutes - own.sum(change => change.missed_minutes()) - unpaid
  Comparison { ..row, due: Total { minutes, weight, amount: @rate.pay(weight) } }
}

pub fn amount_fits(row: Comparison) -> Bool { (row.shortfall() else 0).abs() <= rounding_allowance }

fn minutes_off(row: Comparison) -> Int { (row.missing_minutes() else 0).abs() }

fn fits(row: Comparison) -> Bool { minutes_off(row) == 0 and amount_fits(row) }

// How the payslip compares with what payroll would print after some slips. `explained` counts the
// figures that were wrong and that the slips reproduce. It `settles_basic` if Basic pay was wrong,
// and they reproduce all of that line.
data Fit {
  explained: Int = 0,
  minutes_off: Int = 0,
  amount_off: Pesos = 0,
  spoils_a_figure: Bool = false,
  overshoots: Bool = false,
  settles_basic: Bool = false,
}

fn Evidence.judge(self, made: [Slip]) -> Fit {
  changes = @changes(made)
  var fit = Fit {}
  for row in @rows {
    replayed = @replay(row, changes, @withheld(row.line, made))
    fit.weigh(minutes_off(row) == 0, minutes_off(replayed) == 0)
    fit.weigh(amount_fits(row), amount_fits(replayed))
    fit.minutes_off += minutes_off(replayed)
    fit.amount_off += (replayed.shortfall() else 0).abs()
    if minutes_off(replayed) > minutes_off(row) { fit.overshoots = true }
    if row.line == :basic { fit.settles_basic = fits(replayed) and not fits(row) }
  }

  fit
}

fn Fit.weigh(edit self, did_fit: Bool, fits_now: Bool) {
  if fits_now and not did_fit { @explained += 1 }
  if did_fit and not fits_now { @spoils_a_figure = true }
}

fn Evidence.is_worth_trying(self, slip: Slip) -> Bool {
  changes_pay = not @changes([slip]).is_empty() or not @withheld(:basic, [slip]).is_empty()
  changes_pay and not @judge([slip]).spoils_a_figure
}

// `picks` are the positions of its slips in the list of candidates, in order.
data Theory { picks: List<Int>, fit: Fit }

fn picked(picks: [Int], candidates: [Slip]) -> List<Slip> { picks.map(pick => candidates[pick]) }

// A theory gains by each figure that it explains, and loses by each slip. Of two with the same
// gain, the smaller is better.
data Merit { gain: Int, brevity: Int }
Merit is Ordered

fn merit(explained: Int, size: Int) -> Merit {
  Merit { gain: slips_per_figure * explained - size, brevity: -size }
}

// What a theory has to do to be believed at all.
type Goal = gain | settle_basic

// The picks of the best theories so far, in the order in which they were offered, and their merit.
data Ranking { goal: Goal = :gain, leaders: Set<List<Int>> = Set(), best: Merit? = none }

fn Ranking.offer(edit self, theory: Theory) {
  own = merit(theory.fit.explained, theory.picks.size)
  meets_goal = match @goal {
    :gain => own.gain > 0
    :settle_basic => theory.fit.settles_basic
  }

  if not meets_goal or theory.fit.spoils_a_figure or theory.fit.overshoots { return }
  if @best is some(best) and own < best { return }
  if @best != own { (@best, @leaders) = (own, Set()) }
  @leaders.add(theory.picks)
}

// The best theories, with the closest first. There's more than one if the totals can't tell them
// apart, and none if no slip explains anything. They `may_have_rivals` if a theory that was never
// tried could be as small, and fit as well.
pub data Best { theories: List<List<Slip>>, may_have_rivals: Bool }

pub fn Evidence.best(self) -> Best {
  candidates = @possible.filter(slip => @is_worth_trying(slip))
  found = @search(candidates, @head_start(candidates))
  Best {
    may_have_rivals: found.first() is some(winner)
      and not can_try_all(winner.size, candidates.size),
    theories: found,
  }
}

// Offers the ranking ever larger theories, and gives the slips of those that end up leading it.
fn Evidence.search(self, candidates: [Slip], take ranking: Ranking) -> List<List<Slip>> {
  wrong_figures =
    @rows.count(row => minutes_off(row) > 0) + @rows.count(row => not amount_fits(row))
  var seeds: List<List<Int>> = [[]]
  for size in 1..=most_slips {
    // It stops once even a theory that explained every figure would be worse than the best so far,
    // or than no slips at all.
    if merit(wrong_figures, size) < (ranking.best else merit(0, 0)) { break }
    level = @grow(seeds, candidates)
    for theory in level { ranking.offer(theory) }
    seeds = level.map(it => it.picks)
    if size > 1 { seeds = closest(seeds, candidates) }
  }

  // Past pairs, the search may have dropped a rival of the winner.
  if ranking.leaders.keys().first() is some(winner) and winner.size > 2 {
    for rival in @grow(seeds_of_rivals(winner, candidates.size), candidates) {
      ranking.offer(rival)
    }
  }

  ranking.leaders.keys().map(picks => picked(picks, candidates))
}

// The theories that have one more slip than a seed, with the closest first.
fn Evidence.grow(self, seeds: [List<Int>], candidates: [Slip]) -> List<Theory> {
  with_one_more(seeds, candidates.size)
    .map(picks => Theory { fit: @judge(picked(picks, candidates)), picks })
    .sorted_by(it => (-it.fit.explained, it.fit.minutes_off, it.fit.amount_off.units))
}

// Adds one more pick to each seed, in every way.
fn with_one_more(seeds: [List<Int>], candidates: Int) -> List<List<Int>> {
  var grown = Set<List<Int>>()
  for seed in seeds {
    for pick in 0..candidates {
      if not seed.has(pick) { grown.add((copy seed + [pick]).sorted()) }
    }
  }

  grown.keys()
}

// The seeds that go on growing. Missing all of the time off comes close to many a shortfall, and
// would crowd out the true slips.
fn closest(take seeds: List<List<Int>>, candidates: [Slip]) -> List<List<Int>> {
  seeds.retain(picks => picks.all(pick => candidates[pick] != slips.all_time_off))
  seeds.truncate(min(seeds.size, kept_growing))
  seeds
}

// These grow into every theory of the winner's size, or else into those that differ by one slip.
fn seeds_of_rivals(winner: [Int], candidates: Int) -> List<List<Int>> {
  if not can_try_all(winner.size, candidates) {
    return winner.map(pick => winner.filter(other => other != pick))
  }

  var seeds: List<List<Int>> = [[]]
  for _ in 1..winner.size { seeds = with_one_more(seeds, candidates) }
  seeds
}

fn can_try_all(size: Int, candidates: Int) -> Bool {
  var count = 1
  for i in 0..size { count = count * (candidates - i) / (i + 1) }
  count <= most_rivals
}

// The search alone could miss docked time off, since two days gain nothing by one figure, and the
// other lines may need all of `most_slips`. So any that fits leads the ranking from the start, and
// only a theory that settles Basic pay too can then take its place.
fn Evidence.head_start(self, candidates: [Slip]) -> Ranking {
  docked = @docked_time_off(candidates)
  if docked.is_empty() { return Ranking {} }

  var ranking = Ranking { goal: :settle_basic }
  for made in docked {
    ranking.offer(Theory {
      picks: made.filter_map(slip => candidates.find(slip)),
      fit: @judge(made),
    })
  }

  ranking
}

// If Basic pay lacks just one day's time off, two days' or all of it, these theories say so, along
// with the best that can be said of the other lines.
fn Evidence.docked_time_off(self, candidates: [Slip]) -> List<List<Slip>> {
  days = candidates.filter(slip => slip.kind == :time_off_missed)
  singles = with_one_more([[]], days.size)
  docked = (copy singles + with_one_more(singles, days.size))
    .map(picks => picked(picks, days))
    .filter(made => @judge(made).settles_basic)
  first = docked.first() else return []

  settled = Evidence {
    ..self,
    rows: @rows.map(row => @replay(row, [], @withheld(row.line, first))),
  }

  of_work = candidates.filter(slip => not days.has(slip) and settled.is_worth_trying(slip))
  others = settled.search(of_work, Ranking {})

  // The two parts explain different lines, so each choice need only be in one theory.
  docked.map(made => (others.first() else []) + made) + others.map(made => made + first)
}
