// The lines of a payslip, and how each stretch's pay is shared among them.
import ./money { HourlyRate, Pesos }
import ./pay_rules { PayRules, Premiums, basic_factor }
import ./stretches { Stretch }

pub table Line | label: Str {
  basic        | "Basic pay"
  night        | "Night differential"
  overtime     | "Overtime"
  rest_day     | "Rest day"
  special      | "Special day"
  regular      | "Regular holiday"
}

// The line that has the day's own premium. A holiday on a rest day goes on the holiday's line.
pub fn day_line(premiums: Premiums) -> Line {
  match premiums.day_type {
    :ordinary => if premiums.is_rest_day { :rest_day } else { :basic }
    :special => :special
    :regular | :double => :regular
  }
}

// Whether the line has its hours' basic pay too, and not only their premium.
pub fn Line.is_in_full(self, rules: PayRules) -> Bool {
  match self {
    :basic | :overtime => true
    :night => false
    :rest_day => rules.lists_rest_days_in_full
    :special | :regular => rules.lists_holidays_in_full
  }
}

// The factor that this line pays for a minute, or none if the minute isn't among the line's hours.
pub fn Line.share(self, premiums: Premiums, rules: PayRules) -> Int? {
  claim (result else 0) >= 0
  claim result == @stated_share(premiums, rules)

  day = rules.day_percent(premiums)
  before_night = day * rules.overtime_percent(premiums)
  if self == :night {
    return if premiums.is_night { before_night * rules.night_extra } else { none }
  }

  if premiums.is_overtime {
    return if self == :overtime { before_night * 100 } else { none }
  }

  own = day_line(premiums)
  if self == own {
    return before_night * 100 - (if own.is_in_full(rules) { 0 } else { basic_factor })
  }

  if self == :basic and not own.is_in_full(rules) { basic_factor } else { none }
}

// The night line has just what the night adds, and the overtime line has the rest of an overtime
// minute. Any other minute is on its day's line, less its basic pay if that's listed apart.
pub spec fn Line.stated_share(self, premiums: Premiums, rules: PayRules) -> Int? {
  by_day = rules.stated_factor(Premiums { ..premiums, is_night: false })
  is_holiday = premiums.day_type != :ordinary
  is_basic_apart = if is_holiday {
    not rules.lists_holidays_in_full
  } else {
    premiums.is_rest_day and not rules.lists_rest_days_in_full
  }

  is_normal = not premiums.is_overtime
  own = if is_basic_apart { by_day - 1_000_000 } else { by_day }
  (has_it, factor) = match self {
    :night => (premiums.is_night, rules.stated_factor(premiums) - by_day)
    :overtime => (premiums.is_overtime, by_day)
    :basic =>
      (is_normal and (is_basic_apart or not (is_holiday or premiums.is_rest_day)), 1_000_000)
    :rest_day => (is_normal and premiums.is_rest_day and not is_holiday, own)
    :special => (is_normal and premiums.day_type == :special, own)
    :regular => (is_normal and premiums.day_type is :regular | :double, own)
  }

  if has_it { factor } else { none }
}

// Between them, the lines pay a minute all its premiums, and none of them twice.
pub proof fn shares_add_up(premiums: Premiums, rules: PayRules) {
  claim Line.all.sum(line => line.share(premiums, rules) else 0) == rules.factor(premiums)
}

pub fn Line.minutes_in(self, stretch: Stretch, rules: PayRules) -> Int {
  if @share(stretch.terms.premiums, rules) is none { 0 } else { stretch.span.minutes() }
}

// `minutes_in` for proofs, where it can't overflow.
pub spec fn Line.exact_minutes_in(self, stretch: Stretch, rules: PayRules) -> Int {
  if @share(stretch.terms.premiums, rules) is none {
    0
  } else {
    stretch.span.to - stretch.span.from
  }
}

// Whether the minute is in this stretch, and belongs on the line.
pub spec fn Line.has_minute(self, minute: Int, stretch: Stretch, rules: PayRules) -> Bool {
  stretch.span.has(minute) and @share(stretch.terms.premiums, rules) is not none
}

pub fn Line.weight_in(self, stretch: Stretch, rules: PayRules) -> Int {
  stretch.span.minutes() * (@share(stretch.terms.premiums, rules) else 0)
}

// `weight_in` for proofs, where it can't overflow.
pub spec fn Line.exact_weight_in(self, stretch: Stretch, rules: PayRules) -> Int {
  (stretch.span.to - stretch.span.from) * (@share(stretch.terms.premiums, rules) else 0)
}

pub data Total { minutes: Int, weight: Int, amount: Pesos }

pub fn Line.total(self, stretches: [Stretch], rules: PayRules, rate: HourlyRate) -> Total {
  // However many stretches there are, the total is within half a centavo of their exact sum.
  spec exact = rate.centavos * stretches.sum(stretch => @exact_weight_in(stretch, rules))
  spec centavo = rate.hours * money.basic_hour
  claim -centavo < 2 * (result.amount.units * centavo - exact) <= centavo
  claim result.weight == stretches.sum(stretch => @exact_weight_in(stretch, rules))
  claim result.minutes == stretches.sum(stretch => @exact_minutes_in(stretch, rules))

  minutes = stretches.sum(stretch => @minutes_in(stretch, rules))
  weight = stretches.sum(stretch => @weight_in(stretch, rules))
  Total { minutes, weight, amount: rate.pay(weight) }
}
