// The employer's pay rules. They start at the minimums of the Philippine Labor Code.
import ./clock { Hours }
import ./holidays { DayType }

// The upper limits are far above any real rule, and keep every product inside an Int.
pub type DayPercent = Int where 100 <= it <= 1000
pub type ExtraPercent = Int where 0 <= it <= 300
pub type ShiftMinutes = Int where 1 <= it <= clock.minutes_per_day
pub type BreakMinutes = Int where 0 <= it <= 120

// What a type of day pays, as a percent of the basic rate.
pub data DayRate { workday: DayPercent, rest_day: DayPercent }

pub table RestDayRule | label: Str {
  whole_shift         | "Whole shifts that belong to a rest day"
  calendar_day        | "Midnight to midnight on a rest day"
}

pub data PayRules {
  overtime_after: ShiftMinutes = 8 * 60,
  ordinary_overtime: ExtraPercent = 25,
  premium_overtime: ExtraPercent = 30,
  night: Hours = Hours { start: 22 * 60, end: 6 * 60 },
  night_extra: ExtraPercent = 10,
  longest_paid_break: BreakMinutes = 20,
  rest_day_rule: RestDayRule = :whole_shift,
  rest_day: DayPercent = 130,
  special: DayRate = DayRate { workday: 130, rest_day: 150 },
  regular: DayRate = DayRate { workday: 200, rest_day: 260 },
  double: DayRate = DayRate { workday: 300, rest_day: 390 },
  lists_rest_days_in_full: Bool = true,
  lists_holidays_in_full: Bool = false,
}

// Everything about a minute that changes what it's paid.
pub data Premiums { day_type: DayType, is_rest_day: Bool, is_overtime: Bool, is_night: Bool }

pub fn Premiums.is_ordinary_day(self) -> Bool { @day_type == :ordinary and not @is_rest_day }

pub fn PayRules.is_night(self, minute: Int) -> Bool {
  // The night may have begun on this day or on the one before.
  claim result
    == (@night.on(clock.day_of(minute)).has(minute)
      or @night.on(clock.day_of(minute) - 1).has(minute))

  shown = clock.time_of(minute)
  if @night.start < @night.end {
    @night.start <= shown < @night.end
  } else {
    shown >= @night.start or shown < @night.end
  }
}

// The day whose duty decides whether a shift's minutes on `date` are rest day work.
pub fn PayRules.rest_day_date(self, shift_day: Int, date: Int) -> Int {
  if @rest_day_rule == :whole_shift { shift_day } else { date }
}

pub fn PayRules.day_rate(self, day_type: DayType) -> DayRate {
  match day_type {
    :ordinary => DayRate { workday: 100, rest_day: @rest_day }
    :special => @special
    :regular => @regular
    :double => @double
  }
}

// An ordinary workday is the basic rate by definition, so that one percent can't be set.
pub fn PayRules.set_day_rate(edit self, day_type: DayType, rate: DayRate) {
  match day_type {
    :ordinary => @rest_day = rate.rest_day
    :special => @special = rate
    :regular => @regular = rate
    :double => @double = rate
  }
}

pub fn PayRules.day_percent(self, premiums: Premiums) -> DayPercent {
  rate = @day_rate(premiums.day_type)
  if premiums.is_rest_day { rate.rest_day } else { rate.workday }
}

pub fn PayRules.overtime_percent(self, premiums: Premiums) -> DayPercent {
  if not premiums.is_overtime { return 100 }
  100 + (if premiums.is_ordinary_day() { @ordinary_overtime } else { @premium_overtime })
}

pub fn PayRules.night_percent(self, premiums: Premiums) -> DayPercent {
  if premiums.is_night { 100 + @night_extra } else { 100 }
}

// A factor is a multiple of the basic rate, in millionths, so three whole percents multiply into
// one with nothing left over.
pub const basic_factor = 1_000_000

pub fn PayRules.factor(self, premiums: Premiums) -> Int {
  // No mix of premiums pays less than the basic rate.
  claim result >= basic_factor
  claim result == @stated_factor(premiums)

  @day_percent(premiums) * @overtime_percent(premiums) * @night_percent(premiums)
}

// The day's percent, raised by the overtime's, and then by the night's.
pub spec fn PayRules.stated_factor(self, premiums: Premiums) -> Int {
  (day, overtime) = match (premiums.day_type, premiums.is_rest_day) {
    (:ordinary, false) => (100, Int(@ordinary_overtime))
    (:ordinary, true) => (Int(@rest_day), Int(@premium_overtime))
    (:special, false) => (Int(@special.workday), Int(@premium_overtime))
    (:special, true) => (Int(@special.rest_day), Int(@premium_overtime))
    (:regular, false) => (Int(@regular.workday), Int(@premium_overtime))
    (:regular, true) => (Int(@regular.rest_day), Int(@premium_overtime))
    (:double, false) => (Int(@double.workday), Int(@premium_overtime))
    (:double, true) => (Int(@double.rest_day), Int(@premium_overtime))
  }

  day * (if premiums.is_overtime { 100 + overtime } else { 100 })
    * (if premiums.is_night { 100 + @night_extra } else { 100 })
}

// Whatever the rules, a minute never pays less for being overtime or at night.
pub proof fn extras_never_lower_pay(premiums: Premiums, rules: PayRules) {
  claim rules.factor(Premiums { ..premiums, is_overtime: true }) >= rules.factor(premiums)
  claim rules.factor(Premiums { ..premiums, is_night: true }) >= rules.factor(premiums)
}

test "premiums multiply, as in the Department of Labor's handbook" {
  rules = PayRules {}
  factors = DayType.all.flat_map(
    day_type => [false, true].map(is_rest_day => rules.factor(Premiums {
      day_type,
      is_rest_day,
      is_overtime: true,
      is_night: true,
    }))
  )
  expect factors
    == [1_375_000, 1_859_000, 1_859_000, 2_145_000, 2_860_000, 3_718_000, 4_290_000, 5_577_000]
}

test "setting one type of day's rate leaves the others alone" {
  rate = DayRate { workday: 100, rest_day: 555 }
  for changed in DayType.all {
    var rules = PayRules {}
    rules.set_day_rate(changed, rate)
    for other in DayType.all {
      expect rules.day_rate(other)
        == (if other == changed { rate } else { PayRules {}.day_rate(other) })
    }
  }
}
