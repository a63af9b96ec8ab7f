// Turns work into money. Until then, work is counted as a weight: minutes times their factor. A
// weight is a whole number, so weights add up exactly, and only `HourlyRate.pay` rounds them.
import ./pay_rules { basic_factor }

pub type Pesos = Decimal(2)
pub type Amount = Pesos where 0 <= it <= 10_000_000

pub table Basis | label: Str {
  monthly       | "a month"
  daily         | "a day"
  hourly        | "an hour"
}

pub type DaysPerYear = Int where 1 <= it <= 400
pub type HoursPerDay = Int where 1 <= it <= 24

pub data BasicPay {
  amount: Amount,
  basis: Basis = :monthly,
  days_per_year: DaysPerYear = 261,
  hours_per_day: HoursPerDay = 8,
  is_fixed: Bool = false,
}

// So many centavos for so many hours. It's kept as a fraction, since a salary seldom divides
// evenly.
pub data HourlyRate { centavos: Int, hours: Int } where centavos >= 0 and 1 <= hours <= 9600

pub fn BasicPay.hourly(self) -> HourlyRate {
  claim (result.centavos, result.hours) == @stated_rate()

  centavos = @amount.units
  match @basis {
    :monthly => HourlyRate { centavos: centavos * 12, hours: @days_per_year * @hours_per_day }
    :daily => HourlyRate { centavos, hours: @hours_per_day }
    :hourly => HourlyRate { centavos, hours: 1 }
  }
}

// So many centavos for so many hours: a year's, a day's or one.
spec fn BasicPay.stated_rate(self) -> (Int, Int) {
  (
    (if @basis == :monthly { 12 } else { 1 }) * @amount.units,
    (if @basis == :monthly { @days_per_year } else { 1 })
      * (if @basis == :hourly { 1 } else { @hours_per_day }),
  )
}

// Whether `centavos` is the nearest to what this weight earns, with half a centavo going up.
pub spec fn BasicPay.rounds_to(self, weight: Int, centavos: Int) -> Bool {
  (pay, hours) = @stated_rate()
  is_nearest(centavos, weight, pay, hours)
}

pub spec fn HourlyRate.rounds_to(self, weight: Int, centavos: Int) -> Bool {
  is_nearest(centavos, weight, @centavos, @hours)
}

spec fn is_nearest(centavos: Int, weight: Int, pay: Int, hours: Int) -> Bool {
  centavo = hours * 60_000_000
  -centavo < 2 * (centavos * centavo - pay * weight) <= centavo
}

// The weight of one hour at the basic rate.
pub const basic_hour = 60 * basic_factor

// A weight is negative if payroll deducts more than a salary.
pub fn HourlyRate.pay(self, weight: Int) -> Pesos {
  // This is the nearest centavo to the exact amount, and half a centavo goes up.
  spec exact = @centavos * weight
  spec centavo = @hours * basic_hour
  claim -centavo < 2 * (result.units * centavo - exact) <= centavo

  divisor = i128(@hours * basic_hour)
  Pesos.units(Int((2 * i128(@centavos) * i128(weight) + divisor).floor_div(2 * divisor)))
}

// The first four decimals of an exact amount. It's only for showing, and is never added up.
pub data Unrounded { ten_thousandths: Int, has_more_digits: Bool }

pub fn HourlyRate.unrounded(self, weight: Int) -> Unrounded {
  dividend = i128(@centavos) * i128(weight) * 100
  divisor = i128(@hours * basic_hour)
  Unrounded { ten_thousandths: Int(dividend / divisor), has_more_digits: dividend % divisor != 0 }
}

test "a salary's hourly rate isn't rounded before it's multiplied" {
  rate = BasicPay { amount: 28_000 }.hourly()
  expect rate.unrounded(basic_hour)
    == Unrounded { ten_thousandths: 160_9195, has_more_digits: true }
  expect rate.pay(88 * basic_hour) == 14_160.92
}

test "daily and hourly pay give their own rates" {
  expect BasicPay { amount: 695, basis: :daily }.hourly().pay(basic_hour) == 86.88
  expect BasicPay { amount: 150, basis: :hourly }.hourly().pay(basic_hour / 60) == 2.50
}
