import ./helpers { aug }
import ./payslip
import ./typed

expect [0, 5, 60, 495].map(duration) == ["0h", "5m", "1h", "8h 15m"]
expect pesos(-1_234.05) == "−₱1,234.05" and pesos(0.5) == "₱0.50"

expect [1_000_000, 1_375_000, 169_000, 1_234_567].map(factor)
  == ["100%", "137.5%", "16.9%", "123.4567%"]

expect unrounded(Unrounded { ten_thousandths: 1200_0050, has_more_digits: true }) == "₱1,200.0050…"

test "spans are joined within a day, and never across midnight" {
  spans = [(20, "22:00-00:00"), (21, "00:00-02:00"), (21, "03:00-06:00"), (21, "06:00-07:00")]
  expect dated_spans(spans.map(((number, text)) => helpers.hours(text).on(aug(number))))
    == "Thu 20 Aug 22:00–00:00; Fri 21 Aug 00:00–02:00, 03:00–07:00"
}

test "an amount that's written out has just its own digits" (amount: money.Amount) {
  expect pesos(amount).replace(",", "") == "₱{amount}"
  expect typed.read_amount(pesos(amount)) == amount
}

test "hours that are shown in a field read back the same" (minutes: payslip.PaidMinutes) {
  expect typed.read_hours(typed_duration(minutes)) == minutes
}

test "the working has the employer's own percents" {
  rules = PayRules { ordinary_overtime: 40, premium_overtime: 50, night_extra: 20, rest_day: 135 }
  late = Premiums { day_type: :ordinary, is_rest_day: false, is_overtime: true, is_night: true }
  expect working(late, rules) == "Ordinary day 100% × overtime 140% × night 120%"
  expect working(Premiums { ..late, is_rest_day: true, is_night: false }, rules)
    == "Rest day 135% × overtime 150%"
}

test "daily and hourly pay show how the rate was found" {
  expect basic_pay(money.BasicPay { amount: 695, basis: :daily })
    == "₱695.00 a day ÷ 8 hours = ₱86.8750 an hour"
  expect basic_pay(money.BasicPay { amount: 150, basis: :hourly }) == "₱150.00 an hour"
}
