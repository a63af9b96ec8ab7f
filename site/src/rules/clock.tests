import ./helpers { aug, hours }

expect "{date_of(aug(17))}" == "2026-08-17"
expect "{date_of(10_957)} {date_of(47_481)}" == "2000-01-01 2099-12-31"

expect hours("22:00-07:00").on(aug(17)).minutes() == 9 * 60
expect hours("16:00-00:00").on(aug(17)).to == midnight(aug(18))

test "hours can't be made to end as they start" {
  night = hours("22:00-06:00")
  expect night.with_ends(6 * 60, none) == night and night.with_ends(none, 22 * 60) == night
  expect night.with_ends(6 * 60, 22 * 60) == hours("06:00-22:00")
}
