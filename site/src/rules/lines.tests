import ./helpers { aug, worked }
import ./holidays { Holiday }
import ./roster { Roster }
import ./stretches { Setting }

const hundred_an_hour = HourlyRate { centavos: 100_00, hours: 1 }

// Sunday is a rest day, and Monday is a regular holiday.
fn sunday_night(rules: PayRules) -> List<(Int, Pesos)> {
  holidays = [Holiday { day: aug(31), name: "National Heroes Day", kind: :regular }]
  shift = worked(aug(30), "20:00-07:00", breaks: ["01:00-02:00"])
  work = stretches.split(shift, Setting { rules, roster: Roster {}, holidays })
  Line.all
    .map(line => line.total(work, rules, hundred_an_hour))
    .map(total => (total.minutes / 60, total.amount))
}

test "each premium goes on its own line" {
  // The night hours are 2 at 130%, 4 at 260% and 1 at 338%.
  expect sunday_night(PayRules {})
    == [(4, 400.00), (7, 163.80), (2, 676.00), (4, 520.00), (0, 0.00), (4, 640.00)]
}

test "a payslip's layout moves basic pay between lines" {
  expect sunday_night(PayRules { lists_rest_days_in_full: false, lists_holidays_in_full: true })
    == [(4, 400.00), (7, 163.80), (2, 676.00), (4, 120.00), (0, 0.00), (4, 1040.00)]
}

test "fractions of a centavo add up, where rounding each stretch would lose them" {
  setting = Setting { rules: PayRules {}, roster: Roster {}, holidays: [] }
  work = [17, 18, 19].flat_map(date => stretches.split(worked(aug(date), "22:00-22:01"), setting))

  // Each minute's night differential is 0.4 of a centavo.
  expect Line.night.total(work, setting.rules, HourlyRate { centavos: 240, hours: 1 }).amount
    == 0.01
}
