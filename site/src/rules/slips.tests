import ./helpers { aug, worked }
import ./holidays { Holiday }
import ./roster { Swap }
import ./shift { Shift }

const friday = Holiday { day: aug(21), name: "Ninoy Aquino Day", kind: :special }
const usual = Setting { rules: PayRules {}, roster: Roster {}, holidays: [friday] }

// For each line that the slips change, the minutes and the minutes' worth of basic pay it loses.
fn losses(shift: Shift, slips: List<Slip>, setting: Setting = usual) -> List<(Line, Int, Int)> {
  found = changes(pieces(stretches.split(shift, setting), setting), slips, setting.rules)
  Line.all.filter(line => found.any(change => change.line == line)).map(line => {
    own = found.filter(change => change.line == line)
    (line, own.sum(it => it.missed_minutes()), own.sum(it => it.missed_weight()) / basic_factor)
  })
}

test "the starting day's rate loses a holiday that begins, and overpays one that ends" {
  slips = [Slip { kind: :start_day_rate }]
  expect losses(worked(aug(20), "22:00-05:00"), slips) == [(:night, 0, 9), (:special, 300, 90)]
  expect losses(worked(aug(21), "22:00-05:00"), slips) == [(:night, 0, -9), (:special, -300, -90)]
}

test "a count that restarts at midnight finds only the overtime after 8 more hours" {
  expect losses(worked(aug(17), "22:00-09:00"), [Slip { kind: :overtime_restarted }])
    == [(:basic, -120, -120), (:overtime, 120, 150)]
}

test "ignoring a swap loses the rest day that it made" {
  swap = Swap { day: aug(18), trade: :days(aug(22)), approved_by: "Joy" }
  setting = Setting { ..usual, roster: Roster { swaps: [swap] } }
  expect losses(worked(aug(18), "08:00-09:40"), [Slip { kind: :swaps_ignored }], setting: setting)
    == [(:basic, -100, -100), (:rest_day, 100, 130)]
}

test "night pay on the basic rate keeps its hours and loses the holiday's part" {
  expect losses(worked(aug(20), "22:00-05:00"), [Slip { kind: :night_on_basic }])
    == [(:night, 0, 9)]
}

test "night pay can be lost on overtime alone, or on a whole shift" {
  shift = worked(aug(17), "18:00-03:20")
  expect losses(shift, [Slip { kind: :night_skips_overtime }]) == [(:night, 80, 10)]
  expect losses(shift, [Slip { kind: :night_missed, day: aug(17) }]) == [(:night, 320, 34)]
}

test "hours without approval are lost with all their premiums" {
  expect losses(worked(aug(17), "22:00-06:20"), [Slip { kind: :unapproved_left_out }])
    == [(:overtime, 20, 25)]
}

test "a slip on one day leaves the others alone" {
  for kind in [SlipKind.holiday_missed, :overtime_missed, :night_missed, :shift_missed] {
    expect losses(worked(aug(20), "22:00-08:00"), [Slip { kind, day: aug(19) }]).is_empty()
  }
}

test "a holiday that payroll never had can't be carried past midnight" {
  slips = [Slip { kind: :start_day_rate }, Slip { kind: :holiday_missed, day: aug(21) }]
  expect losses(worked(aug(21), "22:20-05:00"), slips) == [(:night, 0, 3), (:special, 100, 30)]
}

test "a rest day that's paid as a workday moves to the basic line" {
  expect losses(worked(aug(23), "08:00-09:40"), [Slip { kind: :rest_day_missed, day: aug(23) }])
    == [(:basic, -100, -100), (:rest_day, 100, 130)]
}

test "by the calendar, a payroll that ignored a swap can still carry a rest day past midnight" {
  // The swap made Sunday a workday, so payroll took the whole of Sunday night for a rest day.
  setting = Setting {
    ..usual,
    rules: PayRules { rest_day_rule: :calendar_day },
    roster: Roster { swaps: [Swap { day: aug(23), trade: :days(aug(19)), approved_by: "Joy" }] },
  }

  slips = [Slip { kind: :start_day_rate }, Slip { kind: :swaps_ignored }]
  expect losses(worked(aug(23), "22:20-01:40"), slips, setting: setting)
    == [(:basic, 200, 200), (:night, 0, -6), (:rest_day, -200, -260)]
}
