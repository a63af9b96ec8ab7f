import ./helpers { aug, worked }

test "a long break isn't work, and a short one is" {
  shift = worked(aug(17), "22:00-07:00", breaks: ["00:00-00:20", "02:00-02:21"])
  around = List.filled_by(11 * 60, i => shift.span.from - 60 + i)
  minutes = around.count(minute => shift.is_worked(minute, 20))
  expect minutes == 9 * 60 - 21
}

test "shifts can't overlap or touch, but a day's shift can be replaced" {
  var timesheet = Timesheet()
  timesheet.put(worked(aug(17), "22:00-07:00"))
  expect timesheet.put(worked(aug(18), "06:00-15:00")) fails Clash { .. }
  expect timesheet.put(worked(aug(18), "07:00-15:00")) fails Clash { .. }
  timesheet.put(worked(aug(18), "07:01-15:00"))
  timesheet.put(worked(aug(17), "21:00-06:00"))
  expect timesheet.shifts.size == 2

  timesheet.remove(aug(17))
  expect timesheet.shifts.keys() == [aug(18)]
}
