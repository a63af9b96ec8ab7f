// How far each workday's work fell short of its normal hours, and whether that's paid.
import ./clock { Day }
import ./lines { Line }
import ./pay_rules { PayRules }
import ./roster { Roster }
import ./stretches

pub table MarkKind | label: Str     | is_paid: Bool {
  leave            | "Paid leave"   | true
  holiday          | "Paid holiday" | true
  unpaid           | "Unpaid"       | false
}

// What she says a day's time off was. Only leave has an approval.
pub data Mark { kind: MarkKind, approved_by: Text? = none }

// `normal` and `worked` are in minutes. `worked` is all of the work in the day's own shift.
pub data Workday { key day: Day, normal: Size, worked: Size, mark: Mark? }

// The minutes of its normal hours that she worked.
pub fn Workday.normal_worked(self) -> Int { min(@worked, @normal) }

pub fn Workday.time_off(self) -> Int {
  claim result == max(0, @normal - @worked)

  @normal - @normal_worked()
}

pub fn Workday.paid_off(self) -> Int {
  claim result == (if @mark?.kind is some(:leave | :holiday) { @time_off() } else { 0 })

  if @mark is some(mark) and mark.kind.is_paid { @time_off() } else { 0 }
}

pub fn Workday.unpaid_off(self) -> Int { @time_off() - @paid_off() }

// Leave is due either way, and needs an approval only if she took some.
pub fn Workday.lacks_approval(self) -> Bool {
  claim result == (@mark == Mark { kind: :leave, approved_by: none } and @worked < @normal)

  @mark is some(mark) and mark.kind == :leave and mark.approved_by is none and @time_off() > 0
}

// Every minute of a workday's normal hours counts once: as worked, as paid time off or as unpaid.
pub proof fn normal_hours_count_once(workday: Workday) {
  claim workday.normal_worked() + workday.paid_off() + workday.unpaid_off() == workday.normal
  claim 0 <= workday.normal_worked() <= workday.worked
  claim min(workday.paid_off(), workday.unpaid_off()) == 0
}

// The days whose time off this line pays.
pub fn paid_on(line: Line, workdays: [Workday]) -> List<Workday> {
  claim result == workdays.filter(it => line == :basic and it.paid_off() > 0)
  claim result.sum(it => it.paid_off())
    == (if line == :basic { workdays.sum(it => it.paid_off()) } else { 0 })
  claim every day: Int {
    result.count(it => it.day == day) <= workdays.count(it => it.day == day)
  }

  workdays.filter(workday => line == :basic and workday.paid_off() > 0)
}

pub fn paid_minutes(workdays: [Workday]) -> Int { workdays.sum(workday => workday.paid_off()) }

// The work that filling the day from the roster would give, less overtime.
pub fn normal_minutes(day: Day, roster: Roster, rules: PayRules) -> Size {
  claim result == stated_normal(day, roster, rules)

  shift = roster.as_rostered(day) else return 0
  var worked = 0
  for minute in shift.span.from..shift.span.to {
    invariant worked == stretches.worked_before(minute, shift, rules.longest_paid_break)

    if shift.is_worked(minute, rules.longest_paid_break) { worked += 1 }
  }

  min(worked, rules.overtime_after)
}

pub spec fn stated_normal(day: Day, roster: Roster, rules: PayRules) -> Int {
  shift = roster.as_rostered(day) else return 0
  stretches.worked_before(shift.span.to, shift, rules.longest_paid_break)
    - stretches.overtime_of(shift, rules)
}
