// The period at a glance, with a row for each day.
import icons { Icon }
import ../form
import ../rules/chart { Axis }
import ../rules/clock { Day }
import ../rules/holidays
import ../rules/stretches { Setting, Stretch }
import ../rules/words
import ./track { Key, Scale, Track }

pub view Shifts() {
  live axis = Axis.of(form.sheet)
  live setting = form.sheet.setting()
  live underpaid = form.report.underpaid()

  <section class="chart dark">
    <header>
      <hgroup>
        <h2>"Your shifts, split up"</h2>
        <p>"All times are Manila's."</p>
      </hgroup>
    </header>
    <Key/>
    <div class="day scale-row"><Scale axis={@axis}/></div>
    <ol>
      for day in form.sheet.period.days() {
        <DayRow
          day={day}
          axis={@axis}
          setting={@setting}
          underpaid={@underpaid.filter(stretch => stretch.shift_day == day)}
        />
      }
    </ol>
  </section>
}

view DayRow(day: Day, axis: Axis, setting: Setting, underpaid: [Stretch]) {
  live work = form.report.work.filter(stretch => stretch.shift_day == day)

  <li class="day">
    <div class="name">
      <strong>{words.day(day)}</strong>
      <small>{notes(day, setting).join(" · ")}</small>
    </div>
    <Track day={day} axis={axis} setting={setting} work={@work} underpaid={underpaid}/>
    <div class="summary">
      if form.sheet.timesheet.shifts.get(day) is some(shift) {
        <span>{words.span(shift.span)} " " <b>{words.duration(minutes_in(@work))}</b></span>
      }
      if not underpaid.is_empty() {
        <small class="alarm">"{words.duration(minutes_in(underpaid))} underpaid"</small>
      }
      if @work.any(stretch => stretch.terms.lacks_approval) {
        <small class="warning"><Icon name={icons.stamp}/>"No approval"</small>
      }
    </div>
  </li>
}

fn minutes_in(work: [Stretch]) -> Int { work.sum(stretch => stretch.span.minutes()) }

fn notes(day: Day, setting: Setting) -> List<Text> {
  var found = holidays.names_on(setting.holidays, day)
  if setting.roster.is_rest_day(day) { found.push("Rest day") }
  if setting.roster.swaps.first_where(swap => swap.touches(day)) is some(swap) {
    found.push(if swap.is_approved() { "Swapped" } else { "Swap waiting" })
  }

  found
}
