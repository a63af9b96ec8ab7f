// The period at a glance, with a row for each day.
import icons { Icon }
import widgets/toasts
import ../form
import ../rules/chart { Axis }
import ../rules/clock { Day }
import ../rules/close_shifts { CloseShifts }
import ../rules/holidays
import ../rules/pay_column { PayColumn }
import ../rules/report { Underpaid }
import ../rules/stretches { Setting, minutes_in }
import ../rules/words
import ./day_dialog { DayDialog }
import ./track { Key, Scale, Track }
import ./unbroken { Unbroken }

pub view Shifts() {
  var open_day: Day? = none
  live axis = Axis.of(form.sheet)
  live setting = form.sheet.setting()
  live underpaid = form.report.underpaid()
  live too_close = close_shifts.find(form.sheet)
  live unfilled = form.sheet.unfilled_days().size
  live column = PayColumn(form.sheet, form.report)

  <section class="chart dark">
    <header>
      <hgroup>
        <h2>"Your shifts, split up"</h2>
        <p>
          "Choose a day to enter its times, which are all Manila's."
          if form.report.work.is_empty() {
            " Or set your usual week under Roster, and fill them all at once."
          }
        </p>
      </hgroup>
      if @unfilled > 0 {
        <button class.primary={form.report.work.is_empty()} on.click={fill_from_roster()}>
          "Fill {@unfilled.with_noun("empty day", "empty days")} from the roster"
        </button>
      }
    </header>
    <Key/>
    <div class="days">
      <div class="day scale-row"><Scale axis={@axis}/></div>
      if @column.salary is some(salary) {
        <SumRow
          label="Salary"
          note="Each day has its pay, less its normal hours at your hourly rate."
          pay={words.pesos(salary)}
        />
      }
      <ol>
        for day in form.sheet.period.days() {
          <DayRow
            day={day}
            axis={@axis}
            setting={@setting}
            underpaid={@underpaid.on(day)}
            too_close={@too_close.filter(pair => pair.has(day))}
            pay={day_figure(day, @column)}
            on.open={@open_day = day}
          />
        }
      </ol>
      if @column.put_back != 0 {
        <SumRow label="Basic pay stops at zero" pay={words.signed_pesos(@column.put_back)}/>
      }
      if @column.rounding != 0 {
        <SumRow
          label="Rounding"
          note="The total is rounded for each kind of pay, not for each day."
          pay={words.signed_pesos(@column.rounding)}
        />
      }
      <SumRow label="Total due" pay={words.pesos(@column.total)} class="total"/>
    </div>
  </section>
  if @open_day is some(day) {
    <DayDialog key={day} day={day} on.close={@open_day = none}/>
  }
}

fn fill_from_roster() {
  form.change(sheet => sheet.fill_from_roster())
  left = form.sheet.unfilled_days().map(day => words.day(day))
  if left.is_empty() {
    toasts.show("Filled in as rostered. Now correct any day that went differently.")
  } else {
    toasts.show(
      "Left empty, since it would run into another shift: {left.join(", ")}.",
      kind: :warning,
    )
  }
}

fn day_figure(day: Day, column: PayColumn) -> Text? {
  amount = try column.on(day)
  if column.salary is none { words.pesos(amount) } else { words.signed_pesos(amount) }
}

// A figure in the column that isn't a day's.
view SumRow(label: Str, pay: Str, note: Str = "", ...div) {
  <div class="sum" ...>
    <div class="name">
      <b>{label}</b>
      if not note.is_empty() { <small>{note}</small> }
    </div>
    <span class="pay">{pay}</span>
  </div>
}

view DayRow(
  day: Day,
  axis: Axis,
  setting: Setting,
  underpaid: Underpaid,
  too_close: [CloseShifts],
  pay: Text?,
  on.open,
) {
  live work = form.report.work.filter(stretch => stretch.shift_day == day)
  live workday = form.report.workdays.first_where(it => it.day == day)
  live lost = underpaid.minutes()

  // The button gives the keyboard a way in, and its click bubbles up to the row.
  <li class="day" on.click={on.open()}>
    <div class="name">
      <button class="plain" aria-label="Edit {words.day(day)}">
        {words.day(day)}<Icon name={icons.pencil}/>
      </button>
      <small>{notes(day, setting).join(" · ")}</small>
    </div>
    <Track day={day} axis={axis} setting={setting} work={@work} underpaid={underpaid.work}/>
    <div class="summary">
      if form.sheet.timesheet.shifts.get(day) is some(shift) {
        <span>
          <Unbroken text={words.span(shift.span)}/> " " <b>{words.duration(minutes_in(@work))}</b>
        </span>
      } else if setting.roster.span(day) is not none and not form.sheet.is_marked(day) {
        <span>"No times entered"</span>
      }
      if @workday is some(workday) and words.mark_and_length(workday) is some(length) {
        <span class="time-off" class.marked={workday.mark is not none}>{length}</span>
      }
      if @lost > 0 {
        <small class="alarm">"{words.duration(@lost)} underpaid"</small>
      }
      if @work.any(stretch => stretch.terms.lacks_approval) or @workday?.lacks_approval() == true {
        <small class="warning"><Icon name={icons.stamp}/>"No approval"</small>
      }
    </div>
    if pay is some(figure) { <span class="pay">{figure}</span> }
    for i, pair in too_close key i { <small class="too-close warning">{pair.warning()}</small> }
  </li>
}

fn notes(day: Day, setting: Setting) -> List<Text> {
  var found = holidays.names_on(setting.holidays, day)
  if setting.roster.is_rest_day(day) { found.push("Rest day") }
  if setting.roster.swaps.first_where(swap => swap.touches(day)) is some(swap) {
    found.push(if swap.is_approved() { "Swapped" } else { "Swap waiting" })
  }

  found
}
