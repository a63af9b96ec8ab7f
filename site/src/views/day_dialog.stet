// Edits one day's roster and times, and shows how they split while they're typed.
import icons { Icon }
import ../form
import ../rules/chart { Axis }
import ../rules/clock { Day }
import ../rules/day_draft { ClockInDay, DayDraft }
import ../rules/sheet { Sheet }
import ../rules/shift { Shift }
import ../rules/stretches
import ../rules/time_off { MarkKind }
import ../rules/typed { TypedHours }
import ../rules/words
import ./draft_hours { DraftHours }
import ./form_dialog { FormDialog }
import ./track { Scale, Track }
import ./unbroken { Unbroken }

pub view DayDialog(day: Day, on.close) {
  var start = DayDraft.of(form.sheet, day)
  var draft = copy @start
  var has_tried = false
  live outcome = try_out(@draft, form.sheet)

  fn save() {
    entered = copy @draft
    @has_tried = true
    form.change(sheet => entered.apply(edit sheet)) catch _ { return }
    on.close()
  }

  <FormDialog
    class="day-dialog"
    title={words.day(day)}
    accept="Save day"
    is_changed={not @draft.shows_same(@start)}
    is_outdated={not DayDraft.of(form.sheet, day).shows_same(@start)}
    problem={if @has_tried and @outcome is :refused(message) { message } else { none }}
    on.save={save()}
    on.close={on.close()}
  >
    view aside() {
      <button
        type="button"
        class="ghost"
        disabled={@draft.worked.is_blank()}
        on.click={@draft.clear_shift()}
      >
        "I didn't work"
      </button>
    }
    <div class="halves">
      <div class="stack">
        <RosterFields draft={edit @draft}/>
        <WorkFields draft={edit @draft}/>
        <TimeOffFields draft={edit @draft} outcome={@outcome}/>
      </div>
      <div class="preview dark">
        match @outcome {
          :fits(sheet) => if sheet.timesheet.shifts.get(day) is some(shift) {
            <Preview sheet={sheet} shift={shift}/>
          } else {
            <p class="muted">"Enter the times that you worked, and they'll be split up here."</p>
          }
          :refused(message) => <p class="muted"><Unbroken text={message}/></p>
        }
      </div>
    </div>
  </FormDialog>
}

type Outcome = fits(Sheet) | refused(Text)

fn try_out(draft: DayDraft, sheet: Sheet) -> Outcome {
  var changed = copy sheet
  draft.apply(edit changed) catch problem { return :refused(problem.message) }
  :fits(changed)
}

view RosterFields(edit draft: DayDraft) {
  <fieldset>
    <legend>"On the roster"</legend>
    <div class="row">
      if not @draft.is_rest_day {
        <DraftHours what="Rostered" hours={edit @draft.rostered}/>
      }
      <label><input type="checkbox" checked={edit @draft.is_rest_day}/>"Rest day"</label>
    </div>
    if form.sheet.roster.swaps.any(swap => swap.is_approved() and swap.touches(@draft.day)) {
      span = form.sheet.roster.span(@draft.day)
      <small>
        <Unbroken text="That's before your approved swap, which makes this {span.map(words.span) else "a rest day"}."/>
        if span is not none and form.sheet.roster.is_rest_day(@draft.day) {
          " It's still a rest day."
        }
      </small>
    }
  </fieldset>
}

view WorkFields(edit draft: DayDraft) {
  <fieldset>
    <legend>"What you worked"</legend>
    <div class="row">
      <DraftHours
        what="Worked"
        hours={edit @draft.worked}
        autofocus={true}
        on.start={@draft.follow_start(form.sheet)}
      />
      if @draft.as_rostered(form.sheet) is some(shift) {
        <button type="button" on.click={@draft.set_times(shift)}>"As rostered"</button>
      }
    </div>
    <select
      aria-label="Date of clock-in"
      value={@draft.clock_in_day}
      on.change={@draft.pick_date(value)}
    >
      for choice in ClockInDay.all {
        <option value={choice.name}>"Clocked in on {words.day(@draft.day + choice.offset)}"</option>
      }
    </select>
  </fieldset>
  <fieldset tabindex="-1">
    <legend>"Breaks"</legend>
    for i in 0..@draft.breaks.size {
      <div class="row">
        <DraftHours what="Break {i + 1}" hours={edit @draft.breaks[i]}/>
        // The buttons are replaced when a row goes, so that a double click can't reach the next.
        <button
          key={@draft.breaks.size}
          type="button"
          class="ghost icon"
          aria-label="Remove break {i + 1}"
          on.click={@draft.breaks.remove(i)}
        >
          <Icon name={icons.x}/>
        </button>
      </div>
    }
    <div class="row">
      <button type="button" class="small" on.click={@draft.breaks.push(TypedHours {})}>
        <Icon name={icons.plus}/>"Add a break"
      </button>
      <small>"Breaks of up to {form.sheet.rules.longest_paid_break} minutes are paid."</small>
    </div>
  </fieldset>
  <fieldset>
    <legend>"Approval for overtime or unrostered hours"</legend>
    <div class="approval">
      <label>
        "Approved by" <input placeholder="Name or ticket" value={edit @draft.approved_by}/>
      </label>
      <label>
        "Up to" <input placeholder="The end" autocomplete="off" value={edit @draft.approved_until}/>
      </label>
    </div>
  </fieldset>
}

view TimeOffFields(edit draft: DayDraft, outcome: Outcome) {
  if @draft.is_workday(form.sheet) {
    <fieldset>
      <legend>"Time off"</legend>
      <div class="pair">
        <label>
          "Mark it as"
          <select value={edit @draft.mark}>
            <option value="">"Unmarked"</option>
            for kind in MarkKind.all { <option value={kind.name}>{kind.label}</option> }
          </select>
        </label>
        if @draft.mark == :leave {
          <label>
            "Approved by"
            <input
              aria-label="Leave approved by"
              placeholder="Name or ticket"
              value={edit @draft.leave_approved_by}
            />
          </label>
        }
      </div>
      <small>
        if outcome is :fits(sheet) { "{describe_time_off(sheet, @draft.day)} " }
        "Unmarked time off is unpaid, even on a holiday."
      </small>
    </fieldset>
  } else if @draft.mark is some(kind) {
    <small class="muted">
      "Its mark, “{kind.label}”, is kept, but counts for nothing on a rest day."
    </small>
  }
}

fn describe_time_off(sheet: Sheet, day: Day) -> Text {
  work = if sheet.timesheet.shifts.get(day) is some(shift) {
    stretches.split(shift, sheet.setting())
  } else {
    []
  }

  workday = sheet.workday(day, work)
  "Of this day's normal {words.duration(workday.normal)}, you had {words.duration(workday.time_off())} off."
}

view Preview(sheet: Sheet, shift: Shift) {
  live setting = sheet.setting()
  live work = stretches.split(shift, @setting)
  live axis = Axis.around([(shift.day, shift.span)])

  <div>
    <Scale axis={@axis}/><Track day={shift.day} axis={@axis} setting={@setting} work={@work}/>
  </div>
  <ol aria-label="Stretches">
    for stretch in @work key stretch.span.from {
      premiums = stretch.terms.premiums
      weight = stretch.span.minutes() * sheet.rules.factor(premiums)
      <li>
        <div>
          <b><Unbroken text="{words.day(stretch.terms.date)} {words.span(stretch.span)} "/></b>
          if stretch.terms.lacks_approval { <span class="badge warning">"No approval"</span> }
          <small>{words.working(premiums, sheet.rules)}</small>
        </div>
        <span>{words.unrounded(sheet.basic_pay.hourly().unrounded(weight))}</span>
      </li>
    }
  </ol>
  <p class="muted">
    "{words.duration(stretches.minutes_in(@work))} worked. These amounts aren't rounded."
  </p>
}
