// The roster that most weeks follow.
import ../form
import ../rules/clock { Hours }
import ../rules/roster { Week, Weekday }
import ./field { HoursField }

pub view UsualWeek() {
  live week = form.sheet.roster.week

  <section class="sheet">
    <hgroup>
      <h2>"Your usual week"</h2>
      <p>"For a day that was rostered differently, choose it under Shifts."</p>
    </hgroup>
    <HoursField
      what="Shift"
      is_shift={true}
      hours={@week.hours}
      on.set={form.change(it => it.roster.week.hours = value)}
    />
    <label>
      <input
        type="checkbox"
        checked={@week.meal is not none}
        on.change={set_meal(if checked { Week {}.meal } else { none })}
      />
      "It has a meal break"
    </label>
    if @week.meal is some(meal) {
      <HoursField what="Meal" hours={meal} on.set={set_meal(value)}/>
    }
    if @week.has_stray_meal() {
      <p class="alert warning" role="alert">
        "This meal isn't inside the shift, so days that you fill will have no break."
      </p>
    }
    <fieldset>
      <legend>"Rest days"</legend>
      <div class="row" style.gap="0.5rem 1.1rem">
        for weekday in Weekday.all {
          <label>
            <input
              type="checkbox"
              checked={@week.rest_days.has(weekday)}
              on.change={set_rest(weekday, checked)}
            />
            {weekday.label}
          </label>
        }
      </div>
    </fieldset>
  </section>
}

fn set_meal(meal: Hours?) { form.change(sheet => sheet.roster.week.meal = copy meal) }

fn set_rest(weekday: Weekday, is_rest: Bool) {
  form.change(sheet => {
    sheet.roster.week.rest_days.retain(other => other != weekday)
    if is_rest { sheet.roster.week.rest_days.push(weekday) }
  })
}
