// The holidays that the period's shifts could reach.
import icons { Icon }
import time
import ../form
import ../rules/holidays { Holiday, HolidayKind }
import ../rules/sheet { HolidayRefusal }
import ../rules/typed { Problem }
import ../rules/words
import ./form_dialog { FormDialog }

pub view Holidays() {
  var is_adding = false
  live listed = form.sheet.holidays()

  <section class="sheet" tabindex="-1">
    <hgroup>
      <h2>"Holidays"</h2>
      <p>
        "The fixed national ones are filled in. Add your city's, the Eids and any others that were proclaimed."
      </p>
    </hgroup>
    if @listed.is_empty() { <p class="muted">"There are none in this period."</p> }
    <ul class="list holidays">
      // Keyed by position, the next row would take over a button in the middle of a double click.
      for holiday in @listed key holiday {
        is_double = holidays.day_type(@listed, holiday.day) == :double
        <li>
          <div>
            {holiday.name}
            <small>
              "{words.day(holiday.day)} · {holiday.kind.label}"
              if is_double { " · Paid as a double holiday" }
            </small>
          </div>
          <button class="ghost icon" aria-label="Remove {holiday.name}" on.click={remove(holiday)}>
            <Icon name={icons.trash_2}/>
          </button>
        </li>
      }
    </ul>
    <div>
      <button on.click={@is_adding = true}><Icon name={icons.plus}/>"Add a holiday"</button>
    </div>
  </section>
  if @is_adding { <HolidayDialog on.close={@is_adding = false}/> }
}

fn remove(holiday: Holiday) { form.change(sheet => sheet.remove_holiday(holiday)) }

fn add(name: Str, date: time.Date?, kind: HolidayKind) {
  if name.is_blank() { fail Problem { message: "Give the holiday a name." } }
  holiday = Holiday { day: typed.day(date, "the holiday's date"), name: name.trim(), kind }
  form.change(sheet => sheet.add_holiday(holiday)) catch refusal {
    fail Problem { message: explain(refusal) }
  }
}

table explain(refusal: HolidayRefusal) -> Str {
  :out_of_reach   => "No shift in this pay period can reach that date."
  :already_listed => "That holiday is already listed."
}

view HolidayDialog(on.close) {
  var name = ""
  var date: time.Date? = none
  var kind = HolidayKind.special
  var problem: Text? = none

  fn save() {
    add(@name, @date, @kind) catch refusal {
      @problem = refusal.message
      return
    }

    on.close()
  }

  <FormDialog
    title="Holiday"
    accept="Save holiday"
    is_changed={not @name.is_empty() or @date is not none}
    problem={@problem}
    on.save={save()}
    on.close={on.close()}
  >
    <label>"Name" <input placeholder="Araw ng Maynila" value={edit @name}/></label>
    <div class="pair">
      <label>"Date" <input type="date" value={edit @date}/></label>
      <label>
        "Kind"
        <select value={edit @kind}>
          for choice in HolidayKind.all { <option value={choice.name}>{choice.label}</option> }
        </select>
      </label>
    </div>
  </FormDialog>
}
