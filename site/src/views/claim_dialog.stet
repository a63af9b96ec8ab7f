// Starts a new claim, or changes the details of this one.
import locale
import time
import widgets/toasts
import ../form
import ../rules/claim_draft { ClaimDraft }
import ../rules/money { Basis }
import ../rules/sheet { Sheet }
import ./form_dialog { FormDialog }

pub view ClaimDialog(is_new: Bool, on.done, on.close) {
  var start = if is_new {
    ClaimDraft.following(form.sheet, today())
  } else {
    ClaimDraft.of(form.sheet)
  }

  var draft = copy @start
  var opened_on = copy form.sheet
  var problem: Text? = none

  fn save() {
    (entered, starts_over, before) = (copy @draft, is_new, copy form.sheet)
    form.change(
      sheet => sheet = if starts_over {
        entered.start_after(sheet)
      } else {
        entered.applied_to(sheet)
      }
    ) catch refusal {
      @problem = refusal.message
      return
    }

    if not starts_over { report_removed(before, form.sheet, entered.employer) }
    on.done()
  }

  <FormDialog
    title={if is_new { "New claim" } else { "This claim" }}
    accept={if is_new { "Start" } else { "Save details" }}
    is_changed={@draft != @start}
    is_outdated={
      if is_new { form.sheet != @opened_on } else { ClaimDraft.of(form.sheet) != @start }
    }
    problem={@problem}
    on.save={save()}
    on.close={on.close()}
  >
    <div class="pair">
      <label>"Your name" <input autocomplete="name" value={edit @draft.employee}/></label>
      <label>"Employer" <input value={edit @draft.employer}/></label>
      <label>"First day" <input type="date" value={edit @draft.first}/></label>
      <label>"Last day" <input type="date" value={edit @draft.last}/></label>
      <label>"Basic pay in pesos" <input inputmode="decimal" value={edit @draft.pay}/></label>
      <label>
        "That's for"
        <select value={edit @draft.basis}>
          for basis in Basis.all { <option value={basis.name}>{basis.label}</option> }
        </select>
      </label>
    </div>
    if @draft.basis == :monthly {
      <label><input type="checkbox" checked={edit @draft.is_fixed}/>"It's a fixed salary"</label>
    }
    if is_new and form.sheet.is_example {
      <p class="muted">"This replaces the example, and any changes that you made to it."</p>
    } else if is_new {
      <p class="alert warning">
        "This clears your times, time off and payslip, and keeps your roster and pay rules. Save a copy first if you still need them."
      </p>
    }
  </FormDialog>
}

fn report_removed(before: Sheet, after: Sheet, typed_employer: Str) {
  var removed = [
    (before.timesheet.shifts.size - after.timesheet.shifts.size, "shift"),
    (before.roster.swaps.size - after.roster.swaps.size, "swap"),
    (before.payslip.size - after.payslip.size, "payslip line"),
  ]
    .filter(it => it.0 > 0)
    .map(((count, noun)) => count.with_noun(noun, "{noun}s"))
  if after.employer != typed_employer.trim() { removed.push("the employer") }
  if removed.is_empty() { return }
  toasts.show(
    "This claim is now yours, so what you hadn't changed in the example was removed: {removed.join(", ")}. Undo brings it back.",
    duration: 20s,
  )
}

fn today() -> time.Date { locale.local_date(Clock.now()) else time.date(Clock.now()) }
