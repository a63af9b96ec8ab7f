// The swaps that she made with colleagues, and whether each was approved.
import icons { Icon }
import ../form
import ../rules/approvals
import ../rules/roster { Swap }
import ../rules/swap_draft { SwapDraft, SwapKind }
import ../rules/words
import ./draft_hours { DraftHours }
import ./form_dialog { FormDialog }
import ./unbroken { Unbroken }

pub view Swaps() {
  var editing: SwapDraft? = none

  <section class="sheet" tabindex="-1">
    <hgroup><h2>"Swaps"</h2><p>"A swap moves your roster only once it's approved."</p></hgroup>
    if form.sheet.roster.swaps.is_empty() { <p class="muted">"There are no swaps."</p> }
    <ul class="list swaps">
      // Keyed by position, the next row would take over a button in the middle of a double click.
      for swap in form.sheet.roster.swaps key swap.day {
        <li>
          <div>
            <Unbroken text={words.swap_with_years(swap)}/>
            if swap.approved_by is some(approver) {
              <small><span class="status success">"Approved by {approver}"</span></small>
            } else {
              <small><span class="status warning">"Waiting for approval"</span></small>
            }
            if not approvals.is_in_claim(swap, form.sheet, form.report.work) {
              <small><span class="status warning">"Not in this claim"</span></small>
            }
          </div>
          <button
            class="ghost icon"
            aria-label="Edit the swap of {words.day(swap.day)}"
            on.click={@editing = SwapDraft.of(swap)}
          >
            <Icon name={icons.pencil}/>
          </button>
          <button
            class="ghost icon"
            aria-label="Remove the swap of {words.day(swap.day)}"
            on.click={remove(swap)}
          >
            <Icon name={icons.trash_2}/>
          </button>
        </li>
      }
    </ul>
    <div>
      <button on.click={@editing = SwapDraft {}}><Icon name={icons.plus}/>"Add a swap"</button>
    </div>
  </section>
  if @editing is some(start) { <SwapDialog start={start} on.close={@editing = none}/> }
}

fn remove(swap: Swap) {
  form.change(sheet => sheet.roster.swaps.retain(other => other != swap))
}

view SwapDialog(start: SwapDraft, on.close) {
  var draft = copy start
  var problem: Text? = none

  fn save() {
    entered = copy @draft
    form.change(sheet => entered.apply(edit sheet.roster)) catch refusal {
      @problem = refusal.message
      return
    }

    on.close()
  }

  <FormDialog
    title="Swap"
    accept="Save swap"
    is_changed={@draft != start}
    problem={@problem}
    on.save={save()}
    on.close={on.close()}
  >
    <label>
      "What you swapped"
      <select value={edit @draft.kind}>
        for kind in SwapKind.all { <option value={kind.name}>{kind.label}</option> }
      </select>
    </label>
    <div class="pair">
      <label>"Day" <input type="date" value={edit @draft.date}/></label>
      match @draft.kind {
        :days => <label>"Swapped for" <input type="date" value={edit @draft.other_date}/></label>
        :hours => <fieldset>
          <legend>"New hours"</legend><DraftHours what="New hours" hours={edit @draft.hours}/>
        </fieldset>
      }
    </div>
    <label>"Colleague" <input value={edit @draft.colleague}/></label>
    <label>
      "Approved by"
      <input placeholder="Leave blank if it's still waiting" value={edit @draft.approved_by}/>
    </label>
  </FormDialog>
}
