import widgets/toasts
import ../rules/clock { Hours }
import ../rules/typed
import ../rules/words
import ./unsaved { Unsaved }

// A field that saves itself when it's left. Text that can't be read stays in it, with a reason, and
// the sheet keeps the value that it had.
pub view Field<T: Owned + Copy>(
  shown: Str,
  read: fn(Str) -> T?,
  advice: Str,
  prefix: Str = "",
  suffix: Str = "",
  can_be_blank: Bool = false,
  on.set: T,
  on.blank,
  ...input,
) {
  var refused: Text? = none

  fn commit(text: Str) {
    @refused = none
    if can_be_blank and text.is_blank() {
      on.blank()
    } else if read(text) is some(parsed) {
      on.set(parsed)
    } else {
      @refused = text
    }
  }

  <Input
    shown={shown}
    refused={edit @refused}
    advice={advice}
    prefix={prefix}
    suffix={suffix}
    on.commit={commit(value)}
    ...
  />
}

// The two ends of some hours. They're read together whenever either is left, since a time that's
// refused beside one end may be right beside the next.
pub view HoursField(what: Str, hours: Hours, is_shift: Bool = false, on.set: Hours) {
  // What each field has, for as long as it isn't saved.
  var from: Text? = none
  var until: Text? = none
  live starts_at_24 = is_shift and clock.is_end_of_day(@from else "")

  fn save() {
    start = if @starts_at_24 { none } else { clock.read_time(@from else "") }
    end = clock.read_time(@until else "")
    kept = hours.with_ends(start, end)
    if start == kept.start { @from = none }
    if end == kept.end { @until = none }
    if kept != hours { on.set(kept) }
  }

  advice = "Write a time such as 22:00, other than the one beside it."

  <div class="pair" on.focusout={save()}>
    <label>
      "{what} from"
      <Input
        shown={words.clock_time(hours.start)}
        refused={edit @from}
        advice={if @starts_at_24 { typed.start_at_24("a shift") } else { advice }}
        on.commit={
          @from = copy value
          save()
        }
      />
    </label>
    <label>
      "{what} until"
      <Input
        shown={words.clock_time(hours.end)}
        refused={edit @until}
        advice={advice}
        on.commit={
          @until = copy value
          save()
        }
      />
    </label>
  </div>
}

// Shows what's saved, or else the text that was `refused`, with the reason.
view Input(
  shown: Str,
  edit refused: Text?,
  advice: Str,
  prefix: Str = "",
  suffix: Str = "",
  on.commit: Text,
  ...input,
) {
  var typing: Text? = none

  task follow_sheet {
    restart on shown

    @refused = none
  }

  // Choosing another tab removes the field, and its reason with it, before she can read that.
  task report_refusal {
    on_exit(() => if @refused is some(text) {
      toasts.show("“{text}” wasn't saved. {advice}", kind: :warning, duration: 0s)
    })

    await sleep(forever)
  }

  <span class="field">
    <span class="input">
      if not prefix.is_empty() { <span aria-hidden="true">{prefix}</span> }
      <input
        autocomplete="off"
        aria-invalid={@refused is not none}
        value={@typing else @refused else shown}
        on.input={@typing = copy value}
        on.blur={@typing = none}
        on.change={
          @typing = none
          on.commit(value)
        }
        ...
      />
      if not suffix.is_empty() { <span aria-hidden="true">{suffix}</span> }
    </span>
    if @typing is not none or @refused is not none { <Unsaved/> }
    if @refused is not none {
      <small class="danger" role="alert">"Not saved. {advice}"</small>
    }
  </span>
}
