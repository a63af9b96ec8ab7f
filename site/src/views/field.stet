import widgets/toasts
import ../rules/clock { Hours }
import ../rules/typed
import ../rules/words
import ./unsaved { Unsaved }

// A field that saves itself when it's left. Text that can't be read stays in it, with a reason, and
// the sheet keeps the value that it had.
pub view Field<T: Owned + Copy>(
  shown: Str,
  read: fn(Str) -> T?,
  advice: Str,
  prefix: Str = "",
  suffix: Str = "",
  can_be_blank: Bool = false,
  on.set: T,
  on.blank,
  ...input,
) {
  var refused: Text? = none
  var typing: Text? = none

  task follow_sheet {
    restart on shown

    @refused = none
  }

  // Choosing another tab removes the field, and its reason with it, before she can read that.
  task report_refusal {
    on_exit(() => if @refused is some(text) {
      toasts.show("“{text}” wasn't saved. {advice}", kind: :warning, duration: 0s)
    })

    await sleep(forever)
  }

  fn commit(text: Str) {
    @typing = none
    @refused = none
    if can_be_blank and text.is_blank() {
      on.blank()
    } else if read(text) is some(parsed) {
      on.set(parsed)
    } else {
      @refused = text
    }
  }

  <span class="field">
    <span class="input">
      if not prefix.is_empty() { <span aria-hidden="true">{prefix}</span> }
      <input
        autocomplete="off"
        aria-invalid={@refused is not none}
        value={@typing else @refused else shown}
        on.input={@typing = copy value}
        on.blur={@typing = none}
        on.change={commit(value)}
        ...
      />
      if not suffix.is_empty() { <span aria-hidden="true">{suffix}</span> }
    </span>
    if @typing is not none or @refused is not none { <Unsaved/> }
    if @refused is not none {
      <small class="danger" role="alert">"Not saved. {advice}"</small>
    }
  </span>
}

// The two ends of some hours, each of which saves itself.
pub view HoursField(what: Str, hours: Hours, on.set: Hours) {
  advice = "Write a time such as 22:00, other than the one beside it."

  <div class="pair">
    <label>
      "{what} from"
      <Field
        shown={words.clock_time(hours.start)}
        read={typed.with_start(_, hours)}
        advice={advice}
        on.set={on.set(value)}
      />
    </label>
    <label>
      "{what} until"
      <Field
        shown={words.clock_time(hours.end)}
        read={typed.with_end(_, hours)}
        advice={advice}
        on.set={on.set(value)}
      />
    </label>
  </div>
}
