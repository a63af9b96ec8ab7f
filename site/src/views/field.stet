import widgets/toasts
import ../rules/clock { Hours }
import ../rules/typed
import ../rules/words
import ./unsaved { Unsaved }

// A field that saves itself when it's left. Text that can't be read stays in it, with a reason, and
// the sheet keeps the value that it had.
pub view Field<T: Owned + Copy>(
  shown: Str,
  read: fn(Str) -> T?,
  advice: Str,
  prefix: Str = "",
  suffix: Str = "",
  can_be_blank: Bool = false,
  on.set: T,
  on.blank,
  ...input,
) {
  var unsaved: Text? = none

  fn commit(text: Str) {
    @unsaved = none
    if can_be_blank and text.is_blank() {
      on.blank()
    } else if read(text) is some(parsed) {
      on.set(parsed)
    } else {
      @unsaved = text
    }
  }

  <Input
    shown={shown}
    unsaved={edit @unsaved}
    advice={advice}
    prefix={prefix}
    suffix={suffix}
    on.commit={commit(value)}
    ...
  />
}

// The two ends of some hours, which save themselves as a Field does. They're read together, since a
// time that's refused beside one end may be right beside the next.
pub view HoursField(what: Str, hours: Hours, is_shift: Bool = false, on.set: Hours) {
  var unsaved_start: Text? = none
  var unsaved_end: Text? = none
  live start_problem = if is_shift {
    typed.why_not_a_start(@unsaved_start else "", "a shift")
  } else {
    none
  }

  fn save() {
    start = if @start_problem is none { typed.read_time(@unsaved_start else "") } else { none }
    end = typed.read_time(@unsaved_end else "")
    kept = hours.with_ends(start, end)
    if start == kept.start { @unsaved_start = none }
    if end == kept.end { @unsaved_end = none }
    if kept != hours { on.set(kept) }
  }

  advice = "Write a time such as 22:00, other than the one beside it."

  // It saves on a commit, since Enter doesn't leave the field. But only new text is committed, so
  // it saves on focusout too: text that was refused may fit now, if another tab has moved the other
  // end.
  <div class="pair" on.focusout={save()}>
    <label>
      "{what} from"
      <Input
        shown={words.clock_time(hours.start)}
        unsaved={edit @unsaved_start}
        advice={@start_problem else advice}
        on.commit={
          @unsaved_start = copy value
          save()
        }
      />
    </label>
    <label>
      "{what} until"
      <Input
        shown={words.clock_time(hours.end)}
        unsaved={edit @unsaved_end}
        advice={advice}
        on.commit={
          @unsaved_end = copy value
          save()
        }
      />
    </label>
  </div>
}

// Shows what's saved, or else the text that she committed and that's still `unsaved`, with advice.
// New text is committed when she presses Enter or leaves the field.
view Input(
  shown: Str,
  edit unsaved: Text?,
  advice: Str,
  prefix: Str = "",
  suffix: Str = "",
  on.commit: Text,
  ...input,
) {
  var typing: Text? = none

  task follow_sheet {
    restart on shown

    @unsaved = none
  }

  // Choosing another tab removes the field, and its reason with it, before she can read that.
  task report_unsaved {
    on_exit(() => if @unsaved is some(text) {
      toasts.show("“{text}” wasn't saved. {advice}", kind: :warning, duration: 0s)
    })

    await sleep(forever)
  }

  <span class="field">
    <span class="input">
      if not prefix.is_empty() { <span aria-hidden="true">{prefix}</span> }
      <input
        autocomplete="off"
        aria-invalid={@unsaved is not none}
        value={@typing else @unsaved else shown}
        on.input={@typing = copy value}
        on.blur={@typing = none}
        on.change={
          @typing = none
          on.commit(value)
        }
        ...
      />
      if not suffix.is_empty() { <span aria-hidden="true">{suffix}</span> }
    </span>
    if @typing is not none or @unsaved is not none { <Unsaved/> }
    if @unsaved is not none {
      <small class="danger" role="alert">"Not saved. {advice}"</small>
    }
  </span>
}
