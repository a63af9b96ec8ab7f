import ../rules/typed { TypedHours }

// A start and an end in a dialog's draft. They're only text until the dialog reads and saves them.
// `what` tells a screen reader whose they are. `on.start` hears each change to the start, once
// `hours` has it.
pub view DraftHours(what: Str, edit hours: TypedHours, autofocus: Bool = false, on.start) {
  <span class="draft-hours">
    <input
      aria-label="{what} from"
      placeholder="hh:mm"
      autocomplete="off"
      autofocus={autofocus}
      value={edit @hours.start}
      on.input={on.start()}
    />
    "to"
    <input aria-label="{what} to" placeholder="hh:mm" autocomplete="off" value={edit @hours.end}/>
  </span>
}
