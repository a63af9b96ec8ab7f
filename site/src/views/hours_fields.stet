import ../rules/typed { TypedHours }

// A start and an end, side by side. `what` tells a screen reader whose they are.
pub view HoursFields(what: Str, edit hours: TypedHours, autofocus: Bool = false) {
  <span class="hours-fields">
    <input
      aria-label="{what} from"
      placeholder="hh:mm"
      autocomplete="off"
      autofocus={autofocus}
      value={edit @hours.start}
    />
    "to"
    <input aria-label="{what} to" placeholder="hh:mm" autocomplete="off" value={edit @hours.end}/>
  </span>
}
