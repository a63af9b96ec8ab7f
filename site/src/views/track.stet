// One day's row of the chart, and the scale and key that go with it.
import ../rules/chart { Axis, Place }
import ../rules/holidays
import ../rules/stretches { Setting, Stretch }
import ../rules/words

pub view Track(day: Int, axis: Axis, setting: Setting, work: [Stretch], underpaid: [Stretch] = []) {
  <div class="track" aria-hidden="true">
    for i, night in axis.nights(setting.rules) key i { <Mark class="night" place={night}/> }
    for offset in axis.days() {
      date = day + offset
      day_type = holidays.day_type(setting.holidays, date)
      if day_type != :ordinary {
        <Mark
          class="holiday"
          place={axis.place(day, chart.whole_day(date))}
          data-day={day_type}
          data-tip={holidays.names_on(setting.holidays, date).join(" and ")}
        />
      }
    }
    for offset in axis.midnights() {
      <i class="midnight" style.left="{axis.percent(offset)}%"></i>
    }
    if setting.roster.span(day) is some(span) {
      <Mark class="rostered" place={axis.place(day, span)}/>
    }
    for stretch in work key stretch.span.from {
      premiums = stretch.terms.premiums
      <Mark
        class="bar"
        place={axis.place(day, stretch.span)}
        data-day={premiums.day_type}
        data-rest={premiums.is_rest_day}
        data-overtime={premiums.is_overtime}
        data-tip="{words.span(stretch.span)} · {words.working(premiums, setting.rules)}"
      >
        <span>{words.factor(setting.rules.factor(premiums))}</span>
      </Mark>
    }
    for stretch in underpaid key stretch.span.from {
      <Mark class="underpaid" place={axis.place(day, stretch.span)}/>
    }
  </div>
}

view Mark(place: Place?, children: view(), ...div) {
  at = place else return
  <div style.left="{at.left.round_to(3)}%" style.width="{at.width.round_to(3)}%" ...>
    children()
  </div>
}

pub view Scale(axis: Axis) {
  <div class="scale" aria-hidden="true">
    for tick in axis.ticks() {
      shown = words.clock_time(tick)
      <span class.at-midnight={shown == "00:00"} style.left="{axis.percent(tick)}%">{shown}</span>
    }
  </div>
}

pub view Key() {
  <ul class="key" aria-label="Key to the chart">
    <li><i class="bar" data-day="ordinary"></i>"Ordinary"</li>
    <li><i class="bar" data-day="ordinary" data-rest="true"></i>"Rest day"</li>
    <li><i class="bar" data-day="special"></i>"Special day"</li>
    <li><i class="bar" data-day="regular"></i>"Regular holiday"</li>
    <li><i class="bar" data-day="ordinary" data-overtime="true"></i>"Overtime"</li>
    <li><i class="night"></i>"Night hours"</li>
    <li><i class="rostered"></i>"Rostered"</li>
    <li><i class="underpaid"></i>"Appears underpaid"</li>
  </ul>
}
