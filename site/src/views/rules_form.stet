// The employer's pay rules, and her own rate.
import ../form
import ../rules/holidays { DayType }
import ../rules/money { Basis }
import ../rules/pay_rules { DayPercent, DayRate, ExtraPercent, PayRules, RestDayRule }
import ../rules/salary
import ../rules/typed
import ../rules/words
import ./field { Field, HoursField }

live rules = form.sheet.rules

pub view RulesForm() {
  <div class="row">
    <p class="muted">
      "These start at the Labor Code's minimums. Change them to match your contract."
    </p>
    <button
      class="end"
      disabled={@rules == PayRules {}}
      on.click={form.change(it => it.rules = PayRules {})}
    >
      "Reset the rules"
    </button>
  </div>
  <div class="sheets"><BasicPay/><Overtime/><DayRates/><NightAndBreaks/></div>
}

view BasicPay() {
  var problem: Text? = none
  live pay = form.sheet.basic_pay

  task forget_problem {
    restart on form.sheet.period

    @problem = none
  }

  fn set_basis(basis: Basis, is_fixed: Bool) {
    @problem = none
    form.change(it => salary.set_basis(edit it, basis, is_fixed)) catch refusal {
      @problem = refusal.message
    }
  }

  <section class="sheet">
    <h2>"Basic pay"</h2>
    <div class="pair">
      <label>
        "Amount"
        <Field
          aria-label="Amount"
          prefix="₱"
          shown={words.typed_amount(@pay.amount)}
          read={typed.read_pay}
          advice="Write an amount such as 28,000."
          on.set={form.change(it => it.basic_pay.amount = value)}
        />
      </label>
      <label>
        "Paid for"
        <select value={@pay.basis} on.change={set_basis(value, @pay.is_fixed)}>
          for basis in Basis.all { <option value={basis.name}>{basis.label}</option> }
        </select>
      </label>
      if @pay.basis == :monthly {
        <label>
          "Paid days in a year"
          <Field
            shown="{@pay.days_per_year}"
            read={typed.read_days_per_year}
            advice="Enter from 1 to 400 days."
            on.set={form.change(it => it.basic_pay.days_per_year = value)}
          />
        </label>
      }
      if @pay.basis != :hourly {
        <label>
          "Paid hours in a day"
          <Field
            shown="{@pay.hours_per_day}"
            read={typed.read_hours_per_day}
            advice="Enter from 1 to 24 hours."
            on.set={form.change(it => it.basic_pay.hours_per_day = value)}
          />
        </label>
      }
    </div>
    if @pay.basis == :monthly {
      <label>
        <input type="checkbox" checked={@pay.is_fixed} on.change={set_basis(:monthly, checked)}/>
        "It's a fixed salary"
      </label>
    }
    if @problem is some(message) { <p class="alert danger" role="alert">{message}</p> }
    <p class="muted hourly">{words.basic_pay(@pay)}</p>
  </section>
}

view Overtime() {
  <section class="sheet">
    <h2>"Overtime"</h2>
    <label>
      "Hours of work before overtime"
      <Field
        shown={words.typed_duration(@rules.overtime_after)}
        read={typed.read_shift_length}
        advice="Enter up to 24 hours, as 8 or 7:30."
        on.set={form.change(it => it.rules.overtime_after = value)}
      />
    </label>
    <div class="pair">
      <Extra
        label="Extra on an ordinary day"
        percent={@rules.ordinary_overtime}
        on.set={form.change(it => it.rules.ordinary_overtime = value)}
      />
      <Extra
        label="Extra on a rest day or holiday"
        percent={@rules.premium_overtime}
        on.set={form.change(it => it.rules.premium_overtime = value)}
      />
    </div>
    <p class="muted">"It's counted from clock-in, and midnight never restarts it."</p>
  </section>
}

view DayRates() {
  <section class="sheet">
    <h2>"Rest days and holidays"</h2>
    for day_type in DayType.all {
      rate = @rules.day_rate(day_type)
      <div class="pair">
        <Percent
          label={day_type.label}
          percent={rate.workday}
          is_fixed={day_type == :ordinary}
          on.set={set_rate(day_type, DayRate { ..rate, workday: value })}
        />
        <Percent
          label={words.day_name(day_type, true)}
          percent={rate.rest_day}
          on.set={set_rate(day_type, DayRate { ..rate, rest_day: value })}
        />
      </div>
    }
    <label>
      "Rest day pay covers"
      <select
        value={@rules.rest_day_rule}
        on.change={form.change(it => it.rules.rest_day_rule = value)}
      >
        for rule in RestDayRule.all { <option value={rule.name}>{rule.label}</option> }
      </select>
    </label>
  </section>
}

fn set_rate(day_type: DayType, rate: DayRate) {
  form.change(it => it.rules.set_day_rate(day_type, rate))
}

view NightAndBreaks() {
  <section class="sheet">
    <h2>"Nights and breaks"</h2>
    <HoursField
      what="Night"
      hours={@rules.night}
      on.set={form.change(it => it.rules.night = value)}
    />
    <div class="pair">
      <Extra
        label="Night differential"
        percent={@rules.night_extra}
        on.set={form.change(it => it.rules.night_extra = value)}
      />
      <label>
        "Longest paid break"
        <Field
          aria-label="Longest paid break"
          suffix="min"
          shown="{@rules.longest_paid_break}"
          read={typed.read_break_minutes}
          advice="Enter from 0 to 120 minutes."
          on.set={form.change(it => it.rules.longest_paid_break = value)}
        />
      </label>
    </div>
    <h2>"How the payslip is laid out"</h2>
    <label>
      <input
        type="checkbox"
        checked={@rules.lists_rest_days_in_full}
        on.change={form.change(it => it.rules.lists_rest_days_in_full = checked)}
      />
      "The rest day line includes basic pay"
    </label>
    <label>
      <input
        type="checkbox"
        checked={@rules.lists_holidays_in_full}
        on.change={form.change(it => it.rules.lists_holidays_in_full = checked)}
      />
      "The holiday lines include basic pay"
    </label>
    <p class="muted">"If not, the first 100% of those hours is on the basic pay line."</p>
  </section>
}

view Extra(label: Str, percent: ExtraPercent, on.set: ExtraPercent) {
  <label>
    {label}
    <Field
      aria-label={label}
      inputmode="numeric"
      suffix="%"
      shown="{percent}"
      read={typed.read_extra_percent}
      advice="Enter a whole percent from 0 to 300."
      on.set={on.set(value)}
    />
  </label>
}

view Percent(label: Str, percent: DayPercent, is_fixed: Bool = false, on.set: DayPercent) {
  <label>
    {label}
    <Field
      aria-label={label}
      inputmode="numeric"
      suffix="%"
      disabled={is_fixed}
      shown="{percent}"
      read={typed.read_day_percent}
      advice="Enter a whole percent from 100 to 1000."
      on.set={on.set(value)}
    />
  </label>
}
