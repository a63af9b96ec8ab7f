// The claim as payroll will read it, with the ways to send it.
import browser
import icons { Icon }
import widgets/toasts
import ../form
import ../rules/close_shifts
import ../rules/difference { Difference }
import ../rules/letter { Letter }
import ../rules/words
import ./unbroken { Unbroken }

pub view Claim() {
  live written = Letter.of(form.sheet, form.report)

  action copy_text() {
    skip if running

    if await Clipboard.write(@written.text()) {
      toasts.show("The claim is copied, ready to paste in an email.", kind: :success)
    } else {
      toasts.show("This browser wouldn't copy it. Try printing it instead.", kind: :error)
    }
  }

  <div class="claim">
    <aside class="sheet screen-only">
      <h2>"Send it"</h2>
      <button class="primary" on.click={copy_text()}>
        <Icon name={icons.copy_icon}/>"Copy as text"
      </button>
      <button on.click={Window.print()}><Icon name={icons.printer}/>"Print or save as PDF"</button>
      <Checklist/>
    </aside>
    <Paper written={@written}/>
  </div>
}

view Checklist() {
  live left_out = form.report.left_out().map(row => row.line.label.lower_ascii())
  live empty_days = form.sheet.unfilled_days().map(day => words.day(day))

  <h3>"Before you do"</h3>
  <ul class="checklist">
    if form.sheet.employee.is_empty() { <li>"The claim doesn't have your name."</li> }
    if not @left_out.is_empty() {
      <li>"No payslip amount is entered for {@left_out.join(", ")}."</li>
    }
    if not @empty_days.is_empty() {
      <li>"You were rostered but have no times for {@empty_days.join(", ")}."</li>
    }
    for i, pair in close_shifts.find(form.sheet) key i { <li>{pair.warning()}</li> }
    if form.report.missing_approvals() > 0 {
      <li>
        "Ask for the {form.report.missing_approvals().with_noun("missing approval", "missing approvals")}."
      </li>
    }
    <li>
      "Check the pay rules against your contract, and the holidays against this year's proclamations."
    </li>
  </ul>
}

view Paper(written: Letter) {
  <article class="paper light">
    <h2>{letter.title}</h2>
    <dl>
      for (label, fact) in written.facts key label { <dt>{label}</dt><dd>{fact}</dd> }
    </dl>
    <p class="request">{written.request}</p>
    for i, item in written.differences { <Item number={i + 1} item={item}/> }
    if written.caveat is some(caveat) { <p class="caveat">{caveat}</p> }
    for section in written.sections {
      <section>
        <h3>{section.title}</h3>
        <ul>
          for i, item in section.items key i { <li><Unbroken text={item}/></li> }
        </ul>
      </section>
    }
  </article>
}

view Item(number: Int, item: Difference) {
  <section class="difference">
    <h3>
      <span>"{number}. {item.line} "</span><span class.short={item.is_short}>{item.verdict}</span>
    </h3>
    <p class="muted">{item.figures}</p>
    for i, detail in item.details key i {
      <p class="hours">
        <b><Unbroken text={detail.when}/></b>
        <span>{detail.what}</span>
        <span class="amount">{detail.amount}</span>
      </p>
    }
    if item.caveat is some(caveat) { <p><Unbroken text={caveat}/></p> }
  </section>
}
