// The answer so far, which stays at the top of the page.
import ../form
import ../rules/stretches { minutes_in }
import ../rules/words
import ./left_out { LeftOut }

pub view Verdict(on.details) {
  live balance = form.report.balance()
  live underpaid = form.report.underpaid().minutes()
  live is_blank = form.report.work.is_empty() and form.report.workdays.all(it => it.mark is none)

  <div class="verdict">
    <div>
      <p class="whose">
        {
          [form.sheet.employee, words.period(form.sheet.period)]
            .filter(it => not it.is_empty())
            .join(" · ")
        }
        <button class="link" on.click={on.details()}>"Change details"</button>
      </p>
      <p class="headline" role="status">
        if @is_blank and @balance <= 0 {
          "Enter your shifts to see what they should pay."
        } else if not form.report.has_amounts() {
          "These shifts should pay "
          <em>{words.pesos(form.report.total_due())}</em> "."
        } else if @balance > 0 {
          "The payslip appears to be " <em class="short">{words.pesos(@balance)}</em> " short."
        } else if @balance < 0 {
          "The payslip has " <em>{words.pesos(-@balance)}</em> " more than expected."
        } else if form.report.findings.is_empty() {
          "The lines that you entered are right."
        } else if form.report.left_out().is_empty() {
          "The total is right, but some lines differ."
        } else {
          "What you entered balances, but some lines differ."
        }
      </p>
    </div>
    <dl>
      <div>
        <dt>"Worked"</dt>
        <dd>{words.duration(minutes_in(form.report.work))}</dd>
      </div>
      <div><dt>"Traced as underpaid"</dt><dd>{words.duration(@underpaid)}</dd></div>
      <div><dt>"Approvals missing"</dt><dd>{form.report.missing_approvals()}</dd></div>
    </dl>
    <LeftOut/>
  </div>
}
