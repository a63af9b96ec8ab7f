// A form that checks a night worker's payslip, and writes her claim for what it missed.
import icons { Icon }
import widgets/dialog
import widgets/tabs
import widgets/toasts
import widgets/tooltips
import ./form
import ./views/claim { Claim }
import ./views/claim_dialog { ClaimDialog }
import ./views/holiday_list { Holidays }
import ./views/ledger_table { Ledger }
import ./views/payslip_form { PayslipForm }
import ./views/rules_form { RulesForm }
import ./views/shifts { Shifts }
import ./views/swaps { Swaps }
import ./views/toolbar { Toolbar }
import ./views/usual_week { UsualWeek }
import ./views/verdict { Verdict }

table Part     | label: Str {
  shifts       | "Shifts"
  roster       | "Roster"
  rules        | "Pay rules"
  payslip      | "Payslip"
  stretches    | "Stretches"
  claim_letter | "Claim"
}

type Question = new_claim | details

var part = Part.shifts
var asking: Question? = none

fn finish(question: Question) {
  @asking = none
  if question == :new_claim { @part = :shifts }
}

fn go_on(next: Part) {
  @part = next
  Window.focus("form")
  Window.scroll_to("form")
}

view Page() {
  // The look would make the whole page dark if the header were the outermost element.
  <div>
    <header class="sky dark">
      <div class="page">
        <div class="top">
          <h1><Icon name={icons.moon_star}/>"Night Shift Pay Claim"</h1>
          <Toolbar on.new_claim={@asking = :new_claim}/>
        </div>
        <Verdict on.details={@asking = :details}/>
      </div>
    </header>
    <main id="form" class="page" tabindex="-1">
      if form.is_unreadable {
        <p class="alert danger" role="alert">
          "The claim that this browser had saved couldn't be read."
        </p>
      }
      if form.sheet.is_example { <Welcome/> }
      <tabs.Tabs
        id="parts"
        aria-label="Parts of the form"
        items={Part.all}
        selected={@part}
        on.select={@part = value}
      >
        view label(item) { {item.label} }
      </tabs.Tabs>
      <tabs.Panel id="parts">
        match @part {
          :shifts => <Shifts/>
          :roster => <div class="sheets three"><UsualWeek/><Swaps/><Holidays/></div>
          :rules => <RulesForm/>
          :payslip => <PayslipForm/>
          :stretches => <Ledger/>
          :claim_letter => <Claim/>
        }
      </tabs.Panel>
      if Part.all.get(Int(@part) + 1) is some(next) {
        <button class="next screen-only" on.click={go_on(next)}>
          "Next: {next.label}"<Icon name={icons.arrow_right}/>
        </button>
      }
    </main>
    if @asking is some(question) {
      <ClaimDialog
        is_new={question == :new_claim}
        on.done={finish(question)}
        on.close={@asking = none}
      />
    }
    <dialog.ConfirmDialog/>
    <toasts.ToastList/>
    <tooltips.Tooltips/>
  </div>
}

view Welcome() {
  <div class="welcome screen-only">
    <p>
      <b>"This is an example. "</b>
      "Enter your shifts and payslip, and this page finds the hours that were missed and writes your claim. Nothing leaves your browser."
    </p>
    <button class="primary" on.click={@asking = :new_claim}>"Start my own claim"</button>
  </div>
}
