// A form that checks a night worker's payslip, and writes her claim for what it missed.
import icons { Icon }
import widgets/dialog
import widgets/tabs
import widgets/toasts
import widgets/tooltips
import ./views/claim { Claim }
import ./views/holiday_list { Holidays }
import ./views/payslip_form { PayslipForm }
import ./views/rules_form { RulesForm }
import ./views/shifts { Shifts }
import ./views/swaps { Swaps }
import ./views/toolbar { Toolbar }
import ./views/usual_week { UsualWeek }
import ./views/verdict { Verdict }

table Part     | label: Str {
  shifts       | "Shifts"
  roster       | "Roster"
  rules        | "Pay rules"
  payslip      | "Payslip"
  claim_letter | "Claim"
}

var part = Part.shifts

view Page() {
  // The look would make the whole page dark if the header were the outermost element.
  <div>
    <header class="sky dark">
      <div class="page">
        <div class="top">
          <h1><Icon name={icons.moon_star}/>"Night Shift Pay Claim"</h1>
          <Toolbar/>
        </div>
        <Verdict/>
      </div>
    </header>
    <main class="page">
      <tabs.Tabs
        id="parts"
        aria-label="Parts of the form"
        items={Part.all}
        selected={@part}
        on.select={@part = value}
      >
        view label(item) { {item.label} }
      </tabs.Tabs>
      <tabs.Panel id="parts">
        match @part {
          :shifts => <Shifts/>
          :roster => <div class="sheets"><UsualWeek/><Swaps/><Holidays/></div>
          :rules => <RulesForm/>
          :payslip => <PayslipForm/>
          :claim_letter => <Claim/>
        }
      </tabs.Panel>
    </main>
    <dialog.ConfirmDialog/>
    <toasts.ToastList/>
    <tooltips.Tooltips/>
  </div>
}
