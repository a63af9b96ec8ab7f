// A form that checks a night worker's payslip, and writes her claim for what it missed.
import icons { Icon }
import widgets/dialog
import widgets/tabs
import widgets/tooltips
import ./views/payslip_form { PayslipForm }
import ./views/shifts { Shifts }
import ./views/toolbar { Toolbar }
import ./views/verdict { Verdict }

table Part | label: Str {
  shifts   | "Shifts"
  payslip  | "Payslip"
}

var part = Part.shifts

view Page() {
  // The look would make the whole page dark if the header were the outermost element.
  <div>
    <header class="sky dark">
      <div class="page">
        <div class="top">
          <h1><Icon name={icons.moon_star}/>"Night Shift Pay Claim"</h1>
          <Toolbar/>
        </div>
        <Verdict/>
      </div>
    </header>
    <main class="page">
      <tabs.Tabs
        id="parts"
        aria-label="Parts of the form"
        items={Part.all}
        selected={@part}
        on.select={@part = value}
      >
        view label(item) { {item.label} }
      </tabs.Tabs>
      <tabs.Panel id="parts">
        match @part {
          :shifts => <Shifts/>
          :payslip => <PayslipForm/>
        }
      </tabs.Panel>
    </main>
    <dialog.ConfirmDialog/>
    <tooltips.Tooltips/>
  </div>
}
