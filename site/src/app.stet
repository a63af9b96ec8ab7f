// A form that checks a night worker's payslip, and writes her claim for what it missed.
import icons { Icon }
import widgets/dialog
import widgets/tooltips
import ./views/shifts { Shifts }
import ./views/toolbar { Toolbar }
import ./views/verdict { Verdict }

view Page() {
  <div>
    <header class="sky dark">
      <div class="page">
        <div class="top">
          <h1><Icon name={icons.moon_star}/>"Night Shift Pay Claim"</h1>
          <Toolbar/>
        </div>
        <Verdict/>
      </div>
    </header>
    <main class="page"><Shifts/></main>
    <dialog.ConfirmDialog/>
    <tooltips.Tooltips/>
  </div>
}
