import ../form
import ../rules/letter

// Goes beside the balance, and warns of any line that it leaves out. It keeps its room when it has
// nothing to say. An amount is saved as she presses the next button, which mustn't move from under
// her finger.
pub view LeftOut() {
  <div class="left-out" aria-live="polite">
    if letter.left_out_warning(form.report) is some(warning) { <p class="warning">{warning}</p> }
  </div>
}
