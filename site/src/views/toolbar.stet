// The buttons that act on the whole sheet.
import icons { Icon }
import ../form

pub view Toolbar(on.new_claim) {
  <div class="row toolbar">
    <button
      class="ghost icon"
      aria-label="Undo"
      data-tip="Undo"
      disabled={not form.can_undo}
      on.click={form.undo_change()}
    >
      <Icon name={icons.undo_2}/>
    </button>
    <button
      class="ghost icon"
      aria-label="Redo"
      data-tip="Redo"
      disabled={not form.can_redo}
      on.click={form.redo_change()}
    >
      <Icon name={icons.redo_2}/>
    </button>
    <button on.click={on.new_claim()}>"New claim"</button>
  </div>
}
