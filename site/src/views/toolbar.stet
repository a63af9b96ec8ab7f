// The buttons that act on the whole sheet.
import browser
import icons { Icon }
import json
import uploads
import widgets/dialog
import widgets/toasts
import ../form
import ../rules/clock
import ../rules/saved_copy
import ../rules/words

pub view Toolbar(on.new_claim) {
  <div class="row toolbar">
    <button
      class="ghost icon"
      aria-label="Undo"
      data-tip="Undo"
      disabled={not form.can_undo}
      on.click={form.undo_change()}
    >
      <Icon name={icons.undo_2}/>
    </button>
    <button
      class="ghost icon"
      aria-label="Redo"
      data-tip="Redo"
      disabled={not form.can_redo}
      on.click={form.redo_change()}
    >
      <Icon name={icons.redo_2}/>
    </button>
    <button
      class="ghost icon"
      aria-label="Save a copy"
      data-tip="Save a copy"
      on.click={save_copy()}
    >
      <Icon name={icons.save}/>
    </button>
    <uploads.FileButton
      class="ghost icon"
      aria-label="Open a copy"
      data-tip="Open a copy"
      accept=".json"
      multiple={false}
      on.files={for file in value { open_copy(file) }}
    >
      <Icon name={icons.folder_open}/>
    </uploads.FileButton>
    <button on.click={on.new_claim()}>"New claim"</button>
  </div>
}

fn save_copy() {
  name = "pay-claim-{clock.date_of(form.sheet.period.first)}.json"
  Files.download(File([json.encode(form.sheet)], name))
}

action open_copy(file: File) {
  queue if running

  text = await Files.read_text(file) else ""
  opened = saved_copy.read(text) catch problem {
    toasts.show(problem.message, kind: :error)
    return
  }

  question = "Open the claim for {words.period(opened.period)}?"
  if await dialog.confirm(question, detail: "It replaces the one that's here.", accept: "Open") {
    form.change(sheet => sheet = copy opened)
  }
}
