import widgets/dialog
import ./unbroken { Unbroken }
import ./unsaved { Unsaved }

// A dialog with a form in it. Escape, a click outside or a reload asks first, if anything has been
// typed. Saving asks first if it `is_outdated`, which means that what it saves over has changed
// since it opened. `aside` draws any button that goes before Cancel.
pub view FormDialog(
  title: Str,
  accept: Str,
  is_changed: Bool,
  is_outdated: Bool = false,
  problem: Text?,
  on.save,
  on.close,
  children: view(),
  aside: view() = view() {},
  ...dialog,
) {
  action save() {
    skip if running

    if not is_outdated
        or await dialog.confirm(
          "This was changed in another tab.",
          detail: "Saving here replaces that change.",
          accept: "Replace it",
          decline: "Keep editing",
        ) {
      await on.save()
    }
  }

  action leave() {
    skip if running

    if not is_changed
        or await dialog.confirm(
          "Discard your changes?",
          accept: "Discard",
          decline: "Keep editing",
        ) {
      await on.close()
    }
  }

  if is_changed { <Unsaved/> }
  <dialog.Dialog aria-label={title} on.close={leave()} ...>
    <form on.submit={save()}>
      <h2>{title}</h2>
      children()
      if problem is some(message) {
        <p class="alert danger" role="alert"><span><Unbroken text={message}/></span></p>
      }
      <footer>
        aside()
        <button type="button" class="end" on.click={on.close()}>"Cancel"</button>
        <button class="primary">{accept}</button>
      </footer>
    </form>
  </dialog.Dialog>
}
