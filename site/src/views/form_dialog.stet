import widgets/dialog
import ./unsaved { Unsaved }

// A dialog with a form in it. Escape, a click outside or a reload asks first, if anything has been
// typed. `aside` draws any button that goes before Cancel.
pub view FormDialog(
  title: Str,
  accept: Str,
  is_changed: Bool,
  problem: Text?,
  on.save,
  on.close,
  children: view(),
  aside: view() = view() {},
  ...dialog,
) {
  action leave() {
    skip if running

    if not is_changed
        or await dialog.confirm(
          "Discard your changes?",
          accept: "Discard",
          decline: "Keep editing",
        ) {
      await on.close()
    }
  }

  if is_changed { <Unsaved/> }
  <dialog.Dialog aria-label={title} on.close={leave()} ...>
    <form on.submit={on.save()}>
      <h2>{title}</h2>
      children()
      if problem is some(message) { <p class="alert danger" role="alert">{message}</p> }
      <footer>
        aside()
        <button type="button" class="end" on.click={on.close()}>"Cancel"</button>
        <button class="primary">{accept}</button>
      </footer>
    </form>
  </dialog.Dialog>
}
