import browser

// While this is drawn, the browser asks before the page is reloaded or left. Importing the router
// for its `ask_before_leaving` would decline a question that comes before the page's first press.
pub view Unsaved() {
  task ask_before_leaving {
    window.on_beforeunload(leaving => leaving.prevent_default())
    await sleep(forever)
  }
}
