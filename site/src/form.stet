// The sheet that's being filled in, which is saved in the browser.
import storage
import ./rules/example
import ./rules/report { Report }

live store = storage.slot("night-shift-pay-claim", example.sheet())

pub live sheet = @store.value
pub live report = Report(@sheet)
