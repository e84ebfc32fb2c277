// Which quote the order form shows as it's typed in, or why it has none.
import calls
import time { Date }
import ../../share/words
import ../../src/models { ListedModel }
import ../../src/order_form { Quote }

// `latest` is the server's answer, which is none while it's on its way, and `failure` is why the
// call failed. A model may have been chosen though the form isn't filled in enough for a quote.
pub helper live_quote(
  latest: Quote??,
  failure: Text?,
  model_id: Text?,
  retired: List<ListedModel>,
) {
  live kept = calls.keep_previous(latest)

  // While the latest is on its way this is the one before it, which `is_stale`.
  pub live shown: Quote? = if failure is none { @kept.value else none } else { none }
  pub live is_stale = @kept.is_stale

  // These go only by a quote for what the form holds now.
  live outcome = if @is_stale { none } else { @shown?.outcome }
  pub live is_missed = @outcome is some(:missed(_))
  pub live promised: Date? = if @outcome is some(:promised(promise)) { promise.date } else { none }

  // Why there's no quote. The server can't say that the model is retired while the units or the
  // date are missing, so that's looked up here.
  pub live problem: Text? = match retired.first_where(model => model.id == model_id) {
    some(model) => words.retired(model.details.code)
    none => failure
  }
}
