// The quote for what the order form holds, which follows the typing, the plan and the date.
import calls
import time { Date }
import ../../share/words
import ../../src/models { ListedModel }
import ../../src/order_form { Quote }
import ../../src/quotes { Request }

// `request` is none until the form has been filled in, though its model may have been chosen.
pub helper live_quote(request: Request?, model_id: Text?, retired: List<ListedModel>) {
  live latest = Server.order_form.quote(request)
  live kept = calls.keep_previous(@latest)

  // While the latest is on its way this is the one before it, which `is_stale`.
  pub live shown: Quote? = if @latest.failure is none { @kept.value else none } else { none }
  pub live is_stale = @kept.is_stale

  // These go only by a quote for what the form holds now.
  live outcome = if @is_stale { none } else { @shown?.outcome }
  pub live is_missed = @outcome is some(:missed(_))
  pub live promised: Date? = if @outcome is some(:promised(promise)) { promise.date } else { none }

  // Why there's no quote. None can say that the model is retired while the units or the date are
  // missing, so that's looked up here.
  pub live problem: Text? = match retired.first_where(model => model.id == model_id) {
    some(model) => words.retired(model.details.code)
    none => @latest.failure?.message
  }
}
