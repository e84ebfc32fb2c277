// Where a seller enters an order, and sees its date before they place it.
import drafts
import editing { Draft }
import router
import ../../src/models { ListedModel }
import ../../src/order_form { Choices }
import ./feature_tags { FeatureTags }
import ./first_steps { FirstSteps }
import ./layout { Field, Shell }
import ./live_quote { live_quote }
import ./order_draft { Entry, draft_name, remembered_defaults }
import ./placing { announce, place }
import ./quote_panel { QuotePanel }
import ./sequence_drawing { OrderDays }

view NewOrderScreen() at "/new-order" in Shell {
  live choices = await Server.order_form.choices()

  <title>"New order"</title>
  <header><h1>"New order"</h1></header>
  if @choices.models.is_empty() and not drafts.exists(draft_name) {
    <FirstSteps/>
  } else {
    <OrderForm choices={@choices}/>
  }
}

view OrderForm(choices: Choices) {
  live defaults = remembered_defaults(choices)
  var draft = Draft<Entry>.blank().preset((edit new) => @defaults.value.fill_in(edit new.request))

  // The server's pre-drawing stops at `failure` (README.md). In the helper it would go through.
  live latest = Server.order_form.quote(@draft.request.value())
  live failure = @latest.failure?.message
  live quote = live_quote(@latest, @failure, @draft.request.model_id.value(), choices.retired)

  <form
    class="order-form"
    edits={edit @draft}
    key={1}
    on.submit={
      quoted = @quote.promised
      can_wait = @draft.request.can_wait.value() == true
      promise = await place(form)
      form.reset()
      announce(promise, can_wait, quoted)
      router.push("/orders/{promise.number}")
    }
  >
    <fieldset class="models">
      <legend>"Model"</legend>
      <div class="model-list">
        for model in choices.models {
          <ModelChoice model={model} chosen={edit @draft.request.model_id}/>
        }
      </div>
    </fieldset>
    <div class="card stack">
      <drafts.Autosave name={draft_name}/>
      <Field label="Customer" value={edit @draft.customer} required autocomplete="off"/>
      <div class="field-pair short-first">
        <Field label="Units" type="number" value={edit @draft.request.quantity} required/>
        <Field label="Ship by" type="date" value={edit @draft.request.ship_by} required/>
      </div>
      <label>
        <input type="checkbox" checked={edit @draft.request.can_wait}/>
        "Can wait until its shipping date"
      </label>
      <QuotePanel
        quote={@quote.shown}
        problem={@quote.problem}
        is_stale={@quote.is_stale}
        on.pick_date={@draft.request.ship_by.set(value)}
        on.pick_quantity={@draft.request.quantity.set(value)}
      />
      <button class="primary place" disabled={@quote.is_missed}>"Place the order"</button>
    </div>
  </form>
  if @quote.shown is some(shown) and not shown.days.is_empty() {
    <h2>"Where the units would go"</h2>
    <OrderDays days={shown.days} order_number={shown.order_number} ship_by={shown.request.ship_by}/>
  }
}

view ModelChoice(model: ListedModel, edit chosen: Draft<Text>) {
  <label class="model">
    <input
      type="radio"
      name="model"
      value={model.id}
      checked={edit @chosen}
      aria-label={model.details.code}
    />
    <span class="about">
      <span><strong>{model.details.code}</strong>" {model.details.name}"</span>
      <FeatureTags tags={model.tags}/>
    </span>
  </label>
}
