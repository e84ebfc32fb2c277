// Where a seller enters an order, and sees its date before they place it.
import calls
import editing { Draft }
import router
import time { Date }
import widgets/toasts
import ../../share/dates
import ../../src/models { ListedModel }
import ../../src/order_form { Choices, Quote }
import ../../src/orders
import ../../src/quotes { Request }
import ./feature_tags { FeatureTags }
import ./first_steps { FirstSteps }
import ./layout { Field, Shell }
import ./quote_panel { QuotePanel, name_orders }
import ./sequence_drawing { FeaturedDays }

view NewOrderScreen() at "/new-order" in Shell {
  live choices = await Server.order_form.choices()

  <title>"New order"</title>
  <header><h1>"New order"</h1></header>
  if @choices.models.is_empty() { <FirstSteps/> } else { <OrderForm choices={@choices}/> }
}

view OrderForm(choices: Choices) {
  var draft = Draft<Request>.blank().preset((edit new) => {
    new.model_id.set(choices.models.first()?.id else "")
    new.quantity.set(1)
    new.ship_by.set(dates.add_days(choices.today, 14))
    new.can_wait.set(false)
  })

  live latest = Server.order_form.quote(@draft.value())
  live kept = calls.keep_previous(@latest)
  live quote: Quote? = if @latest.failure is none { @kept.value else none } else { none }

  <form
    class="order-form"
    edits={edit @draft}
    key={1}
    on.submit={
      quoted = if @kept.is_stale { none } else { promised_by(@quote) }
      can_wait = @draft.value()?.can_wait == true
      promise = await Server.orders.place(form)
      announce(promise, can_wait, quoted)
      router.push("/orders/{promise.number}")
    }
  >
    <fieldset class="models">
      <legend>"Model"</legend>
      <div class="model-list">
        for model in choices.models {
          <ModelChoice model={model} chosen={edit @draft.model_id}/>
        }
      </div>
    </fieldset>
    <div class="card stack">
      <Field label="Customer" name="customer" required autocomplete="off"/>
      <div class="field-pair short-first">
        <Field label="Units" type="number" value={edit @draft.quantity} required/>
        <Field label="Ship by" type="date" value={edit @draft.ship_by} required/>
      </div>
      <label>
        <input type="checkbox" checked={edit @draft.can_wait}/>
        "Can wait until its shipping date"
      </label>
      <QuotePanel
        quote={@quote}
        problem={@latest.failure?.message}
        is_stale={@kept.is_stale}
        on.pick_date={@draft.ship_by.set(value)}
        on.pick_quantity={@draft.quantity.set(value)}
      />
      <button
        class="primary place"
        disabled={@quote?.outcome is some(:missed(_)) and not @kept.is_stale}
      >
        "Place the order"
      </button>
    </div>
  </form>
  if @quote is some(shown) and not shown.days.is_empty() {
    <h2>"Where the units would go"</h2>
    <FeaturedDays
      days={shown.days}
      order_number={shown.order_number}
      ship_by={shown.request.ship_by}
    />
  }
}

view ModelChoice(model: ListedModel, edit chosen: Draft<Text>) {
  <label class="model">
    <input
      type="radio"
      name="model"
      value={model.id}
      checked={edit @chosen}
      aria-label={model.details.code}
    />
    <span class="about">
      <span><strong>{model.details.code}</strong>" {model.details.name}"</span>
      <FeatureTags tags={model.tags}/>
    </span>
  </label>
}

fn promised_by(quote: Quote?) -> Date? {
  if quote?.outcome is some(:promised(promise)) { promise.date } else { none }
}

// The seller may already have told their customer the quoted date, so a later one stays on the
// screen until it's dismissed. So do the orders that moved, which no other screen lists.
fn announce(promise: orders.Promise, can_wait: Bool, quoted: Date?) {
  news = "Order {promise.number} is promised for {dates.beside(promise.date, promise.last_day)}"
  var details = ""
  if can_wait {
    details.add(" Its last unit is planned for {dates.short(promise.last_day)}.")
  }

  if not promise.moved.is_empty() {
    details.add(" {name_orders(promise.moved)} moved to make room.")
  }

  if quoted is some(expected) and expected < promise.date {
    toasts.show(
      "{news}, and not {dates.short(expected)}. The schedule changed just before you ordered.{details}",
      kind: :warning,
      duration: 0s,
    )
  } else {
    toasts.show(
      "{news}.{details}",
      kind: :success,
      duration: if promise.moved.is_empty() { 5s } else { 0s },
    )
  }
}
