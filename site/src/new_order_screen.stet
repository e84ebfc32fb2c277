// Where a seller enters an order, and sees its date before they place it.
import calls
import drafts
import editing { Draft }
import json { Json }
import router
import storage
import time { Date }
import widgets/toasts
import ../../share/dates
import ../../share/words
import ../../src/models { ListedModel }
import ../../src/order_form { Choices, Quote }
import ../../src/orders
import ../../src/quotes { Request }
import ../../src/state { CustomerName }
import ./feature_tags { FeatureTags }
import ./first_steps { FirstSteps }
import ./layout { Field, Shell }
import ./quote_panel { QuotePanel }
import ./sequence_drawing { OrderDays }

const draft_name = "order"

// All that the form holds, which is kept as one draft until the order is placed or discarded.
data Entry { request: Request, customer: CustomerName }

// The model and the shipping date that a form begins with.
data Defaults { model_id: Text, ship_by: Date }

Defaults is Json

fn Defaults.new(choices: Choices) -> Defaults {
  model_id = choices.models.first()?.id else ""
  Defaults { model_id, ship_by: dates.add_days(choices.today, 14) }
}

// A draft goes back by itself only into a form that begins as its own did, and otherwise waits for
// "Continue here". So the tab remembers how its form began.
live last_defaults = storage.slot<Defaults?>("order defaults", none, area: :session)

view NewOrderScreen() at "/new-order" in Shell {
  live choices = await Server.order_form.choices()

  <title>"New order"</title>
  <header><h1>"New order"</h1></header>
  if @choices.models.is_empty() and not drafts.exists(draft_name) {
    <FirstSteps/>
  } else {
    <OrderForm choices={@choices}/>
  }
}

view OrderForm(choices: Choices) {
  // This isn't live, or an open form would follow the planner's changes and the date.
  var defaults = match @last_defaults.value {
    some(last) if drafts.exists(draft_name) => last
    else => Defaults(choices)
  }

  var draft = Draft<Entry>.blank().preset((edit new) => {
    new.request.model_id.set(@defaults.model_id)
    new.request.quantity.set(1)
    new.request.ship_by.set(@defaults.ship_by)
    new.request.can_wait.set(false)
  })

  task remember_defaults { @last_defaults.set(@defaults) }

  live latest = Server.order_form.quote(@draft.request.value())
  live kept = calls.keep_previous(@latest)
  live quote: Quote? = if @latest.failure is none { @kept.value else none } else { none }

  // There's no quote to say that the model is retired while the units or the date are missing.
  live retired = choices.retired.first_where(model => model.id == @draft.request.model_id.value())
  live problem = @retired.map(it => words.retired(it.details.code)) else @latest.failure?.message

  <form
    class="order-form"
    edits={edit @draft}
    key={1}
    on.submit={
      quoted = if @kept.is_stale { none } else { promised_by(@quote) }
      can_wait = @draft.request.can_wait.value() == true
      promise = await place(form)
      form.reset()
      announce(promise, can_wait, quoted)
      router.push("/orders/{promise.number}")
    }
  >
    <fieldset class="models">
      <legend>"Model"</legend>
      <div class="model-list">
        for model in choices.models {
          <ModelChoice model={model} chosen={edit @draft.request.model_id}/>
        }
      </div>
    </fieldset>
    <div class="card stack">
      <drafts.Autosave name={draft_name}/>
      <Field label="Customer" value={edit @draft.customer} required autocomplete="off"/>
      <div class="field-pair short-first">
        <Field label="Units" type="number" value={edit @draft.request.quantity} required/>
        <Field label="Ship by" type="date" value={edit @draft.request.ship_by} required/>
      </div>
      <label>
        <input type="checkbox" checked={edit @draft.request.can_wait}/>
        "Can wait until its shipping date"
      </label>
      <QuotePanel
        quote={@quote}
        problem={@problem}
        is_stale={@kept.is_stale}
        on.pick_date={@draft.request.ship_by.set(value)}
        on.pick_quantity={@draft.request.quantity.set(value)}
      />
      <button
        class="primary place"
        disabled={@quote?.outcome is some(:missed(_)) and not @kept.is_stale}
      >
        "Place the order"
      </button>
    </div>
  </form>
  if @quote is some(shown) and not shown.days.is_empty() {
    <h2>"Where the units would go"</h2>
    <OrderDays days={shown.days} order_number={shown.order_number} ship_by={shown.request.ship_by}/>
  }
}

view ModelChoice(model: ListedModel, edit chosen: Draft<Text>) {
  <label class="model">
    <input
      type="radio"
      name="model"
      value={model.id}
      checked={edit @chosen}
      aria-label={model.details.code}
    />
    <span class="about">
      <span><strong>{model.details.code}</strong>" {model.details.name}"</span>
      <FeatureTags tags={model.tags}/>
    </span>
  </label>
}

fn place(entry: Entry) -> orders.Promise {
  await Server.orders.place(entry.request, entry.customer)
}

fn promised_by(quote: Quote?) -> Date? {
  if quote?.outcome is some(:promised(promise)) { promise.date } else { none }
}

// The seller may already have told their customer the quoted date, so a later one stays on the
// screen until it's dismissed. So do the orders that moved, which no other screen lists.
fn announce(promise: orders.Promise, can_wait: Bool, quoted: Date?) {
  news = "Order {promise.number} is promised for {dates.beside(promise.date, promise.last_day)}"
  var details = ""
  if can_wait {
    details.add(" Its last unit is planned for {dates.short(promise.last_day)}.")
  }

  if not promise.moved.is_empty() {
    details.add(" {words.name_orders(promise.moved)} moved to make room.")
  }

  if quoted is some(expected) and expected < promise.date {
    toasts.show(
      "{news}, and not {dates.short(expected)}. The schedule changed just before you ordered.{details}",
      kind: :warning,
      duration: 0s,
    )
  } else {
    toasts.show(
      "{news}.{details}",
      kind: :success,
      duration: if promise.moved.is_empty() { 5s } else { 0s },
    )
  }
}
