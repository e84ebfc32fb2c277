// One order: its promise, and where its units are on the line.
import widgets/dialog
import widgets/toasts
import ../../share/dates
import ../../share/words
import ../../src/customer_orders { ListedOrder }
import ../../src/order_book { Details, ListedMove, Summary }
import ../../src/orders
import ../../src/schedule
import ./cancel_all_dialog { CancelAllDialog }
import ./feature_tags { FeatureTags }
import ./layout { Shell }
import ./sequence_drawing { OrderDays }

view OrderScreen(number: Int) at "/orders/{number}" in Shell {
  live details = await Server.order_book.get(number)
  live days = await Server.schedule.days_of_order(number)
  live has_more = await Server.customer_orders.has_more(number)
  live order = @details.summary

  // This isn't live, so that what's accepted is what was read.
  var to_confirm: List<ListedOrder>? = none

  <title>"Order {number}"</title>
  <header>
    <hgroup>
      <h1>"Order {number}"</h1>
      <p>"{@order.customer}. Placed by {@order.seller} on {dates.full(@details.placed_on)}."</p>
    </hgroup>
    if @details.may_cancel {
      <div class="row">
        <button on.click={await cancel(@order)}>"Cancel the order"</button>
        if @has_more {
          <button on.click={@to_confirm = await Server.customer_orders.list(number)}>
            "Cancel all for this customer"
          </button>
        }
      </div>
    }
  </header>
  if @to_confirm is some(listed) {
    <CancelAllDialog
      customer={@order.customer}
      listed={listed}
      on.answer={
        @to_confirm = none
        if value { await cancel_all(listed.map(it => it.number)) }
      }
    />
  }
  if @details.canceled_by is some(name) {
    <p class="alert warning">"{name} canceled this order, so its positions have been given up."</p>
  }
  <Facts details={@details}/>
  <OrderDays days={@days} order_number={number} ship_by={@order.ship_by}/>
  if not @details.moves.is_empty() { <Moves moves={@details.moves}/> }
}

view Facts(details: Details) {
  live order = details.summary

  <dl class="stats">
    <div>
      <dt>
        if @order.status is :canceled { "Was promised" } else { "Promised" }
      </dt>
      <dd>{dates.beside(@order.promised, @order.last_day)}</dd>
      <dd>"To ship by {dates.full(@order.ship_by)}"</dd>
    </div>
    <div>
      <dt>
        if @order.status is :canceled { "Last unit was due" } else { "Last unit" }
      </dt>
      <dd>{dates.short(@order.last_day)}</dd>
      <dd>
        if @order.can_wait { "Can wait until its shipping date" } else { "Firm, so it never moves" }
      </dd>
    </div>
    <div>
      <dt>{details.model_name}</dt>
      <dd>"{@order.quantity} × {@order.model_code}"</dd>
      <dd><FeatureTags tags={details.tags}/></dd>
    </div>
    <div>
      <dt>"Status"</dt>
      <dd>{@order.status.label}</dd>
      if details.may_cancel and details.batches.first() is some(first) {
        <dd>"It can be canceled until building begins on {dates.short(first.date)}."</dd>
      }
    </div>
  </dl>
}

view Moves(moves: List<ListedMove>) {
  <section>
    <h2>"Moves"</h2>
    <ul class="list" aria-label="Moves">
      for move in moves {
        <li>
          <div>
            "Moved for order {move.for_number} on {dates.full(move.on)}"
            <small>"Last unit: from {dates.short(move.from)} to {dates.short(move.to)}"</small>
          </div>
        </li>
      }
    </ul>
  </section>
}

fn cancel(order: Summary) {
  is_sure = await dialog.confirm(
    "Cancel order {order.number} for {order.customer}?",
    detail: "Its positions will be open to other orders, and this can't be undone.",
    accept: "Cancel it",
    decline: "Keep it",
    is_destructive: true,
  )

  if not is_sure { return }
  await Server.orders.cancel(order.number)
  toasts.show("Order {order.number} has been canceled.")
}

fn cancel_all(numbers: List<Int>) {
  await Server.customer_orders.cancel(numbers)
  toasts.show(
    "{words.name_orders(numbers)} {if numbers.size == 1 { "has" } else { "have" }} been canceled."
  )
}
