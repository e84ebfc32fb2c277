// The date that an order would be promised, or what's in its way and what would work instead.
import time { Date }
import ../../share/dates
import ../../share/words
import ../../src/booking { Promise }
import ../../src/order_form { Miss, Quote }
import ../../src/quotes { Quantity, Request }

// `problem` is why there's no quote. A stale one is for what was typed a moment ago.
pub view QuotePanel(
  quote: Quote?,
  problem: Text?,
  is_stale: Bool,
  on.pick_date: Date,
  on.pick_quantity: Quantity,
) {
  <div class="quote" role="status" class.stale={is_stale and quote is not none}>
    match quote {
      some(Quote { outcome: :promised(promise), request, .. }) => <Promised
        promise={promise}
        request={request}
      />
      some(Quote { outcome: :missed(miss), request, .. }) => {
        <Missed
          miss={miss}
          request={request}
          on.pick_date={on.pick_date(value)}
          on.pick_quantity={on.pick_quantity(value)}
        />
      }
      some(Quote { outcome: :refused(reason), .. }) => <p class="waiting">{reason}</p>
      none => <p class="waiting">
        {problem else "Enter from 1 to 20 units and a shipping date to get a quote."}
      </p>
    }
  </div>
}

view Promised(promise: Promise, request: Request) {
  live spare = time.days_between(promise.date, request.ship_by)

  <div class="answer fits">
    <p>"Can be promised for"</p>
    <p class="headline">{dates.beside(promise.date, promise.last_day)}</p>
    <p>
      if request.can_wait {
        "That's the shipping date. Its last unit would be planned for {dates.short(promise.last_day)}."
      } else if @spare == 0 {
        "That's the shipping date."
      } else {
        "That's {@spare.with_noun("day", "days")} before the shipping date."
      }
    </p>
    if not promise.moved.is_empty() {
      <p>"{words.name_orders(promise.moved)} would move to make room."</p>
    }
  </div>
}

view Missed(miss: Miss, request: Request, on.pick_date: Date, on.pick_quantity: Quantity) {
  <div class="answer misses">
    <p>"Can't be built by {dates.short(miss.deadline)}"</p>
    <p class="reason">{miss.reason}</p>
    if miss.deadline < request.ship_by { <p>"The line isn't planned beyond that day yet."</p> }
    if miss.is_cut_short { <p>{words.cut_short}</p> }
    <div class="row">
      if miss.earliest is some(date) {
        <button type="button" class="small" on.click={on.pick_date(date)}>
          "Ship by {dates.short(date)}"
        </button>
      }
      if Quantity.of(miss.in_time) is some(fewer) {
        <button type="button" class="small" on.click={on.pick_quantity(fewer)}>
          "Order only {fewer}"
        </button>
      }
    </div>
  </div>
}
