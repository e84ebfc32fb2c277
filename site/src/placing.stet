// Places the order that's in the form, and tells its seller what was promised.
import time { Date }
import widgets/toasts
import ../../share/dates
import ../../share/words
import ../../src/booking { Promise }
import ../../src/orders
import ./order_draft { Entry }

pub fn place(entry: Entry) -> Promise { await Server.orders.place(entry.request, entry.customer) }

// The seller may already have told their customer the quoted date, so a later one stays on the
// screen until it's dismissed. So do the orders that moved, which no other screen lists.
pub fn announce(promise: Promise, can_wait: Bool, quoted: Date?) {
  news = "Order {promise.number} is promised for {dates.beside(promise.date, promise.last_day)}"
  var details = ""
  if can_wait {
    details.add(" Its last unit is planned for {dates.short(promise.last_day)}.")
  }

  if not promise.moved.is_empty() {
    details.add(" {words.name_orders(promise.moved)} moved to make room.")
  }

  if quoted is some(expected) and expected < promise.date {
    toasts.show(
      "{news}, and not {dates.short(expected)}. The schedule changed just before you ordered.{details}",
      kind: :warning,
      duration: 0s,
    )
  } else {
    toasts.show(
      "{news}.{details}",
      kind: :success,
      duration: if promise.moved.is_empty() { 5s } else { 0s },
    )
  }
}
