// Asks before a customer's orders are canceled in one go.
import widgets/dialog
import ../../src/customer_orders { ListedOrder }

pub view CancelAllDialog(customer: Str, listed: List<ListedOrder>, on.answer: Bool) {
  live units = listed.sum(order => order.quantity)

  <dialog.AlertDialog
    class="cancel-all"
    aria-label="Cancel all for this customer"
    on.close={on.answer(false)}
  >
    <h2>"Cancel {listed.size.with_noun("order", "orders")} for {customer}?"</h2>
    <p class="muted">"Their positions will be open to other orders, and this can't be undone."</p>
    <ul class="list" aria-label="Orders to cancel" tabindex="0">
      for order in listed {
        <li>
          <div>"Order {order.number}"</div><span>"{order.quantity} × {order.model_code}"</span>
        </li>
      }
    </ul>
    <p><strong>"{@units.with_noun("unit", "units")} in all"</strong></p>
    <footer>
      <button type="button" autofocus on.click={on.answer(false)}>"Keep them"</button>
      <button type="button" class="danger" on.click={on.answer(true)}>"Cancel them"</button>
    </footer>
  </dialog.AlertDialog>
}
