// A seller's own orders, or everyone's for a planner.
import extra/data_table
import extra/data_table { FilterOption, Query }
import ../../share/dates
import ../../src/account
import ../../src/order_book { Status, Summary }
import ./layout { Shell }

view OrdersScreen(
  edit search: Text = "",
  edit filter: Text = "",
  edit sort: Text = "",
  edit page: Int = 1,
  edit page_size: Int = 25,
) at "/orders" in Shell {
  live is_planner = await Server.account.is_planner()

  // An awaited call is made before the view exists, so it can't be passed `@query`.
  live found = await Server.order_book.list(query_of(@search, @filter, @sort, @page, @page_size))
  live query = query_of(@search, @filter, @sort, @page, @page_size)
  live table = data_table.table(
    @found.rows,
    order => "{order.number}",
    columns(@is_planner),
    @query,
    default_sort: "-number",
    server_total: @found.total,
    is_loading: @found.query != @query,
    on.query: (@search, @filter, @sort, @page, @page_size) = value.parts(),
  )
  live heading = if @is_planner { "All orders" } else { "Your orders" }

  <title>{@heading}</title>
  <header><h1>{@heading}</h1></header>
  <data_table.DataTable table={@table} label={@heading} empty="There are no orders yet.">
    view cell(order, field) { <OrderCell order={order} field={field}/> }
  </data_table.DataTable>
}

fn query_of(search: Str, filter: Str, sort: Str, page: Int, page_size: Int) -> Query {
  Query { search, filter, sort, page, page_size }
}

fn columns(is_planner: Bool) -> List<data_table.Column> {
  statuses = Status.all.map(status => FilterOption { value: status.name, label: status.label })
  [
    data_table.column("number", "Order", width: 90),
    data_table.column("customer", "Customer", cell_class: "wrap"),
    data_table.column("seller", "Seller", hidden: not is_planner),
    data_table.column("model_code", "Model"),
    data_table.column("quantity", "Units"),
    data_table.column("promised", "Promised"),
    data_table.column("last_day", "Last unit"),
    data_table.column("ship_by", "Ship by"),
    data_table.column("can_wait", "Can wait"),
    data_table.column("status", "Status", options: statuses),
  ]
}

view OrderCell(order: Summary, field: Str) {
  match field {
    "number" => <a class="row-link" href="/orders/{order.number}">"{order.number}"</a>
    "customer" => "{order.customer}"
    "seller" => "{order.seller}"
    "model_code" => "{order.model_code}"
    "quantity" => "{order.quantity}"
    "promised" => "{dates.full(order.promised)}"
    "last_day" => "{dates.full(order.last_day)}"
    "ship_by" => "{dates.full(order.ship_by)}"
    "can_wait" => if order.can_wait { "Yes" } else { "No" }
    else => <span class="status {tone(order.status)}">{order.status.label}</span>
  }
}

table tone(status: Status) -> Literal {
  :scheduled => "primary"
  :building  => "warning"
  :built     => "success"
  :canceled  => "muted"
}
