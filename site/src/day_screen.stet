// One day's sequence, as a drawing and as a list that can be printed for the floor.
import fields
import icons { Icon }
import time { Date }
import extra/data_table
import ../../share/dates
import ../../share/pace { max_units_per_day }
import ../../src/drawings { Column, Drawing }
import ../../src/features { Tag }
import ../../src/schedule
import ./feature_tags { FeatureTags }
import ./layout { Shell }
import ./sequence_drawing { Legend, SequenceDrawing, tags_marked }

view DayScreen(date: Date) at "/days/{date}" in Shell {
  live day = await Server.schedule.day(date)
  live drawing = @day.drawing
  live booked = @drawing.columns.count(column => column.unit is not none)

  <title>{dates.full(date)}</title>
  <header>
    <hgroup>
      <h1>{dates.full(date)}</h1>
      if not @drawing.columns.is_empty() {
        <p>
          "{@booked} of {@drawing.columns.size} booked. "
          if date > @day.today {
            "This can change until the day begins."
          } else {
            "This sequence is final."
          }
        </p>
      }
    </hgroup>
    <div class="row screen-only">
      if @day.previous is some(previous) {
        <a class="button" href="/days/{previous}">
          <Icon name={icons.chevron_left}/>{dates.short(previous)}
        </a>
      }
      if @day.next is some(next) {
        <a class="button" href="/days/{next}">
          {dates.short(next)}<Icon name={icons.chevron_right}/>
        </a>
      }
      <button on.click={Window.print()}><Icon name={icons.printer}/>"Print"</button>
    </div>
  </header>
  if @drawing.columns.is_empty() {
    <p class="empty">
      "Nothing is built on this day: {@drawing.closed_for else "it isn't a build day"}."
    </p>
  } else {
    <div class="stack">
      <Legend solid="Your orders"/>
      <article class="card stack day">
        <SequenceDrawing day={@drawing} with_neighbors={true}/>
        if not @drawing.lanes.is_empty() {
          <small class="muted">
            "The faded positions are on the build days before and after. Limits carry across."
          </small>
        }
      </article>
    </div>
    <BuildList drawing={@drawing}/>
  }
}

data Row { position: Int, model: Text, tags: List<Tag>, order: Int?, seller: Text, may_open: Bool }

Row is fields.Fields

fn Row.new(column: Column, drawing: Drawing) -> Row {
  Row {
    position: column.position,
    model: column.unit.map(unit => "{unit.model_code} {unit.model_name}") else "",
    tags: tags_marked(column, drawing, :fitted),
    order: column.unit?.order_number,
    seller: column.unit?.seller else "",
    may_open: column.unit?.may_open else false,
  }
}

view BuildList(drawing: Drawing) {
  live rows = drawing.columns.map(column => Row(column, drawing))
  live columns = [
    data_table.column("position", "Position", width: 90),
    data_table.column("model", "Model"),
    data_table.column("features", "Features", cell_class: "wrap", has_data: false),
    data_table.column("order", "Order"),
    data_table.column("seller", "Seller"),
  ]

  // The whole day is one page, so that it's all printed.
  var query = data_table.Query { page_size: max_units_per_day }
  live table =
    data_table.table(@rows, row => "{row.position}", @columns, @query, on.query: @query = value)

  <data_table.Table table={@table} label="Build list">
    view cell(row, field) { <BuildCell row={row} field={field}/> }
  </data_table.Table>
}

view BuildCell(row: Row, field: Str) {
  match (field, row.order) {
    ("position", _) => "{row.position}"
    ("model", none) => <span class="muted">"Open"</span>
    ("model", _) => "{row.model}"
    ("features", _) if not row.tags.is_empty() => <FeatureTags tags={row.tags}/>
    ("order", some(number)) if row.may_open => <a href="/orders/{number}">"{number}"</a>
    ("order", some(number)) => "{number}"
    ("seller", _) => "{row.seller}"
    else => {}
  }
}
