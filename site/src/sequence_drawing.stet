// Draws a day's units in the order that they're built, with a lane for each feature under them.
import time { Date }
import ../../share/dates
import ../../src/drawings { Column, DrawnLane, DrawnUnit, Drawing, Mark }
import ../../src/features { Tag }

// The order that the pointer is on, whose units stand out in every drawing.
var pointed_at: Int? = none

// `highlighted` is an order whose units are to stand out.
pub view SequenceDrawing(day: Drawing, highlighted: Int? = none, with_neighbors: Bool = false) {
  live columns = if with_neighbors { day.lead_in + day.columns + day.lead_out } else { day.columns }
  live row_length = row_length_for(@columns)

  <div class="sequence" role="group" aria-label="Sequence for {dates.short(day.date)}" tabindex="0">
    for i, row in @columns.chunks(@row_length) key i {
      <div class="belt">
        <LaneNames lanes={day.lanes}/>
        for column in row key (column.date, column.position) {
          <PositionColumn column={column} day={day} highlighted={highlighted}/>
        }
        for spare in row.size..@row_length { <div class="position"></div> }
      </div>
    }
  </div>
}

// A long day is folded into rows of equal length, whose numbers fit across an upright sheet.
fn row_length_for(columns: [Column]) -> Int {
  most = if columns.any(column => column.position >= 100) { 24 } else { 36 }
  max(1, columns.size.ceil_div(max(1, columns.size.ceil_div(most))))
}

view LaneNames(lanes: List<DrawnLane>) {
  <div class="lane-names">
    for lane in lanes key lane.tag.id {
      <div class="lane-name color-{lane.tag.color}">
        <span>{lane.tag.name}</span>
        <small>"{lane.limit.most} in {lane.limit.span}"</small>
      </div>
    }
  </div>
}

view PositionColumn(column: Column, day: Drawing, highlighted: Int?) {
  live description = describe(column, day)

  <div
    class="position"
    class.neighbor={column.date != day.date}
    class.day-start={column.position == 1}
    data-tip={@description}
  >
    <span class="position-number" aria-hidden="true">"{column.position}"</span>
    if column.unit is some(unit) {
      <Fridge unit={unit} label={@description} highlighted={highlighted}/>
    } else {
      <span class="carrier" role="img" aria-label={@description}></span>
    }
    for i, mark in column.marks key i {
      <span class="mark {mark.name} color-{day.lanes[i].tag.color}"></span>
    }
  </div>
}

view Fridge(unit: DrawnUnit, label: Str, highlighted: Int?) {
  // The keyboard reaches orders by the day's table, and not by a stop at every unit.
  <a
    class="carrier fridge"
    class.mine={unit.is_mine and highlighted is none}
    class.highlighted={highlighted == unit.order_number}
    class.can-move={unit.can_move}
    class.pointed-at={@pointed_at == unit.order_number}
    href={if unit.may_open { "/orders/{unit.order_number}" }}
    role={if not unit.may_open { "img" }}
    tabindex="-1"
    aria-label={label}
    on.pointerenter={@pointed_at = unit.order_number}
    on.pointerleave={@pointed_at = none}
    on.pointerup={@pointed_at = none}
  >
    <span>{unit.model_code}</span>
  </a>
}

fn describe(column: Column, day: Drawing) -> Text {
  var place = "Position {column.position}"
  if column.date != day.date { place.add(" on {dates.short(column.date)}") }
  if column.unit is some(unit) {
    fitted = names_marked(column, day, :fitted)
    features = if fitted.is_empty() { "" } else { " with {fitted.join(", ")}" }
    note = if unit.can_move { " Can still move." } else { "" }
    return "{place}: {unit.model_code}{features}. Order {unit.order_number}, {unit.seller}.{note}"
  }

  blocked = names_marked(column, day, :blocked)
  if blocked.is_empty() {
    "{place}: open."
  } else {
    "{place}: open, but not for {blocked.join(" or ")}."
  }
}

fn names_marked(column: Column, day: Drawing, wanted: Mark) -> List<Text> {
  tags_marked(column, day, wanted).map(tag => tag.name)
}

pub fn tags_marked(column: Column, day: Drawing, wanted: Mark) -> List<Tag> {
  var tags = List<Tag>()
  for i, mark in column.marks {
    if mark == wanted { tags.push(day.lanes[i].tag) }
  }

  tags
}

// The days on which one order is built, with its units picked out. A quote also has the days on
// which other orders would move.
pub view OrderDays(days: List<Drawing>, order_number: Int, ship_by: Date) {
  if not days.is_empty() {
    <div class="stack">
      <Legend solid="This order" is_highlighted={true}/>
      for day in days {
        own = day.columns.filter(column => column.unit?.order_number == order_number)
        noun = if own.size == 1 { "Position" } else { "Positions" }
        <article class="card stack day">
          <div class="row">
            <h2><a href="/days/{day.date}">{dates.short(day.date)}</a></h2>
            if own.is_empty() {
              <span class="muted end batch">"Changes to make room"</span>
            } else {
              if day.date > ship_by { <span class="badge warning">"After the shipping date"</span> }
              <span class="muted end batch">
                "{noun} {own.map(column => "{column.position}").join(", ")}"
              </span>
            }
          </div>
          <SequenceDrawing day={day} highlighted={order_number}/>
        </article>
      }
    </div>
  }
}

// `solid` says what the solid units are.
pub view Legend(solid: Str, is_highlighted: Bool = false) {
  <ul class="legend" aria-label="Legend">
    <li>
      <span
        class="carrier fridge"
        class.mine={not is_highlighted}
        class.highlighted={is_highlighted}
      ></span>
      {solid}
    </li>
    <li><span class="carrier fridge"></span>"Other orders"</li>
    <li><span class="carrier fridge can-move"></span>"Can still move for a rush order"</li>
    <li><span class="carrier"></span>"Open position"</li>
    <li><span class="mark fitted"></span>"Feature fitted"</li>
    <li><span class="mark blocked"></span>"No room for the feature"</li>
  </ul>
}
