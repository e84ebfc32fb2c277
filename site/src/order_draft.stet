// What the order form holds, and how it begins.
import drafts
import editing { Draft }
import json { Json }
import storage
import time { Date }
import ../../share/dates
import ../../src/order_form { Choices }
import ../../src/quotes { Request }
import ../../src/state { CustomerName }

pub const draft_name = "order"

// All that the form holds, which is kept as one draft until the order is placed or discarded.
pub data Entry { request: Request, customer: CustomerName }

// The model and the shipping date that a form begins with.
pub data Defaults { model_id: Text, ship_by: Date }

pub Defaults is Json

fn Defaults.new(choices: Choices) -> Defaults {
  model_id = choices.models.first()?.id else ""
  Defaults { model_id, ship_by: dates.add_days(choices.today, 14) }
}

pub fn Defaults.fill_in(self, edit request: Draft<Request>) {
  request.model_id.set(@model_id)
  request.quantity.set(1)
  request.ship_by.set(@ship_by)
  request.can_wait.set(false)
}

// A draft goes back by itself only into a form that begins as its own did, and otherwise waits for
// "Continue here". So the tab remembers how its form began.
live last_defaults = storage.slot<Defaults?>("order defaults", none, area: :session)

pub helper remembered_defaults(choices: Choices) {
  // This isn't live, or an open form would follow the planner's changes and the date.
  pub var value = match @last_defaults.value {
    some(last) if drafts.exists(draft_name) => last
    else => Defaults(choices)
  }

  task remember { @last_defaults.set(@value) }
}
