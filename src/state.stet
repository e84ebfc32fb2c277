// What the server saves. rules.stet has the rules that every change has to follow.
part rules

import time { Date }
import server/members
import server/private_rows { Private }
import server/saved_state
import server/store
import ../share/limits { Limit }
import ../share/pace { Pace }
import ../share/timeline { Timeline }
import ./conflicts
import ./days
import ./line
import ./order { Move, Order, OrderIndexes, Slot }
import ./roles { Role }

// A form shows the message that follows each `where`.
pub type UserName = Text
  where not it.is_blank() and it.char_count() <= 100, "Enter a name of up to 100 characters."

pub type FeatureName = Text
  where not it.is_blank() and it.char_count() <= 30, "Enter a name of up to 30 characters."

// A code is written along a unit in the drawing of a day.
pub type ModelCode = Text
  where not it.is_blank() and it.char_count() <= 6, "Enter a code of up to 6 characters."

pub type ModelName = Text
  where not it.is_blank() and it.char_count() <= 60, "Enter a name of up to 60 characters."

pub type CustomerName = Text
  where not it.is_blank() and it.char_count() <= 100, "Enter the customer, in up to 100 characters."

pub type Reason = Text
  where not it.is_blank() and it.char_count() <= 60, "Give a reason, in up to 60 characters."

// `color` says which of the page's colors the feature is drawn in.
pub data Feature { name: FeatureName, color: Int, limits: Timeline<Limit> }

pub data Model { code: ModelCode, name: ModelName, feature_ids: List<Text>, is_retired: Bool }

pub data Customer { name: CustomerName }

pub type State {
  // By user id. These are shown to others, and email addresses aren't.
  pub names: store.Table<Text, UserName> = store.Table(),
  pub features: store.Table<Text, Feature> = store.Table(),  // by id
  pub models: store.Table<Text, Model> = store.Table(),      // by id
  pub time_zone: Text = "UTC",
  pub paces: Timeline<Pace> = Timeline {
    first: Pace {
      units_per_day: 24,
      weekdays: [:monday, :tuesday, :wednesday, :thursday, :friday],
    },
  },
  pub closures: store.Table<Date, Reason> = store.Table(),  // days on which nothing is built
  pub orders: store.Table<Int, Order, store.InMemory, OrderIndexes> = store.Table(),  // by number

  // By order number. Everyone sees the schedule, but not who each other's customers are.
  pub customers: store.Table<Int, Private<Customer>> = store.Table(),
}

pub State is store.Tables

// A model is never removed, so this is for the id of any order or unit.
pub fn State.ordered_model(self, model_id: Str) -> Model {
  @models.get(model_id) else panic("an order's model exists")
}

// Whether this model has a unit on a day that has begun.
pub fn State.has_begun_building(self, model_id: Str, today: Date) -> Bool {
  claim result == any number: Int, slot: Slot {
    line.holds(self, number, slot)
      and slot.date <= today
      and @orders.row(number)?.model_id == model_id
  }

  @orders.all().values().any(order => {
    order.model_id == model_id and order.cancellation is none and order.has_started(today)
  })
}

pub const database = saved_state.Database<State>.new()

// Users sign in with an email address that they've shown is theirs. Their session is in a cookie.
pub const store_options: saved_state.Options = saved_state.Options {
  members: members.Options {
    token_transport: :cookie,
    names: :confirmed_emails,
    top_role: Role.admin.rank(),  // so that an admin who leaves can be removed by another
  },
}
