// What the server saves, and the rules that every change has to follow.
import time { Date }
import server/members
import server/saved_state
import server/store
import ../share/limits { Limit }
import ../share/pace { Pace }
import ../share/timeline { Timeline }
import ./roles { Role }

// A form shows the message that follows each `where`.
pub type UserName = Text
  where not it.is_blank() and it.char_count() <= 100, "Enter a name of up to 100 characters."

pub type FeatureName = Text
  where not it.is_blank() and it.char_count() <= 30, "Enter a name of up to 30 characters."

// A code has to fit on a unit in the drawing of a day.
pub type ModelCode = Text
  where not it.is_blank() and it.char_count() <= 6, "Enter a code of up to 6 characters."

pub type ModelName = Text
  where not it.is_blank() and it.char_count() <= 60, "Enter a name of up to 60 characters."

pub type Reason = Text
  where not it.is_blank() and it.char_count() <= 60, "Give a reason, in up to 60 characters."

// `color` says which of the page's colors the feature is drawn in.
pub data Feature { name: FeatureName, color: Int, limits: Timeline<Limit> }

pub data Model { code: ModelCode, name: ModelName, feature_ids: List<Text>, is_retired: Bool }

pub type State {
  // By user id. These are shown to others, and email addresses aren't.
  pub names: store.Table<Text, UserName> = store.Table(),
  pub features: store.Table<Text, Feature> = store.Table(),  // by id
  pub models: store.Table<Text, Model> = store.Table(),      // by id
  pub time_zone: Text = "UTC",
  pub paces: Timeline<Pace> = Timeline {
    first: Pace {
      units_per_day: 24,
      weekdays: [:monday, :tuesday, :wednesday, :thursday, :friday],
    },
  },
  pub closures: store.Table<Date, Reason> = store.Table(),  // days on which nothing is built
}

pub State is store.Tables

pub const database = saved_state.Database<State>.new()

// Users sign in with an email address that they've shown is theirs. Their session is in a cookie.
pub const store_options: saved_state.Options = saved_state.Options {
  members: members.Options {
    token_transport: :cookie,
    names: :confirmed_emails,
    top_role: Role.admin.rank(),  // so that an admin who leaves can be removed by another
  },
}

pub State is saved_state.Stored {
  keeps_members = true
  keeps_jobs = true
  staff_role = Role.planner.rank()  // The lowest rank for an export that takes `Staff`.

  // This runs after every change. If a rule is broken, nothing is saved. A rule that's followed by
  // `proved require` is also proved for every mutation.
  fn rules(before: State, after: State, edit tx: saved_state.Tx) {
    State { names, features, models, time_zone, paces, closures } = after
    is_planner = tx.role >= Role.planner.rank()

    only_own_name = names.all_changes(before.names, (member_id, _, _) => member_id == tx.user_id)
    tx.guard_rule("only a planner can set someone else's name", only_own_name or is_planner)

    is_same_line = features.all_changes(before.features, (_, _, _) => false)
      and models.all_changes(before.models, (_, _, _) => false)
      and closures.all_changes(before.closures, (_, _, _) => false)
      and time_zone == before.time_zone
      and paces == before.paces
    kept_line = tx.keeps_rule("only a planner can change the line", is_same_line or is_planner)
    proved require kept_line
  }

  // These are true of all the rows, and a release tests them on the rows that it starts with.
  fn invariants(before: State, after: State, edit checks: saved_state.Checks) {
    State { features, models, .. } = after

    features_exist = models.all_new_values(
      before.models,
      model => model.feature_ids,
      ids => ids.all(id => features.has(id)),
    )
    none_is_lost = features.all_changes(before.features, (id, _, feature) => {
      feature is not none or not models.all().values().any(model => model.feature_ids.has(id))
    })

    checks.guard_rule("a model's features exist", features_exist and none_is_lost)
  }
}
