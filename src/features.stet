// The features that slow a station down, and their limits. Only a planner changes them.
import calls { Edit, Seen }
import fields
import time { Date }
import unicode
import server/backend { Now, Staff, Tx }
import ../share/limits { Limit }
import ../share/timeline { Timeline }
import ./days
import ./line
import ./promises
import ./state { Feature, State }

pub type FeatureName = state.FeatureName

// The page has this many colors that can be told apart.
const color_count = 12

// A feature as it's shown beside a model or a unit.
pub data Tag { key id: Text, name: Text, color: Int }

pub Tag is fields.Fields

pub fn tags(db: State, ids: [Text]) -> List<Tag> {
  ids.map(id => {
    feature = db.features.get(id) else panic("a model's features exist")
    Tag { id, name: feature.name, color: feature.color }
  })
}

// `limits` begins with today's, and `model_codes` are those of the models that have the feature.
pub data ListedFeature {
  key id: Text,
  name: FeatureName,
  color: Int,
  limits: Timeline<Limit>,
  model_codes: List<Text>,
}

pub data FeatureList { today: Date, features: List<ListedFeature> }

export query list(_: Staff, now: Now, db: State) -> FeatureList {
  today = days.today(db, now)
  features = db.features.all().map(row => ListedFeature {
    id: row.key(),
    name: row.value().name,
    color: row.value().color,
    limits: row.value().limits.since(today),
    model_codes: models_with(db, row.key()),
  })

  FeatureList { today, features }
}

export mutation add(
  _: Staff,
  edit db: State,
  edit tx: Tx,
  name: FeatureName,
  limit: Limit,
) -> Text {
  claim if succeeds and line.is_sound(old db) { line.is_sound(db) } by {
    line.light_change_is_sound(old db, db)
  }

  id = tx.new_id()
  check_name_is_free(db, id, name)
  feature = Feature { name, color: least_used_color(db), limits: Timeline { first: limit } }
  db.features.insert(id, feature)
  id
}

export mutation rename(
  _: Staff,
  edit db: State,
  id: Text,
  change: Edit<FeatureName>,
) -> FeatureName {
  claim if succeeds and line.is_sound(old db) { line.is_sound(db) } by {
    line.light_change_is_sound(old db, db)
  }

  saved = saved_feature(db, id)
  name = change.over(saved.name)
  check_name_is_free(db, id, name)
  db.features.put(id, Feature { ..saved, name })
  name
}

// allow(mass-assignment): `seen` is only compared.
export mutation set_limit(
  _: Staff,
  now: Now,
  edit db: State,
  id: Text,
  seen: Seen<Timeline<Limit>>,
  limit: Limit,
  from: Date,
) {
  claim if succeeds and line.is_sound(old db) { line.is_sound(db) } by {
    line.checked_change_is_sound(old db, db, days.today(old db, now))
  }

  today = days.today(db, now)
  var feature = saved_feature(db, id)
  seen.check_unchanged(feature.limits.since(today))
  days.check_is_ahead(from, today, "from")
  feature.limits.set_from(from, limit)
  db.features.put(id, feature)
  promises.check_kept_or_suggest_later(db, today)
}

export mutation remove(_: Staff, edit db: State, id: Text) {
  claim if succeeds and line.is_sound(old db) { line.is_sound(db) } by {
    line.light_change_is_sound(old db, db)
  }

  codes = models_with(db, id)
  if not codes.is_empty() { fail calls.invalid("Take it off {codes.join(", ")} first.") }
  db.features.remove(id)
}

fn saved_feature(db: State, id: Str) -> Feature {
  db.features.get(id) else fail calls.not_found("That feature has been removed.")
}

fn models_with(db: State, id: Str) -> List<Text> {
  fitted = db.models.all().values().filter(model => model.feature_ids.has(id))
  fitted.map(model => Text(model.code)).sorted()
}

fn least_used_color(db: State) -> Int {
  used = db.features.all().map(row => row.value().color)
  colors = List.filled_by(color_count, index => index + 1)
  colors.min_by(color => used.count(other => other == color)) else panic("there are colors")
}

fn check_name_is_free(db: State, id: Str, name: Str) {
  for row in db.features.all() {
    if row.key() != id and unicode.name_key(row.value().name) == unicode.name_key(name) {
      fail calls.invalid("There's already a feature with that name.")
    }
  }
}
