// The refrigerators that can be ordered, and the features that each is fitted with. Only a planner
// changes them.
import calls { Edit }
import fields
import unicode
import server/backend { Now, Staff, Tx }
import ./days
import ./features
import ./features { Tag }
import ./line
import ./promises
import ./state { Model, ModelCode, ModelName, State }

// What a planner types in.
pub data Details {
  code: ModelCode,
  name: ModelName,
  feature_ids: List<Text> = [],
  is_retired: Bool = false,
}

pub data ListedModel { key id: Text, details: Details, tags: List<Tag> }

pub Details is fields.Fields
pub ListedModel is fields.Fields

fn Details.new(model: Model) -> Details {
  Model { code, name, feature_ids, is_retired } = model
  Details { code, name, feature_ids, is_retired }
}

export query list(_: Staff, db: State) -> List<ListedModel> { listed(db) }

// Retired models come last.
pub fn listed(db: State) -> List<ListedModel> {
  var found = db.models.all().map(row => ListedModel {
    id: row.key(),
    details: Details(row.value()),
    tags: features.tags(db, row.value().feature_ids),
  })

  found.sort_by(model => (model.details.is_retired, model.details.code[..]))
  found
}

export mutation add(_: Staff, edit db: State, edit tx: Tx, details: Details) -> Text {
  claim if succeeds and line.is_sound(old db) { line.is_sound(db) } by {
    line.light_change_is_sound(old db, db)
  }

  id = tx.new_id()
  db.models.insert(id, checked_model(db, id, details))
  id
}

export mutation update(
  _: Staff,
  now: Now,
  edit db: State,
  id: Text,
  change: Edit<Details>,
) -> Details {
  claim if succeeds and line.is_sound(old db) { line.is_sound(db) } by {
    line.checked_change_is_sound(old db, db, days.today(old db, now))
  }

  saved = db.models.get(id) else fail calls.not_found("There's no such model.")
  model = checked_model(db, id, change.over(Details(saved)))
  today = days.today(db, now)
  if model.feature_ids != saved.feature_ids and db.has_begun_building(id, today) {
    fail calls.invalid(
      "Building of {saved.code} has begun, so its features can't change. Add a new model, and retire this one."
    )
  }

  db.models.put(id, model)
  promises.check_kept(db, today)
  Details(model)
}

fn checked_model(db: State, id: Str, details: Details) -> Model {
  for row in db.models.all() {
    if row.key() != id and unicode.name_key(row.value().code) == unicode.name_key(details.code) {
      fail calls.invalid("Another model has the code {row.value().code}.")
    }
  }

  if not details.feature_ids.all(feature_id => db.features.has(feature_id)) {
    fail calls.invalid("One of those features has been removed.")
  }

  // This leaves them in the line's order, and each only once.
  feature_ids = db.features.all().keys().filter(feature_id => details.feature_ids.has(feature_id))
  Model { code: details.code, name: details.name, feature_ids, is_retired: details.is_retired }
}
