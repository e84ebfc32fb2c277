// Features and models for trying the app out. It has no orders, since those would be promises that
// nobody made.
import calls
import server/backend { Staff, Tx }
import ../share/limits { Limit }
import ../share/timeline { Timeline }
import ./line
import ./state { Feature, FeatureName, Model, ModelCode, ModelName, State }

export mutation load(_: Staff, edit db: State, edit tx: Tx) {
  claim if succeeds and line.is_sound(old db) { line.is_sound(db) } by {
    line.light_change_is_sound(old db, db)
  }

  if db.features.size() > 0 or db.models.size() > 0 {
    fail calls.invalid("The example can only be loaded into a line with no features or models.")
  }

  ice = add_feature(edit db, edit tx, "Ice maker", Limit { most: 2, span: 5 })
  water = add_feature(edit db, edit tx, "Water dispenser", Limit { most: 1, span: 3 })
  screen = add_feature(edit db, edit tx, "Touchscreen", Limit { most: 1, span: 6 })
  steel = add_feature(edit db, edit tx, "Stainless doors", Limit { most: 3, span: 4 })

  add_model(edit db, edit tx, "TF18", "Top freezer, 18 cu ft", [])
  add_model(edit db, edit tx, "TF21", "Top freezer, 21 cu ft", [ice])
  add_model(edit db, edit tx, "BF20", "Bottom freezer, 20 cu ft", [steel])
  add_model(edit db, edit tx, "SS25", "Side by side, 25 cu ft", [ice, water])
  add_model(edit db, edit tx, "FD26", "French door, 26 cu ft", [water, steel])
  add_model(edit db, edit tx, "FD29", "Smart French door, 29 cu ft", [ice, water, screen, steel])
}

fn add_feature(edit db: State, edit tx: Tx, name: FeatureName, limit: Limit) -> Text {
  (id, color) = (tx.new_id(), db.features.size() + 1)
  db.features.insert(id, Feature { name, color, limits: Timeline { first: limit } })
  id
}

fn add_model(
  edit db: State,
  edit tx: Tx,
  code: ModelCode,
  name: ModelName,
  feature_ids: List<Text>,
) {
  db.models.insert(tx.new_id(), Model { code, name, feature_ids, is_retired: false })
}
