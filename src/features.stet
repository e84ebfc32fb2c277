// The features that slow a station down, and their limits. Only a planner changes them.
import calls
import fields
import unicode
import server/backend { Staff, Tx, User }
import ../share/limits { Limit }
import ./state { Feature, State }

pub type FeatureName = state.FeatureName

// The page has this many colors that can be told apart.
const max_features = 12

pub data ListedFeature { key id: Text, name: FeatureName, color: Int, limit: Limit }

// A feature as it's shown beside a model or a unit.
pub data Tag { key id: Text, name: Text, color: Int }

pub Tag is fields.Fields

pub fn tags(db: State, ids: [Text]) -> List<Tag> {
  ids.map(id => {
    feature = db.features.get(id) else panic("a model's features exist")
    Tag { id, name: feature.name, color: feature.color }
  })
}

export query list(_: User, db: State) -> List<ListedFeature> {
  db.features.all().map(row => {
    Feature { name, color, limit } = row.value()
    ListedFeature { id: row.key(), name, color, limit }
  })
}

export mutation add(
  _: Staff,
  edit db: State,
  edit tx: Tx,
  name: FeatureName,
  limit: Limit,
) -> Text {
  check_name_is_free(db, name)
  feature = Feature { name, color: unused_color(db), limit }
  id = tx.new_id()
  db.features.insert(id, feature)
  id
}

fn unused_color(db: State) -> Int {
  used = db.features.all().map(row => row.value().color)
  for color in 1..=max_features {
    if not used.has(color) { return color }
  }

  fail calls.invalid("A line can have at most {max_features} features.")
}

fn check_name_is_free(db: State, name: Str) {
  for row in db.features.all() {
    if unicode.name_key(row.value().name) == unicode.name_key(name) {
      fail calls.invalid("There's already a feature with that name.", field: "name")
    }
  }
}
