// The varieties that growers choose from. Everyone sees them, and planners change them.
import calls { Edit, Seen }
import unicode
import server/backend { Staff, Tx, User }
import ../share/variety { Variety }
import ./state { State }

pub data ListedVariety { key id: Text, variety: Variety }

// In order of their names.
export query list(_user: User, db: State) -> List<ListedVariety> {
  db.varieties.all()
    .map(row => ListedVariety { id: row.key(), variety: row.value() })
    .sorted_by(it => unicode.name_key(it.variety.name))
}

// How many weeks the form for a new variety starts with: as many as the latest one has.
export query usual_harvest_weeks(_: Staff, db: State) -> Int {
  db.varieties.all().values().last()?.crates.size else 8
}

export query to_edit(_: Staff, db: State, id: Text) -> ListedVariety { find(db, id) }

// allow(mass-assignment): a planner sets every field of a variety.
export mutation add(_: Staff, edit db: State, edit tx: Tx, variety: Variety) -> Text {
  id = tx.new_id()
  check_variety(db, id, variety)
  db.varieties.insert(id, variety)
  id
}

// allow(mass-assignment): a planner sets every field of a variety.
export mutation update(_: Staff, edit db: State, id: Text, change: Edit<Variety>) -> Variety {
  variety = change.over(find(db, id).variety)
  check_variety(db, id, variety)
  db.varieties.put(id, variety)
  variety
}

// allow(mass-assignment): what was seen is only compared.
export mutation delete(_: Staff, edit db: State, seen: Seen<ListedVariety>) {
  id = seen.value.id
  seen.check_unchanged(find(db, id))
  in_use = db.count_blocks_of_variety(id)
  if in_use > 0 {
    fail calls.invalid(
      "This variety can't be deleted, since {in_use.with_noun("block has", "blocks have")} it."
    )
  }

  db.varieties.remove(id)
}

fn find(db: State, id: Str) -> ListedVariety {
  variety = db.varieties.get(id) else fail calls.not_found("That variety has been deleted.")
  ListedVariety { id, variety }
}

fn check_variety(db: State, id: Str, variety: Variety) {
  if variety.crates.all(crates => crates == 0) {
    fail calls.invalid("Enter some crates for at least one week.")
  }

  name_key = unicode.name_key(variety.name)
  for row in db.varieties.all() {
    if row.key() != id and unicode.name_key(row.value().name) == name_key {
      fail calls.invalid("There's already a variety with that name.", field: "name")
    }
  }
}
