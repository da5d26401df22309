// The kinds of puzzle that the publisher offers, such as sudoku.
import calls { Edit }
import unicode
import server/backend { Staff, Tx, User }
import ./records { Kind, Name, Reserve }
import ./state { State }

pub data KindDetails { name: Name, reserve: Reserve }
pub data KindOption { key id: Text, name: Text }

// Clients need the names to order by. How the stock stands is only for editors.
export query list(_user: User, db: State) -> List<KindOption> {
  offered = db.kinds.all().map(row => KindOption { id: row.key(), name: row.value().name })
  offered.sorted_by(kind => unicode.name_key(kind.name))
}

export mutation add(_editor: Staff, edit db: State, edit tx: Tx, details: KindDetails) -> Text {
  id = tx.new_id()
  save(edit db, id, details)
  id
}

export mutation update(
  _editor: Staff,
  edit db: State,
  id: Text,
  change: Edit<KindDetails>,
) -> KindDetails {
  Kind { name, reserve } = find(db, id)
  details = change.over(KindDetails { name, reserve })
  save(edit db, id, details)
  details
}

pub fn find(db: State, id: Str) -> Kind {
  db.kinds.get(id) else fail calls.not_found("There's no such kind of puzzle.")
}

pub fn name_of(db: State, id: Str) -> Text {
  db.kinds.get(id)?.name else panic("a kind is never deleted")
}

fn save(edit db: State, id: Str, details: KindDetails) {
  for (other_id, other) in db.kinds.all().to_list() {
    if other_id != id and unicode.name_key(other.name) == unicode.name_key(details.name) {
      fail calls.invalid("There's already a kind called {other.name}.", field: "name")
    }
  }

  db.kinds.put(id, Kind { name: details.name, reserve: details.reserve })
}
