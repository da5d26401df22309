// The regions that a paper can circulate in. They come from one list, so that two spellings of a
// place can't hide that two papers share it.
import calls
import unicode
import server/backend { Staff }
import ../share/prefectures { all_of_japan }
import ./records { Name }
import ./state { State }

// The prefectures from north to south, and then the regions abroad.
fn all(db: State) -> List<Text> { all_of_japan() + db.regions_abroad.all().values() }

// Returns the chosen regions once each, in the list's order.
pub fn checked(db: State, chosen: [Text]) -> List<Text> {
  known = all(db)
  if chosen.first_where(region => not known.has(region)) is some(unknown) {
    fail calls.invalid("{unknown} isn't on the list of regions.")
  }

  known.filter(region => chosen.has(region))
}

export query list(_editor: Staff, db: State) -> List<Text> { all(db) }

export mutation add(_editor: Staff, edit db: State, name: Name) {
  key = unicode.name_key(name)
  if all(db).first_where(region => unicode.name_key(region) == key) is some(taken) {
    fail calls.invalid("{taken} is already a region.", field: "name")
  }

  db.regions_abroad.put(key, unicode.trim(name))
}

export mutation remove(_editor: Staff, edit db: State, name: Text) {
  key = unicode.name_key(name)
  region = db.regions_abroad.get(key) else return
  if db.papers.all().values().first_where(paper => paper.reaches(region)) is some(paper) {
    fail calls.invalid("{region} can't be removed while {paper.name} lists it.")
  }

  db.regions_abroad.remove(key)
}
