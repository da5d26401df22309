// The regions that a paper can circulate in. They come from one list, so that two spellings of a
// place can't hide that two papers share it.
import calls
import unicode
import server/backend { Staff }
import ../share/prefectures { Prefecture, all_of_japan }
import ./records { Name }
import ./saved_rows { is_traced_in }
import ./state { State }
import ./traces { traces_of }

// The prefectures from north to south, and then the regions abroad.
fn all(db: State) -> List<Text> { all_of_japan() + db.regions_abroad.all().values() }

// Returns the chosen regions once each, in the list's order.
pub fn checked(db: State, chosen: [Text]) -> List<Text> {
  known = all(db)
  if chosen.first_where(region => not known.has(region)) is some(unknown) {
    fail calls.invalid("{unknown} isn't on the list of regions.")
  }

  known.filter(region => chosen.has(region))
}

export query list(_editor: Staff, db: State) -> List<Text> { all(db) }

export mutation add(_editor: Staff, edit db: State, name: Name) {
  if ["Japan", "all of Japan", "日本", "全国"].any(it => place_key(it) == place_key(name)) {
    fail calls.invalid("For a national paper, choose all of Japan on its form.", field: "name")
  }

  if also_called(db, name) is some(taken) {
    fail calls.invalid("{taken} is already a region.", field: "name")
  }

  db.regions_abroad.put(unicode.name_key(name), unicode.trim(name))
}

export mutation remove(_editor: Staff, edit db: State, name: Text) {
  // It could otherwise come back under another spelling, and be sent the same puzzles.
  claim if succeeds and (old db).regions_abroad.row(unicode.name_key(name)) is some(removed) {
    every number: Int { not is_traced_in(db, number, removed) }
  }

  key = unicode.name_key(name)
  region = db.regions_abroad.get(key) else return
  if db.papers.all().values().first_where(paper => paper.reaches(region)) is some(paper) {
    fail calls.invalid("{region} can't be removed while {paper.name} lists it.")
  }

  traced = db.traces.all().keys().first_where(it => traces_of(db, it).has(region))
  if traced is some((number, _)) {
    fail calls.invalid("{region} can't be removed, since No. {number} has gone there.")
  }

  db.regions_abroad.remove(key)
}

// As in "Osaka-fu" or "大阪府".
const prefecture_endings: List<Text> = ["", "prefecture", "to", "fu", "ken", "都", "府", "県"]

// Returns the region that this is another name for.
fn also_called(db: State, name: Str) -> Text? {
  key = place_key(name)
  for prefecture in Prefecture.all {
    ending = key.strip_prefix(place_key(prefecture.label)) else key.strip_prefix(prefecture.kanji)
    if ending is some(rest) and prefecture_endings.has(rest) { return prefecture.label }
  }

  db.regions_abroad.all().values().first_where(region => place_key(region) == key)
}

// Leaves out case, width, accents, spaces and punctuation. The marks on kana stay, since they tell
// パリ from バリ.
fn place_key(name: Str) -> Text {
  var key = ""
  for char in unicode.lower(unicode.nfkd(unicode.name_key(name))).chars {
    is_accent = char is '\u{300}'..='\u{36f}'
    is_mark = unicode.mark_category(char) is not none and not is_accent
    if unicode.is_letter(char) or unicode.is_digit(char) or is_mark { key.push_char(char) }
  }

  key
}
