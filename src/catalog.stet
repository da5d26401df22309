// The editor's catalog of finished puzzles.
import calls { Edit, Seen }
import fields
import text_search
import time { Date }
import unicode
import extra/data_table { Query, ServerPage }
import server/backend { Staff }
import ../share/ordering { Difficulty }
import ./access
import ./kinds
import ./number_ranges
import ./papers
import ./readership { holders_of }
import ./records { Placement, Puzzle }
import ./state { State }
import ./traces { traces_of }

pub table Standing | label: Str {
  fresh            | "Fresh"
  reusable         | "Reusable"
  retired          | "Retired"
}

pub data Entry {
  key number: Int,
  kind_id: Text,
  kind: Text,
  difficulty: Difficulty,
  standing: Standing,
  paper_count: Int,
}

pub Entry is fields.Fields

pub data Labels { kind_id: Text, difficulty: Difficulty }

fn Entry.new(db: State, number: Int, puzzle: Puzzle) -> Entry {
  paper_count = db.placements.count_under(number)
  Entry {
    number,
    kind_id: puzzle.kind_id,
    kind: kinds.name_of(db, puzzle.kind_id),
    difficulty: puzzle.difficulty,
    standing: if puzzle.is_retired {
      :retired
    } else if paper_count == 0 {
      :fresh
    } else {
      :reusable
    },
    paper_count,
  }
}

fn Entry.fits(self, query: Query) -> Bool {
  query.search_words().all(word => text_search.contains("{@number} {@kind}", word))
    and passes_filter(query, "kind", @kind_id)
    and passes_filter(query, "difficulty", @difficulty.name)
    and passes_filter(query, "standing", @standing.name)
}

fn passes_filter(query: Query, field: Str, value: Str) -> Bool {
  checked = query.filter_values(field)
  checked.is_empty() or checked.has(value)
}

export query list(_editor: Staff, db: State, query: Query) -> ServerPage<Entry> {
  var found = db.puzzles.all().map(row => Entry(db, row.key(), row.value()))
  found.retain(entry => entry.fits(query))
  order = query.order("-number")
  match order.field {
    "kind" => found.sort_by(entry => unicode.name_key(entry.kind))
    "difficulty" => found.sort_by(entry => Int(entry.difficulty))
    "standing" => found.sort_by(entry => Int(entry.standing))
    "paper_count" => found.sort_by(entry => entry.paper_count)
    else => {}  // They're saved in order of their numbers.
  }

  if order.is_descending { found.reverse() }
  query.page_of(found)
}

export query entry(_editor: Staff, db: State, number: Int) -> Entry {
  Entry(db, number, find(db, number))
}

pub data Printing {
  key paper_id: Text,
  paper: Text,
  regions: List<Text>,  // with those where the puzzle has left a trace
  run_number: Int,
  date: Date,
  is_withdrawn: Bool,
}

// Each paper that a puzzle has gone to, earliest date first.
export query printings(editor: Staff, db: State, number: Int) -> List<Printing> {
  found = holders_of(db, number).map(paper_id => {
    Placement { run_number, date, is_withdrawn } = access.editor_pass(db, editor, paper_id)
        .placement(db, number)
      else panic("a placement is saved under its own paper")
    paper = papers.find(db, paper_id)
    traces = traces_of(db, (number, paper_id))
    regions = paper.regions + traces.filter(region => not paper.regions.has(region))
    Printing { paper_id, paper: paper.name, regions, run_number, date, is_withdrawn }
  })

  found.sorted_by(printing => printing.date)
}

// Adds all of the puzzles or none, and returns how many there are.
export mutation add(_editor: Staff, edit db: State, numbers: Text, labels: Labels) -> Int {
  _ = kinds.find(db, labels.kind_id)
  batch = number_ranges.parse(numbers)
  spec start = db
  for number in batch {
    // So no puzzle that has gone out is relabeled.
    invariant every had: Int {
      start.puzzles.row(had) is none or identical(db.puzzles.row(had), start.puzzles.row(had))
    }

    if db.puzzles.has(number) {
      fail calls.invalid("No. {number} is already in the catalog.", field: "numbers")
    }

    db.puzzles.insert(number, Puzzle { kind_id: labels.kind_id, difficulty: labels.difficulty })
  }

  batch.size
}

export mutation relabel(
  _editor: Staff,
  edit db: State,
  number: Int,
  change: Edit<Labels>,
) -> Labels {
  saved = find_unsent(db, number)
  labels = change.over(Labels { kind_id: saved.kind_id, difficulty: saved.difficulty })
  _ = kinds.find(db, labels.kind_id)
  db.puzzles.put(number, Puzzle { ..saved, kind_id: labels.kind_id, difficulty: labels.difficulty })
  labels
}

export mutation set_retired(_editor: Staff, edit db: State, number: Int, is_retired: Bool) {
  db.puzzles.put(number, Puzzle { ..find(db, number), is_retired })
}

export mutation delete(_editor: Staff, edit db: State, seen: Seen<Entry>) {
  number = seen.value.number
  seen.check_unchanged(Entry(db, number, find_unsent(db, number)))
  db.puzzles.remove(number)
}

fn find(db: State, number: Int) -> Puzzle {
  db.puzzles.get(number) else fail calls.not_found("No. {number} isn't in the catalog.")
}

fn find_unsent(db: State, number: Int) -> Puzzle {
  if db.placements.count_under(number) > 0 {
    fail calls.invalid("No. {number} has gone to a paper, so it can only be retired.")
  }

  find(db, number)
}
