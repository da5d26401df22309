// Looks up who has had a puzzle and who shares readers. Each lookup is proved against
// readership_rules.stet or saved_rows.stet.
import ./readership_rules {
  holds, is_breach, is_clear, is_clear_counting_moves, is_rival, lists_a_trace_of, overlap,
  overlap_counting_moves,
}
import ./saved_rows { are_holders, is_moving_into, reaches }
import ./state { PlacementKey, State }
import ./traces { has_trace_among, tracers_of }

// The ids of the papers that a puzzle has gone to.
pub fn holders_of(db: State, number: Int) -> List<Text> {
  claim are_holders(db, number, result)

  db.placements.all().under(number).keys().map(key => key.1)
}

// The numbers of the puzzles that have gone to a paper.
pub fn puzzles_of(db: State, paper_id: Text) -> List<Int> {
  claim every number: Int {
    result.has(number) == (db.placements.row((number, paper_id)) is not none)
  }

  db.placements.all_with_key(it => it.paper, paper_id).keys().map(key => key.0)
}

// The regions that a paper is moving into.
pub fn moves_of(db: State, paper_id: Text) -> List<Text> {
  claim every region: Text { result.has(region) == is_moving_into(db, paper_id, region) }

  db.papers.get(paper_id)?.moving_into else []
}

// The regions that a paper lists or is moving into.
pub fn reach_of(db: State, paper_id: Text) -> List<Text> {
  claim every region: Text { result.has(region) == reaches(db, paper_id, region) }

  paper = db.papers.get(paper_id) else return []
  paper.regions + paper.moving_into
}

// ## The regions that papers list

pub fn is_kept_apart(db: State, key: PlacementKey) -> Bool {
  claim result == is_clear(db, key)
  claim if is_clear_counting_moves(db, key) { result }

  rivals(db, key).is_empty()
}

pub fn are_all_kept_apart(db: State) -> Bool {
  claim if result { holds(db) }

  db.placements.all().keys().all(key => is_kept_apart(db, key))
}

// Returns the number of a puzzle that this paper has, and that another has had in one of its
// regions.
pub fn first_clash(db: State, paper_id: Text) -> Int? {
  claim if result is none {
    every number: Int, other: Text { not is_breach(db, number, paper_id, other) }
  }

  claim if result is some(number) {
    any other: Text { is_breach(db, number, paper_id, other) }
  }

  keys = db.placements.all_with_key(it => it.paper, paper_id).keys()
  keys.first_where(key => not is_kept_apart(db, key))?.0
}

// The ids of the other papers that have had the puzzle in a region that this one lists. One that
// has left such a region and is in another comes twice.
pub fn rivals(db: State, key: PlacementKey) -> List<Text> {
  claim every other: Text { result.has(other) == is_rival(db, key, other) }

  (number, paper_id) = key
  are_there = holders_of(db, number)
    .filter(other => other != paper_id and share_a_region(db, paper_id, other))
  were_there = tracers_of(db, number)
    .filter(other => other != paper_id and lists_a_region_traced_by(db, key, other))
  are_there + were_there
}

fn share_a_region(db: State, one_id: Text, other_id: Text) -> Bool {
  claim result == overlap(db, one_id, other_id)

  one = db.papers.get(one_id) else return false
  other = db.papers.get(other_id) else return false
  one.regions.any(region => other.regions.has(region))
}

// Whether this paper lists a region where the puzzle has left a trace with the other.
fn lists_a_region_traced_by(db: State, key: PlacementKey, other: Text) -> Bool {
  claim result == lists_a_trace_of(db, key, other)

  paper = db.papers.get(key.1) else return false
  has_trace_among(db, (key.0, other), paper.regions)
}

// ## Counting moves

pub fn is_kept_apart_counting_moves(db: State, key: PlacementKey) -> Bool {
  claim result == is_clear_counting_moves(db, key)

  (number, paper_id) = key
  reach = reach_of(db, paper_id)
  holders_of(db, number)
      .all(other => other == paper_id or not share_a_region_counting_moves(db, paper_id, other))
    and tracers_of(db, number)
      .all(other => other == paper_id or not has_trace_among(db, (number, other), reach))
}

pub fn share_a_region_counting_moves(db: State, one_id: Text, other_id: Text) -> Bool {
  claim result == overlap_counting_moves(db, one_id, other_id)

  one = db.papers.get(one_id) else return false
  other = db.papers.get(other_id) else return false
  one.regions.any(region => other.reaches(region))
    or one.moving_into.any(region => other.reaches(region))
}

// The papers that one paper's readers may see, which include itself, and where those readers are.
pub data Readers { paper_ids: List<Text>, regions: List<Text> }

pub fn Readers.new(db: State, paper_id: Text) -> Readers {
  claim every id: Text {
    result.paper_ids.has(id) == (id == paper_id or overlap_counting_moves(db, paper_id, id))
  }

  claim every region: Text { result.regions.has(region) == reaches(db, paper_id, region) }

  neighbors = db.papers.all()
    .keys()
    .filter(id => id != paper_id and share_a_region_counting_moves(db, paper_id, id))
  Readers { paper_ids: neighbors + [paper_id], regions: reach_of(db, paper_id) }
}
