// The main rule: no puzzle goes to two papers that share a region.
import ./state { PlacementKey, State }

// The rule as the brief puts it. This calls nothing that the server runs, so a slip in the code
// below can't weaken it. `State.invariants` proves that every change keeps it true.
pub spec fn holds(db: State) -> Bool {
  every number: Int, one: Text, other: Text { not is_breach(db, number, one, other) }
}

spec fn is_breach(db: State, number: Int, one: Text, other: Text) -> Bool {
  one != other
    and db.placements.row((number, one)) is not none
    and db.placements.row((number, other)) is not none
    and overlap(db, one, other)
}

// Whether this paper shares a region with no other that has the puzzle.
pub spec fn is_clear(db: State, key: PlacementKey) -> Bool {
  every other: Text {
    other == key.1 or db.placements.row((key.0, other)) is none or not overlap(db, key.1, other)
  }
}

pub spec fn overlap(db: State, one: Text, other: Text) -> Bool {
  any region: Text {
    circulates_in(db, one, region) and circulates_in(db, other, region)
  }
}

spec fn circulates_in(db: State, paper_id: Text, region: Text) -> Bool {
  db.papers.row(paper_id) is some(paper) and paper.regions.has(region)
}

// These three are the same, but also count the regions that a paper is moving into. They apply when
// a puzzle goes out, and not to those that papers already have.
pub spec fn will_be_clear(db: State, key: PlacementKey) -> Bool {
  every other: Text {
    other == key.1
      or db.placements.row((key.0, other)) is none
      or not will_overlap(db, key.1, other)
  }
}

pub spec fn will_overlap(db: State, one: Text, other: Text) -> Bool {
  any region: Text {
    will_circulate_in(db, one, region) and will_circulate_in(db, other, region)
  }
}

spec fn will_circulate_in(db: State, paper_id: Text, region: Text) -> Bool {
  db.papers.row(paper_id) is some(paper)
    and (paper.regions.has(region) or paper.moving_into.has(region))
}

pub proof fn holds_on_a_new_server() { claim holds(State {}) }

pub fn share_a_region(db: State, one_id: Text, other_id: Text) -> Bool {
  claim result == overlap(db, one_id, other_id)

  one = db.papers.get(one_id) else return false
  other = db.papers.get(other_id) else return false
  one.regions.any(region => other.regions.has(region))
}

pub fn is_kept_apart(db: State, key: PlacementKey) -> Bool {
  claim result == is_clear(db, key)

  holders = db.placements.all().under(key.0).keys()
  holders.all(other => other.1 == key.1 or not share_a_region(db, key.1, other.1))
}

pub fn will_share_a_region(db: State, one_id: Text, other_id: Text) -> Bool {
  claim result == will_overlap(db, one_id, other_id)

  one = db.papers.get(one_id) else return false
  other = db.papers.get(other_id) else return false
  one.regions.any(region => other.reaches(region))
    or one.moving_into.any(region => other.reaches(region))
}

pub fn will_be_kept_apart(db: State, key: PlacementKey) -> Bool {
  claim result == will_be_clear(db, key)

  holders = db.placements.all().under(key.0).keys()
  holders.all(other => other.1 == key.1 or not will_share_a_region(db, key.1, other.1))
}

// Returns the number of a puzzle that this paper has in common with one that shares a region.
pub fn first_clash(db: State, paper_id: Text) -> Int? {
  claim if result is none {
    every number: Int, other: Text { not is_breach(db, number, paper_id, other) }
  }

  claim if result is some(number) {
    any other: Text { is_breach(db, number, paper_id, other) }
  }

  keys = db.placements.all_with_key(it => it.paper, paper_id).keys()
  keys.first_where(key => not is_kept_apart(db, key))?.0
}

pub fn are_all_kept_apart(db: State) -> Bool {
  claim if result { holds(db) }

  db.placements.all().keys().all(key => is_kept_apart(db, key))
}
