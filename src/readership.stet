// The main rule: no puzzle goes to a region where another paper has had it, even if that paper has
// since left. For that, a puzzle leaves a *trace* in each region that its paper leaves while it has
// the puzzle, or is moving into when it gets it.
import ./saved_rows { has_had }
import ./state { PlacementKey, State }

// This calls nothing that the server runs, so a slip in the code below can't weaken it.
// `State.invariants` proves that every change keeps it true.
pub spec fn holds(db: State) -> Bool {
  every number: Int, one: Text, other: Text { not is_breach(db, number, one, other) }
}

spec fn is_breach(db: State, number: Int, one: Text, other: Text) -> Bool {
  db.placements.row((number, one)) is not none and is_rival(db, (number, one), other)
}

// Whether no other paper has had the puzzle in a region that this one lists.
pub spec fn is_clear(db: State, key: PlacementKey) -> Bool {
  every other: Text { not is_rival(db, key, other) }
}

spec fn is_rival(db: State, key: PlacementKey, other: Text) -> Bool {
  is_there = db.placements.row((key.0, other)) is not none and overlap(db, key.1, other)
  other != key.1 and (is_there or lists_a_trace_of(db, key, other))
}

spec fn lists_a_trace_of(db: State, key: PlacementKey, other: Text) -> Bool {
  any region: Text {
    circulates_in(db, key.1, region) and has_trace(db, (key.0, other), region)
  }
}

// Whether the puzzle has left a trace in the region with this paper.
pub spec fn has_trace(db: State, key: PlacementKey, region: Text) -> Bool {
  db.traces.row(key) is some(regions) and regions.has(region)
}

// Whether it has with any paper.
pub spec fn is_traced_in(db: State, number: Int, region: Text) -> Bool {
  any paper_id: Text { has_trace(db, (number, paper_id), region) }
}

// Whether each region that the paper's puzzles had gone to before a change still counts after it.
pub spec fn remembers_departures(before: State, after: State, paper_id: Text) -> Bool {
  every number: Int, region: Text {
    if before.placements.row((number, paper_id)) is not none
        and circulates_in(before, paper_id, region) {
      circulates_in(after, paper_id, region) or has_trace(after, (number, paper_id), region)
    }
  }
}

// A change adds traces only to the paper's own puzzles, and only in regions that it leaves.
pub spec fn traces_just_departures(before: State, after: State, paper_id: Text) -> Bool {
  after.papers.row(paper_id) is not none and every key: PlacementKey {
    identical(after.traces.row(key), before.traces.row(key))
      or (key.1 == paper_id
        and before.placements.row(key) is not none
        and after.placements.row(key) is not none
        and every region: Text {
          has_trace(after, key, region)
            == (has_trace(before, key, region)
              or (circulates_in(before, paper_id, region)
                and not circulates_in(after, paper_id, region)))
        })
  }
}

// Whether the puzzle counts for good in each region that its paper is moving into.
pub spec fn remembers_move(db: State, key: PlacementKey) -> Bool {
  every region: Text {
    if is_moving_into(db, key.1, region) { has_trace(db, key, region) }
  }
}

// Each puzzle that goes out in a change gains just those regions, and no other gains or loses any.
pub spec fn traces_just_moves(before: State, after: State) -> Bool {
  every key: PlacementKey {
    if before.placements.row(key) is none and after.placements.row(key) is not none {
      (before.traces.row(key) is none or after.traces.row(key) is not none) and every region: Text {
        has_trace(after, key, region)
          == (has_trace(before, key, region) or is_moving_into(after, key.1, region))
      }
    } else {
      identical(after.traces.row(key), before.traces.row(key))
    }
  }
}

pub spec fn is_moving_into(db: State, paper_id: Text, region: Text) -> Bool {
  db.papers.row(paper_id) is some(paper) and paper.moving_into.has(region)
}

pub spec fn overlap(db: State, one: Text, other: Text) -> Bool {
  any region: Text {
    circulates_in(db, one, region) and circulates_in(db, other, region)
  }
}

pub spec fn circulates_in(db: State, paper_id: Text, region: Text) -> Bool {
  db.papers.row(paper_id) is some(paper) and paper.regions.has(region)
}

// These three are the same, but also count the regions that a paper is moving into. They apply when
// a puzzle goes out, and not to those that papers already have.
pub spec fn will_be_clear(db: State, key: PlacementKey) -> Bool {
  has_no_neighbor = every other: Text {
    other == key.1
      or db.placements.row((key.0, other)) is none
      or not will_overlap(db, key.1, other)
  }

  has_no_neighbor and every other: Text, region: Text {
    // Once a puzzle has gone out, it counts where its own paper is moving.
    (other == key.1 and db.placements.row(key) is not none)
      or not (will_circulate_in(db, key.1, region) and has_trace(db, (key.0, other), region))
  }
}

pub spec fn will_overlap(db: State, one: Text, other: Text) -> Bool {
  any region: Text {
    will_circulate_in(db, one, region) and will_circulate_in(db, other, region)
  }
}

pub spec fn will_circulate_in(db: State, paper_id: Text, region: Text) -> Bool {
  db.papers.row(paper_id) is some(paper)
    and (paper.regions.has(region) or paper.moving_into.has(region))
}

pub proof fn holds_on_a_new_server() { claim holds(State {}) }

// A change keeps the rule if it leaves the papers alone, and each puzzle that it gives out is
// clear.
pub proof fn stays_true(before: State, after: State) {
  require identical(before.papers, after.papers) and traces_just_moves(before, after)
  require every key: PlacementKey {
    after.placements.row(key) is none
      or before.placements.row(key) is not none
      or will_be_clear(after, key)
  }

  claim if holds(before) { holds(after) }
}

// The harm to rule out is that a region's readers get a puzzle from a paper that's moving in, and
// again from another, wherever the first is by then. `State.rules` has each premise, and lets no
// puzzle go out unless it `will_be_clear`.
pub proof fn stays_out(went: State, later: State, key: PlacementKey, region: Text, other: Text) {
  require is_moving_into(went, key.1, region) and remembers_move(went, key)
  require every it: Text { not has_trace(went, key, it) or has_trace(later, key, it) }
  require other != key.1 and will_circulate_in(later, other, region)
  claim not will_be_clear(later, (key.0, other))
}

fn share_a_region(db: State, one_id: Text, other_id: Text) -> Bool {
  claim result == overlap(db, one_id, other_id)

  one = db.papers.get(one_id) else return false
  other = db.papers.get(other_id) else return false
  one.regions.any(region => other.regions.has(region))
}

// The ids of the papers that a puzzle has gone to.
pub fn holders_of(db: State, number: Int) -> List<Text> {
  claim are_holders(db, number, result)

  db.placements.all().under(number).keys().map(key => key.1)
}

pub spec fn are_holders(db: State, number: Int, paper_ids: [Text]) -> Bool {
  every id: Text { paper_ids.has(id) == has_had(db, id, number) }
}

// The numbers of the puzzles that have gone to a paper.
pub fn puzzles_of(db: State, paper_id: Text) -> List<Int> {
  claim every number: Int {
    result.has(number) == (db.placements.row((number, paper_id)) is not none)
  }

  db.placements.all_with_key(it => it.paper, paper_id).keys().map(key => key.0)
}

// Each of these puzzles counts as having gone to these regions with its paper, for good.
pub fn leave_traces(edit db: State, keys: [PlacementKey], regions: [Text]) {
  claim have_gained(old db, db, keys, regions)

  if regions.is_empty() { return }
  spec start = db
  for done, key in keys {
    invariant have_gained(start, db, keys[..done], regions)

    earlier = traces_of(db, key)
    db.traces.put(key, earlier + regions.filter(region => not earlier.has(region)))
  }
}

spec fn have_gained(before: State, after: State, keys: [PlacementKey], regions: [Text]) -> Bool {
  every key: PlacementKey {
    if keys.has(key) {
      (before.traces.row(key) is none or after.traces.row(key) is not none) and every region: Text {
        has_trace(after, key, region) == (has_trace(before, key, region) or regions.has(region))
      }
    } else {
      identical(after.traces.row(key), before.traces.row(key))
    }
  }
}

// The regions where the puzzle has left a trace with this paper.
pub fn traces_of(db: State, key: PlacementKey) -> List<Text> {
  claim every region: Text { result.has(region) == has_trace(db, key, region) }

  db.traces.get(key) else []
}

// The regions where it has with any paper.
pub fn all_traces_of(db: State, number: Int) -> List<Text> {
  claim every region: Text { result.has(region) == is_traced_in(db, number, region) }

  tracers_of(db, number).flat_map(paper_id => traces_of(db, (number, paper_id)))
}

// The ids of the papers with which the puzzle has left a trace.
pub fn tracers_of(db: State, number: Int) -> List<Text> {
  claim every id: Text { result.has(id) == (db.traces.row((number, id)) is not none) }

  db.traces.all().under(number).keys().map(key => key.1)
}

// The ids of the other papers that have had the puzzle in a region that this one lists. One that
// has left such a region and is in another comes twice.
pub fn rivals(db: State, key: PlacementKey) -> List<Text> {
  claim every other: Text { result.has(other) == is_rival(db, key, other) }

  (number, paper_id) = key
  are_there = holders_of(db, number)
    .filter(other => other != paper_id and share_a_region(db, paper_id, other))
  were_there = tracers_of(db, number).filter(other => other != paper_id and follows(db, key, other))
  are_there + were_there
}

fn follows(db: State, key: PlacementKey, other: Text) -> Bool {
  claim result == lists_a_trace_of(db, key, other)

  paper = db.papers.get(key.1) else return false
  traces_of(db, (key.0, other)).any(region => paper.regions.has(region))
}

pub fn is_kept_apart(db: State, key: PlacementKey) -> Bool {
  claim result == is_clear(db, key)
  claim if will_be_clear(db, key) { result }

  rivals(db, key).is_empty()
}

// The regions that a paper is moving into.
pub fn moves_of(db: State, paper_id: Text) -> List<Text> {
  claim every region: Text { result.has(region) == is_moving_into(db, paper_id, region) }

  db.papers.get(paper_id)?.moving_into else []
}

// The regions that a paper lists or is moving into.
pub fn reach_of(db: State, paper_id: Text) -> List<Text> {
  claim every region: Text {
    result.has(region) == will_circulate_in(db, paper_id, region)
  }

  paper = db.papers.get(paper_id) else return []
  paper.regions + paper.moving_into
}

pub fn will_share_a_region(db: State, one_id: Text, other_id: Text) -> Bool {
  claim result == will_overlap(db, one_id, other_id)

  one = db.papers.get(one_id) else return false
  other = db.papers.get(other_id) else return false
  one.regions.any(region => other.reaches(region))
    or one.moving_into.any(region => other.reaches(region))
}

pub fn will_be_kept_apart(db: State, key: PlacementKey) -> Bool {
  claim result == will_be_clear(db, key)

  holders = db.placements.all().under(key.0).keys()
  tracers = tracers_of(db, key.0).filter(other => other != key.1 or not db.placements.has(key))
  reach = reach_of(db, key.1)
  holders.all(other => other.1 == key.1 or not will_share_a_region(db, key.1, other.1))
    and tracers.all(other => not traces_of(db, (key.0, other)).any(region => reach.has(region)))
}

// Returns the number of a puzzle that this paper has, and that another has had in one of its
// regions.
pub fn first_clash(db: State, paper_id: Text) -> Int? {
  claim if result is none {
    every number: Int, other: Text { not is_breach(db, number, paper_id, other) }
  }

  claim if result is some(number) {
    any other: Text { is_breach(db, number, paper_id, other) }
  }

  keys = db.placements.all_with_key(it => it.paper, paper_id).keys()
  keys.first_where(key => not is_kept_apart(db, key))?.0
}

pub fn are_all_kept_apart(db: State) -> Bool {
  claim if result { holds(db) }

  db.placements.all().keys().all(key => is_kept_apart(db, key))
}

// The papers that one paper's readers may see, which include itself, and where those readers are.
pub data Readers { paper_ids: List<Text>, regions: List<Text> }

pub fn Readers.new(db: State, paper_id: Text) -> Readers {
  claim every id: Text {
    result.paper_ids.has(id) == (id == paper_id or will_overlap(db, paper_id, id))
  }

  claim every region: Text {
    result.regions.has(region) == will_circulate_in(db, paper_id, region)
  }

  neighbors =
    db.papers.all().keys().filter(id => id != paper_id and will_share_a_region(db, paper_id, id))
  Readers { paper_ids: neighbors + [paper_id], regions: reach_of(db, paper_id) }
}
