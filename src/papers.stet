// The client newspapers, and the regions where each circulates.
import calls { Edit }
import unicode
import server/backend { Staff, Tx }
import ./eligibility { is_new_to_readers }
import ./readership { holders_of }
import ./readership_rules
import ./records { Name, Paper, Regions }
import ./regions
import ./saved_rows { has_had }
import ./state { State }
import ./trace_rules
import ./traces { leave_traces }

pub data PaperDetails { name: Name, regions: List<Text>, moving_into: List<Text> = [] }

// Another paper that never gets the same puzzles, and the regions that are the reason.
pub data Neighbor { key id: Text, name: Text, shared: List<Text> }

pub data PaperProfile { key id: Text, details: PaperDetails, neighbors: List<Neighbor> }

fn PaperDetails.new(paper: Paper) -> PaperDetails {
  PaperDetails { name: paper.name, regions: paper.regions, moving_into: paper.moving_into }
}

fn PaperProfile.new(db: State, id: Text, paper: Paper) -> PaperProfile {
  var neighbors = List<Neighbor>()
  for (other_id, other) in db.papers.all().to_list() {
    shared = paper.shared_with(other)
    if other_id != id and not shared.is_empty() {
      neighbors.push(Neighbor { id: other_id, name: other.name, shared })
    }
  }

  PaperProfile { id, details: PaperDetails(paper), neighbors }
}

export query list(_editor: Staff, db: State) -> List<PaperProfile> {
  profiles = db.papers.all().map(row => PaperProfile(db, row.key(), row.value()))
  profiles.sorted_by(paper => unicode.name_key(paper.details.name))
}

export query profile(_editor: Staff, db: State, id: Text) -> PaperProfile {
  PaperProfile(db, id, find(db, id))
}

export mutation add(_editor: Staff, edit db: State, edit tx: Tx, details: PaperDetails) -> Text {
  id = tx.new_id()
  save(edit db, id, details)
  id
}

export mutation update(
  _editor: Staff,
  edit db: State,
  id: Text,
  change: Edit<PaperDetails>,
) -> PaperDetails {
  // No edit frees this paper's puzzles for a paper that shared a region with it.
  claim every number: Int, other: Text {
    if succeeds and has_had(old db, id, number) and readership_rules.overlap(old db, id, other) {
      not is_new_to_readers(db, number, other)
    }
  }

  save(edit db, id, change.over(PaperDetails(find(db, id))))
  PaperDetails(find(db, id))
}

pub fn find(db: State, id: Str) -> Paper {
  db.papers.get(id) else fail calls.not_found("There's no such paper.")
}

pub fn name_of(db: State, id: Str) -> Text {
  db.papers.get(id)?.name else panic("a paper is never deleted")
}

fn save(edit db: State, id: Text, details: PaperDetails) {
  claim if succeeds { trace_rules.remembers_departures(old db, db, id) }
  claim if succeeds { trace_rules.traces_just_departures(old db, db, id) }
  claim if succeeds and readership_rules.holds(old db) { readership_rules.holds(db) }

  for (other_id, other) in db.papers.all().to_list() {
    if other_id != id and unicode.name_key(other.name) == unicode.name_key(details.name) {
      fail calls.invalid("There's already a paper called {other.name}.", field: "name")
    }
  }

  moving_into = details.moving_into.filter(region => not details.regions.has(region))
  paper = Paper {
    name: details.name,
    regions: Regions.of(regions.checked(db, details.regions))
      else fail calls.invalid("Choose at least one region.", field: "regions"),
    moving_into: regions.checked(db, moving_into),
  }

  if db.papers.get(id) is some(saved) {
    // Each puzzle that the paper has now counts for good in the regions that it leaves.
    keys = db.placements.all_with_key(it => it.paper, id).keys()
    leave_traces(edit db, keys, saved.regions.filter(it => not paper.regions.has(it)))
  }

  db.papers.put(id, paper)
  if readership.first_clash(db, id) is some(number) { fail clash_refusal(db, id, number) }
}

fn clash_refusal(db: State, id: Text, number: Int) -> calls.CallError {
  rival_ids = readership.rivals(db, (number, id))
  rivals = holders_of(db, number).filter(it => rival_ids.has(it)).map(it => name_of(db, it))
  advice = "List the new region under “Moving into” instead, to keep them apart from now on."
  calls.invalid(
    "No. {number} has gone to both this paper and {rivals.join(" and ")}, so they can't share a region. {advice}"
  )
}
