// What the server saves, and the rules that it follows. Rows are held in memory, and each change is
// synced to a log on disk before the reply is sent.
import time { Date }
import server/members
import server/private_rows { Private }
import server/saved_state
import server/store
import ../share/ordering { Slot, tokyo_date }
import ./notice_mail { Letter }
import ./placing
import ./readership { circulates_in }
import ./records { Kind, Notice, Paper, Placement, Puzzle, Run }
import ./revisions
import ./roles { Role }

// A form shows the message that follows each `where`.
pub type UserName = Text
  where not it.is_blank() and it.char_count() <= 100, "Enter a name of up to 100 characters."

// The paper's id and the run's number. Each paper's runs are numbered from 1, so that the numbers
// say nothing about other papers' orders.
pub type RunKey = (Text, Int)

// The puzzle's number and the paper's id, so a paper has no room for the same puzzle twice.
pub type PlacementKey = (Int, Text)

pub data PlacementIndexes {
  paper: store.Index<Text>,
  slot: store.Index<(Text, Int, Date)>,
  withdrawn_from: store.Index<(Text, Int, Date)>,
}

pub PlacementIndexes is store.Indexes<PlacementKey, Private<Placement>> {
  fn add_keys(edit self, key: PlacementKey, stored: Private<Placement>) {
    Placement { run_number, date, is_withdrawn } = stored.read_for_index(@slot)
    @paper.add(key.1)
    if is_withdrawn {
      @withdrawn_from.add((key.1, run_number, date))
    } else {
      @slot.add_unique((key.1, run_number, date))  // A date has at most one puzzle.
    }
  }
}

// The paper's id, the date that was changed, and a number that counts that date's notices from 1.
pub type NoticeKey = (Text, Date, Int)

pub data NoticeIndexes { open: store.Index<Text>, about: store.Index<(Text, Date)> }

pub NoticeIndexes is store.Indexes<NoticeKey, Private<Notice>> {
  fn add_keys(edit self, key: NoticeKey, stored: Private<Notice>) {
    @about.add((key.0, key.1))
    if stored.read_for_index(@open).is_open { @open.add(key.0) }
  }
}

// The owner of a private row is its paper.
pub type State {
  pub names: store.Table<Text, UserName> = store.Table(),       // by user id
  pub employers: store.Table<Text, Text> = store.Table(),       // each client's paper, by user id
  pub kinds: store.Table<Text, Kind> = store.Table(),           // by id
  pub puzzles: store.Table<Int, Puzzle> = store.Table(),        // by number
  pub regions_abroad: store.Table<Text, Text> = store.Table(),  // names, by `unicode.name_key`
  pub papers: store.Table<Text, Paper> = store.Table(),         // by id
  pub runs: store.Table<RunKey, Private<Run>> = store.Table(),
  pub placements: store.Table<PlacementKey, Private<Placement>, store.InMemory, PlacementIndexes> =
    store.Table(),

  // The regions that a puzzle has gone to for good with a paper. The paper left them while it had
  // the puzzle, or was moving into them when it got it.
  pub traces: store.Table<PlacementKey, List<Text>> = store.Table(),

  pub notices: store.Table<NoticeKey, Private<Notice>, store.InMemory, NoticeIndexes> =
    store.Table(),

  // The withdrawn puzzles that their papers knew not to print. They're no reason to check another
  // paper's date, but still count for everything else.
  pub known_in_time: store.Table<PlacementKey, ()> = store.Table(),

  // The mails that are waiting for an earlier one, by the client's id and then oldest first.
  pub waiting_letters: store.Table<(Text, Int), Letter> = store.Table(),
}

// `traces` is stored under its first name, so that earlier data still opens.
pub State is store.Tables { traces as "regions_left" }

pub const database = saved_state.Database<State>.new()

// Users sign in with an email address that they've shown is theirs. Their session is in a cookie.
pub const store_options: saved_state.Options = saved_state.Options {
  members: members.Options {
    token_transport: :cookie,
    names: :confirmed_emails,
    // So that an admin who leaves can be removed by another. Any admin can then demote or disable
    // the rest, so say that in your README.
    top_role: Role.admin.rank(),
  },
}

pub State is saved_state.Stored {
  keeps_members = true
  keeps_jobs = true
  staff_role = Role.editor.rank()  // The lowest rank for an export that takes `Staff`.

  // This runs after every change, whichever mutation, job or sign-up made it. If a rule is broken,
  // nothing is saved. Each `proved require` shows that no mutation can break the rule above it.
  fn rules(before: State, after: State, edit tx: saved_state.Tx) {
    State {
      names,
      employers,
      kinds,
      puzzles,
      regions_abroad,
      papers,
      runs,
      placements,
      traces,
      notices,
      known_in_time,
      waiting_letters,
    } = after

    is_editor = tx.role >= Role.editor.rank()
    own_paper = before.employers.get(tx.user_id)
    today = tokyo_date(tx.now)

    only_own_name = names.all_changes(before.names, (user_id, _, _) => user_id == tx.user_id)
    tx.guard_rule("only an editor sets someone else's name", is_editor or only_own_name)

    is_desk_untouched = employers.all_changes(before.employers, (_, _, _) => false)
      and kinds.all_changes(before.kinds, (_, _, _) => false)
      and puzzles.all_changes(before.puzzles, (_, _, _) => false)
      and regions_abroad.all_changes(before.regions_abroad, (_, _, _) => false)
      and papers.all_changes(before.papers, (_, _, _) => false)
      and placements.all_changes(before.placements, (_, old_row, _) => old_row is not none)
      and traces.all_changes(before.traces, (_, _, _) => false)
      and known_in_time.all_changes(before.known_in_time, (key, _, _) => own_paper == key.1)
      and waiting_letters.all_changes(before.waiting_letters, (_, _, letter) => letter is none)
      and notices.all_changes(
        before.notices,
        (key, old_row, _) => old_row is not none and own_paper == key.0,
      )
    kept_desk =
      tx.keeps_rule("only an editor keeps the desk's records", is_editor or is_desk_untouched)
    proved require kept_desk

    only_own_orders = runs.all_changes(before.runs, (key, old_row, new_row) => {
      own_paper == key.0
        and (opened(new_row)?.status is some(:waiting | :canceled)
          or opened(old_row)?.status is some(:confirmed))
    })

    kept_orders = tx.keeps_rule(
      "a client only orders, cancels and drops for their own paper",
      is_editor or only_own_orders,
    )
    proved require kept_orders

    is_decided_once = runs.all_changes(before.runs, (_, old_row, new_row) => {
      old_run = opened(old_row) else return true
      run = opened(new_row) else return false
      if old_run.status is :waiting { return run.order == old_run.order }
      old_run.status is :confirmed
        and (run.order, run.status, run.reason) == (old_run.order, old_run.status, old_run.reason)
    })

    kept_decisions = tx.keeps_rule("a run is decided once, as it was ordered", is_decided_once)
    proved require kept_decisions

    kept_dropped =
      tx.keeps_rule("a dropped date stays dropped", revisions.keeps_drops(before, after))
    proved require kept_dropped

    kept_clean = tx.keeps_rule(
      "a date is dropped in advance, with its puzzle",
      revisions.drops_cleanly(before, after, today),
    )
    proved require kept_clean

    kept_history = tx.keeps_rule(
      "a confirmed puzzle can be withdrawn, but not forgotten or moved",
      revisions.only_withdraws(before, after),
    )
    proved require kept_history

    kept_press = tx.keeps_rule(
      "a puzzle that has gone to press never changes",
      revisions.only_withdraws_after(before, after, today),
    )
    proved require kept_press

    kept_own_drops = tx.keeps_rule(
      "a client only withdraws a puzzle by dropping their own date",
      is_editor or revisions.only_withdraws_by_dropping(before, after, own_paper),
    )
    proved require kept_own_drops

    kept_told = tx.keeps_rule(
      "an editor who replaces or drops a date leaves a notice",
      not is_editor
        or (revisions.tells_of_withdrawals(before, after)
          and revisions.tells_of_drops(before, after)),
    )
    proved require kept_told

    kept_notices = tx.keeps_rule(
      "a notice begins open, and is only ticked off",
      revisions.keeps_notices(before, after),
    )
    proved require kept_notices

    kept_known = tx.keeps_rule(
      "a withdrawn puzzle is only let off if its paper knew in time",
      revisions.lets_off_rightly(before, after, is_editor, today),
    )
    proved require kept_known

    are_labels_fixed = puzzles.all_changes(before.puzzles, (number, old_row, new_row) => {
      placements.count_under(number) == 0
        or old_row is none
        or (old_row?.kind_id == new_row?.kind_id and old_row?.difficulty == new_row?.difficulty)
    })

    kept_labels =
      tx.keeps_rule("a confirmed puzzle is never relabeled or deleted", are_labels_fixed)
    proved require kept_labels

    // The main rule reads a paper's regions, so it would overlook the puzzles of one that had gone.
    are_none_deleted = papers.all_changes(before.papers, (_, _, paper) => paper is not none)
      and kinds.all_changes(before.kinds, (_, _, kind) => kind is not none)
    kept_rows = tx.keeps_rule("a paper or a kind is never deleted", are_none_deleted)
    proved require kept_rows

    // The main rule reads `traces` too, and the next four say what's in it.
    are_departures_traced = papers.all_changes(before.papers, (paper_id, _, _) => {
      has_traced_departures(before, after, paper_id)
    })

    kept_departures = tx.keeps_rule(
      "a region that a paper leaves counts for each of its puzzles",
      are_departures_traced,
    )
    proved require kept_departures

    are_moves_saved = all_new_placements(before, after, key => has_saved_move(after, key))
    kept_arrivals = tx.keeps_rule(
      "a puzzle counts in the regions that its paper is moving into as it goes out",
      are_moves_saved,
    )
    proved require kept_arrivals

    is_none_forgotten = traces.all_changes(before.traces, (_, old_row, new_row) => {
      old_left = old_row else return true
      new_row is some(left) and old_left.all(region => left.has(region))
    })

    kept_left =
      tx.keeps_rule("a region that a puzzle went to is never forgotten", is_none_forgotten)
    proved require kept_left

    kept_only_reached = tx.keeps_rule(
      "a region only counts if it's left with the puzzle, or moved into as that goes out",
      only_traces_reached(before, after),
    )
    proved require kept_only_reached

    kept_ordered = tx.keeps_rule(
      "a date gets the kind and difficulty that were ordered",
      were_all_ordered(before, after),
    )
    proved require kept_ordered

    // The next two aren't invariants, since a puzzle stays where it is when it's retired, or when a
    // paper begins moving into a region.
    none_is_retired =
      all_new_placements(before, after, key => { puzzles.get(key.0)?.is_retired != true })

    kept_retired = tx.keeps_rule("a retired puzzle goes to no more papers", none_is_retired)
    proved require kept_retired

    are_moves_heeded = all_new_placements(before, after, key => {
      // A region that they already share is left to `invariants`.
      readership.will_be_kept_apart(after, key) or not readership.is_kept_apart(after, key)
    })

    kept_moves = tx.keeps_rule(
      "no puzzle goes to two papers that are about to share readers",
      are_moves_heeded,
    )
    proved require kept_moves
  }

  // These hold of all the rows, so a new release also tests them on the data that it starts with.
  // The main rule takes two, since either a new placement or a paper's new region could break it.
  fn invariants(before: State, after: State, edit checks: saved_state.Checks) {
    is_placed_apart =
      all_new_placements(before, after, key => { readership.is_kept_apart(after, key) })

    kept_placed =
      checks.keeps_rule("no puzzle goes to two papers that share a region", is_placed_apart)
    proved require kept_placed

    stays_apart = after.papers.all_changes(before.papers, (paper_id, _, _) => {
      readership.first_clash(after, paper_id) is none
    })

    kept_regions = checks.keeps_rule("papers with a puzzle in common share no region", stays_apart)
    proved require kept_regions

    // A start has an empty `before`, and tests every row. From there on, each change that's saved
    // is proved to keep the rule.
    starts_apart = before.placements.size() > 0 or readership.are_all_kept_apart(after)
    checks.guard_rule("no saved puzzle is at two papers that share a region", starts_apart)
    proved require if readership.holds(before) and starts_apart and checks.have_passed() {
      readership.holds(after)
    }
  }
}

// Tests each puzzle that goes out in a change, and not those that it withdraws.
fn all_new_placements(before: State, after: State, rule: fn(PlacementKey) -> Bool) -> Bool {
  after.placements.all_changes(
    before.placements,
    (key, old_row, _) => old_row is not none or rule(key),
  )
}

fn were_all_ordered(before: State, after: State) -> Bool {
  claim if placing.adds_only_allowed(before, after) { result }

  all_new_placements(before, after, key => after.was_ordered(key))
}

// Whether a confirmed run asked for this puzzle's kind and difficulty on its date, and still does.
pub fn State.was_ordered(self, key: PlacementKey) -> Bool {
  puzzle = @puzzles.get(key.0) else return false
  placement = opened(@placements.get(key)) else return false
  run = opened(@runs.get((key.1, placement.run_number))) else return false
  run.status is :confirmed
    and run.order.kind_id == puzzle.kind_id
    and run.order.slots.has(Slot { date: placement.date, difficulty: puzzle.difficulty })
    and not run.dropped.has(placement.date)
}

fn has_traced_departures(before: State, after: State, paper_id: Text) -> Bool {
  claim if after.papers.row(paper_id) is not none {
    result == readership.remembers_departures(before, after, paper_id)
  }

  left = regions_left_by(before, after, paper_id)
  if left.is_empty() { return true }
  readership.puzzles_of(before, paper_id).all(number => {
    traces = readership.traces_of(after, (number, paper_id))
    left.all(region => traces.has(region))
  })
}

fn has_saved_move(db: State, key: PlacementKey) -> Bool {
  claim result == readership.remembers_move(db, key)

  traces = readership.traces_of(db, key)
  readership.moves_of(db, key.1).all(region => traces.has(region))
}

fn only_traces_reached(before: State, after: State) -> Bool {
  claim if readership.traces_just_moves(before, after) { result }
  claim every paper_id: Text {
    if readership.traces_just_departures(before, after, paper_id) { result }
  }

  after.traces.all_changes(before.traces, (key, old_row, new_row) => {
    traces = new_row else return true
    gained = if before.placements.has(key) {
      regions_left_by(before, after, key.1)
    } else {
      readership.moves_of(after, key.1)
    }

    after.placements.has(key)
      and traces.all(region => gained.has(region) or (old_row is some(had) and had.has(region)))
  })
}

// The regions that a paper listed before a change, and doesn't after it.
fn regions_left_by(before: State, after: State, paper_id: Text) -> List<Text> {
  claim if after.papers.row(paper_id) is not none {
    every region: Text {
      result.has(region)
        == (circulates_in(before, paper_id, region) and not circulates_in(after, paper_id, region))
    }
  }

  (some(was), some(is_now)) =
    (before.papers.get(paper_id), after.papers.get(paper_id)) else return []
  was.regions.filter(region => not is_now.regions.has(region))
}

// Looks inside any paper's row. A claim in main.stet says that only the rules get here.
pub fn opened<T: Copy + Owned>(stored: Private<T>?) -> T? {
  row = try stored
  copy try row.read(private_rows.read_as(row.owner))
}
