// What the server saves, and the rules that it follows. Rows are held in memory, and each change is
// synced to a log on disk before the reply is sent.
part guards/permissions, guards/runs, guards/puzzles, guards/notices, guards/readers, guards/traces

import time { Date }
import server/members
import server/private_rows { Private }
import server/saved_state { Checks, Tx }
import server/store
import ../share/ordering { Slot, tokyo_date }
import ./notice_mail { Letter }
import ./notice_rules { was_left }
import ./placing
import ./readership
import ./readership_rules
import ./records { Kind, Notice, Paper, Placement, Puzzle, Run }
import ./revision_rules
import ./roles { Role }
import ./saved_rows { circulates_in, is_dropped, is_placed }
import ./trace_rules
import ./traces { traces_of }

// A form shows the message that follows each `where`.
pub type UserName = Text
  where not it.is_blank() and it.char_count() <= 100, "Enter a name of up to 100 characters."

// The paper's id and the run's number. Each paper's runs are numbered from 1, so that the numbers
// say nothing about other papers' orders.
pub type RunKey = (Text, Int)

// The puzzle's number and the paper's id, so a paper has no room for the same puzzle twice.
pub type PlacementKey = (Int, Text)

pub data PlacementIndexes {
  paper: store.Index<Text>,
  slot: store.Index<(Text, Int, Date)>,
  withdrawn_from: store.Index<(Text, Int, Date)>,
}

pub PlacementIndexes is store.Indexes<PlacementKey, Private<Placement>> {
  fn add_keys(edit self, key: PlacementKey, stored: Private<Placement>) {
    Placement { run_number, date, is_withdrawn } = stored.read_for_index(@slot)
    @paper.add(key.1)
    if is_withdrawn {
      @withdrawn_from.add((key.1, run_number, date))
    } else {
      @slot.add_unique((key.1, run_number, date))  // A date has at most one puzzle.
    }
  }
}

// The paper's id, the date that was changed, and a number that counts that date's notices from 1.
pub type NoticeKey = (Text, Date, Int)

pub data NoticeIndexes { open: store.Index<Text>, about: store.Index<(Text, Date)> }

pub NoticeIndexes is store.Indexes<NoticeKey, Private<Notice>> {
  fn add_keys(edit self, key: NoticeKey, stored: Private<Notice>) {
    @about.add((key.0, key.1))
    if stored.read_for_index(@open).is_open { @open.add(key.0) }
  }
}

// The owner of a private row is its paper.
pub type State {
  pub names: store.Table<Text, UserName> = store.Table(),       // by user id
  pub employers: store.Table<Text, Text> = store.Table(),       // each client's paper, by user id
  pub kinds: store.Table<Text, Kind> = store.Table(),           // by id
  pub puzzles: store.Table<Int, Puzzle> = store.Table(),        // by number
  pub regions_abroad: store.Table<Text, Text> = store.Table(),  // names, by `unicode.name_key`
  pub papers: store.Table<Text, Paper> = store.Table(),         // by id
  pub runs: store.Table<RunKey, Private<Run>> = store.Table(),
  pub placements: store.Table<PlacementKey, Private<Placement>, store.InMemory, PlacementIndexes> =
    store.Table(),

  // The regions that a puzzle has gone to for good with a paper. The paper left them while it had
  // the puzzle, or was moving into them when it got it.
  pub traces: store.Table<PlacementKey, List<Text>> = store.Table(),

  pub notices: store.Table<NoticeKey, Private<Notice>, store.InMemory, NoticeIndexes> =
    store.Table(),

  // The withdrawn puzzles that their papers knew not to print. They're no reason to check another
  // paper's date, but still count for everything else.
  pub known_in_time: store.Table<PlacementKey, ()> = store.Table(),

  // The mails that are waiting for an earlier one, by the client's id and then oldest first.
  pub waiting_letters: store.Table<(Text, Int), Letter> = store.Table(),
}

// `traces` is stored under its first name, so that earlier data still opens.
pub State is store.Tables { traces as "regions_left" }

pub const database = saved_state.Database<State>.new()

// Users sign in with an email address that they've shown is theirs. Their session is in a cookie.
pub const store_options: saved_state.Options = saved_state.Options {
  members: members.Options {
    token_transport: :cookie,
    names: :confirmed_emails,
    // So that an admin who leaves can be removed by another. Any admin can then demote or disable
    // the rest.
    top_role: Role.admin.rank(),
  },
}

pub State is saved_state.Stored {
  keeps_members = true
  keeps_jobs = true
  staff_role = Role.editor.rank()  // The lowest rank for an export that takes `Staff`.

  // This runs after every change, whichever mutation or job made it. If a rule is broken, nothing
  // is saved. Each subject's rules are in a file of guards/, where a `proved require` shows that no
  // mutation can break the rule above it.
  fn rules(before: State, after: State, edit tx: Tx) {
    guard_permissions(before, after, edit tx)

    // This one stays here, since `rules` needs a `proved require` of its own to pass the others on
    // to the mutations.
    kept_papers_and_kinds =
      tx.keeps_rule("a paper or a kind is never deleted", deletes_no_paper_or_kind(before, after))
    proved require kept_papers_and_kinds

    guard_runs(before, after, edit tx)
    guard_puzzles(before, after, edit tx)
    guard_notices(before, after, edit tx)
    guard_moves(before, after, edit tx)
    guard_traces(before, after, edit tx)
  }

  // These hold of all the rows, so a new release also tests them on the data that it starts with.
  fn invariants(before: State, after: State, edit checks: Checks) {
    guard_listed_regions(before, after, edit checks)

    // A start has an empty `before`, and tests every row. From there on, each change that's saved
    // is proved to keep the rule.
    starts_apart = before.placements.size() > 0 or readership.are_all_kept_apart(after)
    checks.guard_rule("no saved puzzle is at two papers that share a region", starts_apart)
    proved require if readership_rules.holds(before) and starts_apart and checks.have_passed() {
      readership_rules.holds(after)
    }
  }
}

// The main rule reads a paper's regions, so it would overlook the puzzles of one that had gone.
fn deletes_no_paper_or_kind(before: State, after: State) -> Bool {
  after.papers.all_changes(before.papers, (_, _, paper) => paper is not none)
    and after.kinds.all_changes(before.kinds, (_, _, kind) => kind is not none)
}

// Looks inside any paper's row. A claim in main.stet says that only the rules get here.
fn opened<T: Copy + Owned>(stored: Private<T>?) -> T? {
  row = try stored
  copy try row.read(private_rows.read_as(row.owner))
}
