// Proves that clients never see one another's orders. Each function here makes one call as a client
// on two desks that differ only in what they mustn't see, and gets the same reply or refusal.
// Nothing runs this code. Add a function for each new export that a client may call.
import calls { Seen }
import time { Date }
import server/backend { Now, Tx, User }
import ./access { Pass }
import ./account
import ./drops
import ./kinds
import ./notices { OpenNotice }
import ./orders { Request }
import ./replacements { Swap }
import ./roles { Role }
import ./runs
import ./state { State }

// The two may have different catalogs and records of traces, and any other paper may have
// different runs, puzzles and notices.
spec fn look_alike(one: State, other: State, client: User) -> Bool {
  has_same_rows = every paper_id: Text {
    if one.employers.row(client.id) == paper_id { agree_on(one, other, paper_id) }
  }

  client.role < Role.editor.rank() and have_same_directory(one, other) and has_same_rows
}

// Each mutation of a run claims this, so it leaves the desk looking alike to other papers' clients.
pub spec fn changes_only(before: State, after: State, paper_id: Text) -> Bool {
  have_same_directory(before, after)
    and every other: Text { other == paper_id or agree_on(before, after, other) }
}

// The same, for replacements, which may be in several papers.
pub spec fn changes_only_theirs(before: State, after: State, swaps: [Swap]) -> Bool {
  have_same_directory(before, after) and every other: Text {
    swaps.any(it => it.target.paper_id == other) or agree_on(before, after, other)
  }
}

spec fn have_same_directory(one: State, other: State) -> Bool {
  identical(one.names, other.names)
    and identical(one.employers, other.employers)
    and identical(one.kinds, other.kinds)
    and identical(one.papers, other.papers)
}

spec fn agree_on(one: State, other: State, paper_id: Text) -> Bool {
  has_same_notices = every date: Date, number: Int {
    identical(
      one.notices.row((paper_id, date, number)),
      other.notices.row((paper_id, date, number)),
    )
  }

  has_same_notices and every number: Int {
    identical(one.runs.row((paper_id, number)), other.runs.row((paper_id, number)))
      and identical(
        one.placements.row((number, paper_id)),
        other.placements.row((number, paper_id)),
      )
  }
}

type Outcome<T, E> = replied(T) | refused(E)

fn outcome<T, E>(call: fn() -> T fails E) -> Outcome<T, E> {
  :replied(call() catch refusal { return :refused(refusal) })
}

pub fn same_profile(one: State, other: State, client: User, now: Now) -> ProofOnly<Bool>
    fails nothing {
  proved require look_alike(one, other, client)
  claim result

  first = outcome(() => account.profile(client, one, now))
  second = outcome(() => account.profile(client, other, now))
  proof_only(identical(first, second))
}

pub fn same_kinds(one: State, other: State, client: User) -> ProofOnly<Bool> fails nothing {
  proved require look_alike(one, other, client)
  claim result

  first = outcome(() => kinds.list(client, one))
  second = outcome(() => kinds.list(client, other))
  proof_only(identical(first, second))
}

pub fn same_blank_order(
  one: State,
  other: State,
  client: User,
  now: Now,
  paper_id: Text,
) -> ProofOnly<Bool> fails nothing {
  proved require look_alike(one, other, client)
  claim result

  first = outcome(() => orders.blank(client, one, now, paper_id))
  second = outcome(() => orders.blank(client, other, now, paper_id))
  proof_only(identical(first, second))
}

pub fn same_sheet(
  one: State,
  other: State,
  client: User,
  paper_id: Text,
  number: Int,
) -> ProofOnly<Bool> fails nothing {
  proved require look_alike(one, other, client)
  claim result

  // This is all that the query reads of the placements.
  if outcome(() => access.pass(one, client, paper_id)) is :replied(pass)
      and outcome(() => pass.run(one, number)) is :replied(run) {
    found = runs.FilledRun(one, pass, number, run)
    other_found = runs.FilledRun(other, pass, number, run)
    prove identical(found, other_found)
  }

  first = outcome(() => runs.sheet(client, one, paper_id, number))
  second = outcome(() => runs.sheet(client, other, paper_id, number))
  proof_only(identical(first, second))
}

pub fn same_run_list(one: State, other: State, client: User) -> ProofOnly<Bool> fails nothing {
  proved require look_alike(one, other, client)
  claim result

  // These steps follow the query as far as `summarize`, which reads no run or placement.
  (passes, other_passes) = (access.all_passes(one, client), access.all_passes(other, client))
  prove identical(passes, other_passes)
  (found, other_found) = (
    passes.map(pass => runs.filled_runs(one, pass)),
    passes.map(pass => runs.filled_runs(other, pass)),
  )
  prove every i in 0..passes.size { identical(found[i], other_found[i]) } by {
    runs_agree(one, other, passes[i])
  }

  first = outcome(() => runs.list(client, one))
  second = outcome(() => runs.list(client, other))
  proof_only(identical(first, second))
}

pub fn same_schedule(
  one: State,
  other: State,
  client: User,
  paper_id: Text,
  date: Date,
) -> ProofOnly<Bool> fails nothing {
  proved require look_alike(one, other, client)
  claim result

  proof walks_agree(one, other)
  first = outcome(() => runs.schedule(client, one, paper_id, date))
  second = outcome(() => runs.schedule(client, other, paper_id, date))
  proof_only(identical(first, second))
}

pub fn same_ordering(
  edit one: State,
  edit other: State,
  client: User,
  now: Now,
  paper_id: Text,
  request: Request,
) -> ProofOnly<Bool> fails nothing {
  proved require look_alike(one, other, client)
  claim result

  proof walks_agree(one, other)
  first = outcome(() => orders.place(client, edit one, now, paper_id, request))
  second = outcome(() => orders.place(client, edit other, now, paper_id, request))
  proof_only(identical(first, second) and look_alike(one, other, client))
}

pub fn same_canceling(
  edit one: State,
  edit other: State,
  client: User,
  paper_id: Text,
  number: Int,
) -> ProofOnly<Bool> fails nothing {
  proved require look_alike(one, other, client)
  claim result

  first = outcome(() => orders.cancel(client, edit one, paper_id, number))
  second = outcome(() => orders.cancel(client, edit other, paper_id, number))
  proof_only(identical(first, second) and look_alike(one, other, client))
}

pub fn same_dropping(
  edit one: State,
  edit other: State,
  edit tx: Tx,
  client: User,
  now: Now,
  paper_id: Text,
  number: Int,
  dates: List<Date>,
) -> ProofOnly<Bool> fails nothing {
  proved require look_alike(one, other, client)
  claim result

  first = outcome(() => drops.drop(client, edit one, edit tx, now, paper_id, number, dates))
  second = outcome(() => drops.drop(client, edit other, edit tx, now, paper_id, number, dates))
  prove identical(first, second)

  // A drop that's accepted makes the same edits on both desks.
  prove every n: Int {
    identical(one.runs.row((paper_id, n)), other.runs.row((paper_id, n))) or first is :refused(_)
  }

  prove every n: Int {
    identical(one.placements.row((n, paper_id)), other.placements.row((n, paper_id)))
      or first is :refused(_)
  }

  prove look_alike(one, other, client)
  proof_only(identical(first, second) and look_alike(one, other, client))
}

pub fn same_notices(one: State, other: State, client: User, paper_id: Text) -> ProofOnly<Bool>
    fails nothing {
  proved require look_alike(one, other, client)
  claim result

  if outcome(() => access.pass(one, client, paper_id)) is :replied(_) {
    (keys, other_keys) = (notices.open_keys(one, paper_id), notices.open_keys(other, paper_id))
    prove every key in keys { other_keys.has(key) }
    prove every key in other_keys { keys.has(key) }
    proof same_members_sorted(keys, other_keys, (a, b) => notices.comes_before(a, b))
    prove identical(keys, other_keys)
  }

  first = outcome(() => notices.list(client, one, paper_id))
  second = outcome(() => notices.list(client, other, paper_id))
  proof_only(identical(first, second))
}

pub fn same_ticking_off(
  edit one: State,
  edit other: State,
  client: User,
  now: Now,
  paper_id: Text,
  seen: Seen<List<OpenNotice>>,
) -> ProofOnly<Bool> fails nothing {
  proved require look_alike(one, other, client)
  claim result

  first = outcome(() => notices.tick_off(client, edit one, now, paper_id, seen))
  second = outcome(() => notices.tick_off(client, edit other, now, paper_id, seen))
  proof_only(identical(first, second) and look_alike(one, other, client))
}

// ## Lemmas

// A walk of one paper's runs finds the same ones, whatever else is in the table.
proof fn walks_agree(one: State, other: State) {
  claim every pass: Pass {
    if agree_on(one, other, pass.paper_id()) {
      identical(pass.stored_runs(one), pass.stored_runs(other))
    }
  } by {
    // The second walk finds each run that the first does.
    prove every (key, stored) in pass.stored_runs(one) {
      pass.stored_runs(other).has((key, stored))
    }

    // And the other way around.
    prove every (key, stored) in pass.stored_runs(other) {
      pass.stored_runs(one).has((key, stored))
    }

    same_members_sorted(pass.stored_runs(one), pass.stored_runs(other), (a, b) => a.0.1 < b.0.1)
  }
}

proof fn runs_agree(one: State, other: State, pass: Pass) {
  require agree_on(one, other, pass.paper_id())
  claim if runs.filled_runs(one, pass) returns first
      and runs.filled_runs(other, pass) returns second {
    identical(first, second)
  }

  walks_agree(one, other)
}
