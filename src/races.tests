// Races a confirmation against each change that could spoil it. Whatever the server does has to be
// what the plain model does for the same calls in some order.
import concurrency_check { Call, Timing }
import random
import tasks
import server/scenarios
import ./main { play }
import ./testing/model { Change, Day, Model, Run, Territory }
import ./testing/twins { Twins }

// Paper 3, in Osaka, has had No. 2. Runs 0 to 2 are waiting, for the papers with those positions,
// and each is proposed No. 2 and then the fresh No. 6.
fn contested_desk() -> Twins {
  var twins = Twins()
  days = [7, 8].map(date => Day { date, difficulty: :easy })
  for paper in 0..4 {
    twins.apply(:order(Run { paper, kind: 0, days: if paper == 3 { days[..1] } else { days } }))
  }

  for_osaka = confirming(twins, 3)
  twins.apply(for_osaka)
  twins
}

fn confirming(twins: Twins, run: Int) -> Change { :confirm(twins.propose(run, [])) }

fn numbers(twins: Twins, run: Int) -> List<Int?> {
  twins.model.runs[run].days.map(day => day.puzzle)
}

// Sends the changes at once, and returns whether each was accepted.
fn race(edit twins: Twins, changes: [Change]) -> List<Bool> {
  pace = Timing { gaps: [0s, 0s, 1ms, 5ms] }
  sent = simulate(only: [], () => {
    tasks.map_index(
      changes.size,
      i => concurrency_check.call(changes[i], pace, change => twins.send(change)),
    )
  })

  twins.model = replay(twins.model, sent) else panic("no order of the calls explains their replies")
  twins.check_agreement()
  sent.map(call => call.result == true)
}

// Returns the model after the calls, in the first order that fits their times and their replies.
fn replay(start: Model, sent: [Call<Change, Bool>]) -> Model? {
  if sent.is_empty() { return start }
  for i, call in sent {
    if sent.any(other => other.end_ms < call.start_ms) { continue }
    var next = copy start
    if next.apply(call.request) != call.result { continue }
    if replay(next, sent[..i] + sent[i + 1..]) is some(end) { return end }
  }

  none
}

test "of a confirmation and a new region that clash, just one is saved" with scenarios {
  expanding = Change.move(each(0, 3), Territory { regions: ["Tokyo", "Osaka"] })
  play(() => {
    var twins = contested_desk()
    changes = [confirming(twins, 0), expanding]
    accepted = race(edit twins, changes)
    if accepted[0] {
      expect not accepted[1] and numbers(twins, 0) == [2, 6]
    } else {
      expect accepted[1] and numbers(twins, 0) == [none, none]
    }
  })
}

test "a confirmation is refused whole if a retirement or a move gets there first" with scenarios {
  spoiling = each(
    Change.set_retired(2, true),
    Change.move(3, Territory { regions: ["Osaka"], moving_into: ["Tokyo"] }),
  )

  play(() => {
    var twins = contested_desk()
    changes = [confirming(twins, 0), spoiling]
    accepted = race(edit twins, changes)
    expect accepted[1]
    if accepted[0] {
      expect numbers(twins, 0) == [2, 6]
    } else {
      expect numbers(twins, 0) == [none, none]
      again = confirming(twins, 0)
      twins.apply(again)
      expect numbers(twins, 0) == [6, 8]
    }
  })
}

test "of two neighbors that confirm the same choice at once, one has it and the other has nothing"
    with scenarios {
  play(() => {
    var twins = contested_desk()
    changes =
      [0, 1].map(run => Change.confirm(twins.choose(twins.propose(run, [2, 6]), 8 - run, 16)))
    accepted = race(edit twins, changes)
    if accepted[0] {
      expect not accepted[1] and numbers(twins, 0) == [8, 16] and numbers(twins, 1) == [none, none]
    } else {
      expect accepted[1] and numbers(twins, 1) == [16, 8] and numbers(twins, 0) == [none, none]
    }
  })
}

test "a choice that's retired as it's confirmed is saved as it was shown, or not at all"
    with scenarios {
  play(() => {
    var twins = contested_desk()
    changes: List<Change> = [
      :confirm(twins.choose(twins.propose(0, []), 7, 16)),
      :set_retired(16, true),
    ]
    accepted = race(edit twins, changes)
    expect accepted[1]
    if accepted[0] {
      expect numbers(twins, 0) == [16, 2]
    } else {
      expect numbers(twins, 0) == [none, none]
    }
  })
}

const leaving_chiba = Change.move(1, Territory { regions: ["Tokyo"] })

test "a paper's puzzles stay out of a region that it's leaving at that moment" with scenarios {
  play(() => {
    var twins = contested_desk()
    (for_leaver, for_chiba) = (confirming(twins, 1), confirming(twins, 2))
    twins.apply(for_leaver)
    entering_chiba = Change.move(3, Territory { regions: ["Osaka", "Chiba"] })
    expect race(edit twins, [leaving_chiba, for_chiba, entering_chiba]) == [true, false, false]

    again = confirming(twins, 2)
    twins.apply(again)
    expect numbers(twins, 2) == [8, 16]
  })
}

test "a run that's confirmed as its paper leaves a region counts there only if it came first" (
  seed: u64,
) with scenarios {
  set_time_limit(5m)
  play(() => {
    var twins = contested_desk()
    var changes: List<Change> = [confirming(twins, 1), leaving_chiba, confirming(twins, 2)]
    var dice = random.new(seed)
    dice.shuffle(edit changes)
    _ = race(edit twins, changes)

    // The next proposals show what the server remembers.
    for run in 0..3 { _ = twins.propose(run, []) }
  })
}

test "a run is confirmed or called off, and never both" with scenarios {
  calling_off = each(Change.cancel(0), Change.decline(0))
  play(() => {
    var twins = contested_desk()
    changes = [confirming(twins, 0), calling_off]
    accepted = race(edit twins, changes)
    if accepted[0] {
      expect not accepted[1] and numbers(twins, 0) == [2, 6]
    } else {
      expect accepted[1] and numbers(twins, 0) == [none, none]
    }
  })
}

test "three confirmations, a new region, a retirement and a cancellation can all come at once" (
  seed: u64,
) with scenarios {
  set_time_limit(5m)
  play(() => {
    var twins = contested_desk()
    var changes: List<Change> = [
      confirming(twins, 0),
      confirming(twins, 1),
      confirming(twins, 2),
      :move(2, Territory { regions: ["Tokyo", "Chiba"] }),
      :set_retired(6, true),
      :cancel(1),
    ]

    var dice = random.new(seed)
    dice.shuffle(edit changes)
    _ = race(edit twins, changes)

    // Paper 1 shares a region with each of the others.
    holders = twins.model.holders(6)
    expect holders == [1] or not holders.has(1)
  })
}

// Papers 0 and 2 have Nos. 2 and 6, and paper 1, which shares a region with each, is waiting. No. 2
// is retired. Its replacement, and the first puzzle for paper 1, would both be No. 8.
fn desk_with_a_faulty_puzzle() -> Twins {
  var twins = contested_desk()
  for run in [0, 2] {
    confirmation = confirming(twins, run)
    twins.apply(confirmation)
  }

  twins.apply(:set_retired(2, true))
  twins
}

test "two replacements, a confirmation, two drops and a new region can all come at once" (seed: u64)
    with scenarios {
  set_time_limit(5m)
  play(() => {
    var twins = desk_with_a_faulty_puzzle()
    var changes: List<Change> = [
      :replace(twins.propose_replacing(:retired(2), [])),
      :replace(twins.propose_replacing(:picked(0, [7, 8]), [])),
      confirming(twins, 1),
      :drop(0, [8], true),
      :drop(2, [7, 8], false),
      :move(3, Territory { regions: ["Osaka"], moving_into: ["Tokyo"] }),
    ]

    var dice = random.new(seed)
    dice.shuffle(edit changes)
    _ = race(edit twins, changes)

    for number in [8, 16] {
      holders = twins.model.holders(number)
      expect holders == [1] or not holders.has(1)
    }
  })
}

test "a notice that's left as another is ticked off stays open" with scenarios {
  play(() => {
    var twins = desk_with_a_faulty_puzzle()
    first = Change.replace(twins.propose_replacing(:picked(0, [7]), []))
    twins.apply(first)
    changes: List<Change> = [
      :tick_off(0, twins.model.notices(0)),
      :replace(twins.propose_replacing(:picked(0, [7]), [])),
    ]
    expect race(edit twins, changes) == [true, true] and twins.model.notices(0) == [1]
  })
}
