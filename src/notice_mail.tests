import server/scenarios { checkpoint, kill, move_clock, set_peer, start, wait }
import ./main { play }
import ./people
import ./testing/accounts { invited }
import ./testing/dates { daily }
import ./testing/mailbox { mailed_to }
import ./testing/office { Office, add_puzzles, stocked_office }
import ./testing/relay { Answer, Mailroom, Relay }

test "each of a paper's clients gets one mail for an editor's drop, and none for their own"
    with scenarios {
  play(() => {
    Office { editor, sudoku, post, .. } = stocked_office()

    // She hasn't accepted.
    editor.send(Server.people.invite("Di", "di@example.com", :client, post.id))
    wait(20s)
    _ = post.supply(editor, sudoku, daily(15, [:easy, :easy, :hard]))
    since = checkpoint()
    post.client.send(post.dropping(1, [16]))
    expect mailed_to("ann", since).is_empty()

    editor.send(post.dropping(1, [17, 15]))
    for name in ["ann", "di"] {
      expect mailed_to(name, since)
        == [["Sudoku, 2027-03-15: No. 1 → Dropped", "Sudoku, 2027-03-17: Dropped"]]
    }

    sent = since.outgoing_calls("MAIL")
    expect sent.size == 2 and sent[0].contains("https://app.example")
  })
}

test "a mail waits for the relay through a restart, and skips whoever has left by then"
    with scenarios {
  play(() => {
    Office { editor, sudoku, post, news, .. } = stocked_office()
    (mover, leaver) = (invited("di", paper_id: post.id).1, invited("ed", paper_id: post.id).1)
    _ = post.supply(editor, sudoku, daily(15, [:easy]))
    since = checkpoint()
    set_peer("smtp", :down)
    editor.send(post.dropping(1, [15]))
    expect post.notices().size == 1 and mailed_to("ann", since).is_empty()

    editor.send(Server.people.set_paper(mover, news.id))
    editor.send(Server.people.set_disabled(leaver, true))
    kill()
    set_peer("smtp", :ok)
    start([])
    wait(15m)
    expect mailed_to("ann", since) == [["Sudoku, 2027-03-15: No. 1 → Dropped"]]
    expect since.outgoing_calls("MAIL").size == 1
  })
}

// ## The order of a client's mails

// Ann and Di work for the Post, which has No. 1 on March 15. Mail now goes through `Relay`.
fn office_with_two_clients() -> Office {
  office = stocked_office()
  _ = invited("di", paper_id: office.post.id)
  expect office.post.supply(office.editor, office.sudoku, daily(15, [:easy])) == [1]
  relay.switch_over()
  office
}

fn replace_the_date(office: Office) {
  office.editor.send(office.post.replacing(office.editor, 1, [15]))
}

test "a later mail waits for one that's put off, through a restart, and holds up nobody else's"
    with scenarios, Relay = Mailroom() {
  play(beside: relay.serve, () => {
    office = office_with_two_clients()
    Relay.plan("ann", :puts_off)
    for _ in 0..2 {
      replace_the_date(office)
      wait(1s)
    }

    both: List<Text> = ["No. 1 → No. 2", "No. 2 → No. 3"]
    expect Relay.inbox("di") == both and Relay.inbox("ann").is_empty()
    kill()
    start([])
    wait(10m)
    expect Relay.inbox("di") == both and Relay.inbox("ann") == both
  })
}

type Step = replace | plan(Answer) | crash | restart | pause
type Steps = List<Step> where it.size <= 12

test "whatever the relay does with a client's mails, they come in order and delay nobody else's" (
  steps: Steps,
) with scenarios, Relay = Mailroom() {
  set_time_limit(2m)
  play(beside: relay.serve, () => {
    office = office_with_two_clients()
    add_puzzles(office.editor, "6-30", office.sudoku, :easy)
    var changes = List<Text>()
    for step in steps + [:replace, :replace] {
      match step {
        :replace => {
          replace_the_date(office)
          changes.push("No. {changes.size + 1} → No. {changes.size + 2}")
        }
        :plan(answer) => Relay.plan("ann", answer)
        :crash | :restart => {
          if step is :crash { kill() }
          start([])
        }
        :pause => wait(4m)
      }

      wait(1s)
      expect Relay.inbox("di") == changes
    }

    // A mail may come twice if the relay went quiet, and only one that's refused may be missing.
    wait(2h)
    positions = Relay.inbox("ann").map(it => changes.find(it) else panic("that was no change"))
    expect positions == positions.sorted()
    expect changes.size - Set.of(positions).size <= steps.count(step => step is :plan(:refuses))
    expect positions.size - Set.of(positions).size
      <= steps.count(step => step is :plan(:goes_quiet))
  })
}

test "a mail that's refused is given up at once, and the next one goes"
    with scenarios, Relay = Mailroom() {
  play(beside: relay.serve, () => {
    office = office_with_two_clients()
    for answer in [Answer.puts_off, :refuses] { Relay.plan("ann", answer) }
    for _ in 0..2 { replace_the_date(office) }
    wait(6m)
    expect Relay.inbox("ann") == ["No. 2 → No. 3"]
    wait(1h)
    expect Relay.inbox("ann") == ["No. 2 → No. 3"]
  })
}

test "a mail is given up after three days, and the next one then has its own tries"
    with scenarios, Relay = Mailroom() {
  set_time_limit(2m)
  answer = each(Answer.puts_off, Answer.hangs)
  (waited, arrived): (Duration, List<Text>) =
    each((71h, ["No. 1 → No. 2", "No. 2 → No. 3"]), (74h, ["No. 2 → No. 3"]))
  play(beside: relay.serve, () => {
    office = office_with_two_clients()
    for _ in 0..2_000 { Relay.plan("ann", answer) }
    for _ in 0..2 { replace_the_date(office) }
    wait(waited)
    Relay.mend("ann")
    wait(30m)
    expect Relay.inbox("ann") == arrived
  })
}

test "clients whose mails keep failing don't hold up a colleague's"
    with scenarios, Relay = Mailroom() {
  set_time_limit(2m)
  (answer, count) = (each(Answer.puts_off, Answer.hangs, Answer.goes_quiet), each(1, 12))
  play(beside: relay.serve, () => {
    office = stocked_office()
    for i in 0..count {
      _ = invited("stuck{i}", paper_id: office.post.id)
      for _ in 0..100 { Relay.plan("stuck{i}", answer) }
    }

    _ = office.post.supply(office.editor, office.sudoku, daily(15, [:easy]))
    relay.switch_over()
    for sent in 1..=4 {
      replace_the_date(office)
      wait(1s)
      expect Relay.inbox("ann").size == sent
      wait(200s)
    }
  })
}

test "the next mail goes when one's three days end during a try, or while the server is down"
    with scenarios, Relay = Mailroom() {
  set_time_limit(2m)

  // A try hangs for a minute, and the last is the first that begins after the three days.
  (downtime, arrived): (Duration, List<Text>) = each(
    (72h - 100s, ["No. 1 → No. 2", "No. 2 → No. 3"]),
    (72h - 40s, ["No. 2 → No. 3"]),
    (100h, ["No. 2 → No. 3"]),
  )

  play(beside: relay.serve, () => {
    office = office_with_two_clients()
    for answer in [Answer.puts_off, :hangs, :hangs] { Relay.plan("ann", answer) }
    for _ in 0..2 { replace_the_date(office) }
    wait(1s)
    kill()
    move_clock(downtime)
    start([])
    wait(1h)
    expect Relay.inbox("ann") == arrived
  })
}

test "a relay that takes few connections gets everyone's mail within a minute"
    with scenarios, Relay = Mailroom() {
  play(beside: relay.serve, () => {
    office = office_with_two_clients()
    names = List.filled_by(20, i => Text("client{i}"))
    for name in names {
      office.editor.send(Server.people.invite(name, "{name}@example.com", :client, office.post.id))
    }

    wait(1m)
    Relay.limit(2)
    replace_the_date(office)
    wait(1m)
    for name in names { expect Relay.inbox(name).last() == "No. 1 → No. 2" }
  })
}
