// Runs are never deleted, and the editor's screens read them all. The dates on offer limit a
// paper's live runs, so these test that its clients can't pile up the others.
import tasks
import server/scenarios { wait }
import ./main { play }
import ./orders
import ./runs
import ./testing/accounts { invited, signed_in }
import ./testing/dates { daily, easy_days }
import ./testing/office { Newsroom, Office, add_kind, open_office }

test "a client can't order and cancel without end" with scenarios {
  set_time_limit(5m)
  play(() => {
    Office { sudoku, post, .. } = open_office()
    for _ in 0..600 {
      number = post.order(sudoku, daily(8, [:easy])) catch refusal {
        expect refusal.message.contains("Ask the editor")
        return
      }

      post.client.send(Server.orders.cancel(post.id, number))
    }

    panic("the client was never stopped")
  })
}

// Orders a run for each day and then cancels them all, until an order is refused.
fn churn(room: Newsroom, kind_id: Str, days: [Int], rounds: Int) {
  for _ in 0..rounds {
    numbers = days.filter_map(day => some(room.order(kind_id, easy_days(day, 1))) catch _ { none })
    for number in numbers { room.client.send(Server.orders.cancel(room.id, number)) }
    if numbers.size < days.size { return }
  }
}

test "however a paper's people go about it, they add few canceled runs in a year" with scenarios {
  set_time_limit(5m)
  (batch, pause) = each((1, 0h), (20, 24h * 300))
  play(() => {
    Office { editor, sudoku, post, news, .. } = open_office()
    kinds = [copy sudoku, add_kind(editor, "Kakuro")]
    _ = invited("di", paper_id: post.id)
    days = List.filled_by(batch, i => 400 + i)
    for rest in [pause, 0h] {
      colleagues = ["ann", "di"].map(name => Newsroom { ..post, client: signed_in(name) })
      _ = tasks.map_index(2, i => churn(colleagues[i], kinds[i], days, 160 / batch))
      wait(rest)
    }

    // Runs that were already waiting can still be canceled.
    (admin, ann) = (signed_in("admin"), Newsroom { ..post, client: signed_in("ann") })
    expect 500 <= admin.send(Server.runs.list()).size < 500 + 2 * batch

    // That doesn't stop another paper, or the editor, or this paper a year later.
    expect Newsroom { ..news, client: signed_in("bo") }.order(sudoku, easy_days(500, 1)) == 1
    _ = Newsroom { ..post, client: admin }.order(sudoku, easy_days(500, 1))
    expect ann.order(sudoku, easy_days(501, 1)) fails e and e.message.contains("Ask the editor")
    wait(24h * 366 - pause)
    _ = Newsroom { ..post, client: signed_in("ann") }.order(sudoku, easy_days(501, 1))
  })
}

test "a paper can order every day of two years as a run of its own" with scenarios {
  set_time_limit(5m)
  play(() => {
    Office { sudoku, post, .. } = open_office()
    for day in 0..=730 { expect post.order(sudoku, easy_days(day, 1)) == day + 1 }
  })
}
