// Runs are never deleted, and the editor's screens read them all. The dates on offer limit a
// paper's live runs, so these test that its clients can't pile up the others.
import server/scenarios
import ./main { play }
import ./office { Office, daily, open_office }
import ./orders

test "a client can't order and cancel without end" with scenarios {
  set_time_limit(5m)
  play(() => {
    Office { sudoku, post, .. } = open_office()
    for _ in 0..600 {
      number = post.order(sudoku, daily(8, [:easy])) catch refusal {
        expect refusal.message.contains("Ask the editor")
        return
      }

      post.client.send(Server.orders.cancel(post.id, number))
    }

    panic("the client was never stopped")
  })
}
