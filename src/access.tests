import server/access_test { Customer }
import server/scenarios { Reply, TestClient, anonymous }
import server/two_worlds
import ./main { play }
import ./orders { Request }
import ./people
import ./testing/accounts { invited, signed_in }
import ./testing/dates { daily }
import ./testing/office { Newsroom, Office, add_kind, add_puzzles, newsroom, open_office }

// This fails if a client can see or change what's another paper's, or use what's only for editors.
// It finds each export by itself.
test "each route keeps papers apart" with scenarios {
  set_time_limit(5m)
  access_test.run(play, set_up_paper, [
    :shared("/_calls/account/join"),
    :shared("/_calls/reset/*"),
    :shared_reply("/_calls/kinds/list"),  // Every paper orders from the same kinds.
    :shared_input("/_calls/orders/place", "kind_id"),
  ])
}

// Each of these plays a scene twice, changing only a secret, and fails if any route then sends an
// outsider something different.
test "a client can't tell that another paper has ordered" with scenarios {
  set_time_limit(5m)
  two_worlds.run(play, worlds => {
    Office { sudoku, post, news, .. } = open_office()
    request = Request { kind_id: sudoku, slots: daily(8, [:easy]), note: "For the spring issue" }
    _ = worlds.secretly(
      owner: post.client,
      outsiders: [news.client, anonymous()],
      () => post.client.post_call(Server.orders.place(post.id, request)),
    )

    _ = news.order(sudoku, daily(8, [:easy]))
    _ = [news.client, anonymous()].map(outsider => outsider.post_call(post.dropping(1, [8])))
  })
}

test "a client can't tell that another paper's run has been confirmed" with scenarios {
  set_time_limit(5m)
  check_is_hidden((editor, post) => editor.post_call(post.confirming(editor, 2)))
}

test "a client can't tell that another paper's unfilled date has been filled" with scenarios {
  set_time_limit(5m)
  check_is_hidden((editor, post) => editor.post_call(post.confirming(editor, 1)))
}

test "a client can't tell that another paper has canceled a run" with scenarios {
  set_time_limit(5m)
  check_is_hidden((_, post) => post.client.post_call(Server.orders.cancel(post.id, 2)))
}

test "a client can't tell that another paper's run has been declined" with scenarios {
  set_time_limit(5m)
  check_is_hidden((editor, post) => editor.post_call(Server.orders.decline(post.id, 2, "Unpaid")))
}

test "a client can't tell that another paper has dropped a date" with scenarios {
  set_time_limit(5m)
  check_is_hidden((_, post) => post.client.post_call(post.dropping(1, [8])))
}

test "a client can't tell that another paper has been left a notice" with scenarios {
  set_time_limit(5m)
  check_is_hidden((editor, post) => editor.post_call(post.dropping(1, [8])))
}

// `decide` is given the editor and the Post, whose first run is unfilled and whose second is
// waiting. Either would take the puzzle that the Times has had, which is also next in line for the
// News.
fn check_is_hidden(decide: concurrent fn(TestClient, Newsroom) -> Reply) {
  two_worlds.run(play, worlds => {
    Office { editor, sudoku, post, news, times } = open_office()
    expect post.supply(editor, sudoku, daily(8, [:easy])) == [none]
    add_puzzles(editor, "1-2", sudoku, :easy)
    expect times.supply(editor, sudoku, daily(8, [:easy])) == [1]
    _ = (post.order(sudoku, daily(9, [:easy, :easy])), news.order(sudoku, daily(9, [:easy])))
    _ = worlds.secretly(
      owner: post.client,
      outsiders: [news.client, times.client],
      () => decide(editor, post),
    )

    news.client.send(Server.orders.cancel(news.id, news.order(sudoku, daily(8, [:easy]))))
    _ = [news.client, times.client].map(outsider => outsider.post_call(post.dropping(1, [8])))
    times.client.send(times.dropping(1, [8]))
  })
}

test "only editors can tell what a client's email address is" with scenarios {
  set_time_limit(5m)
  two_worlds.run(play, worlds => {
    (admin, (bo, _)) = (signed_in("admin"), invited("bo"))
    _ = worlds.secretly_either(
      owner: admin,
      outsiders: [bo, anonymous()],
      () => admin.post_call(Server.people.invite("Ann", "ann@example.com", :client)),
      () => admin.post_call(Server.people.invite("Ann", "amy@example.com", :client)),
    )
  })
}

// List what a lower role may use after `except`, so that a route that's added later is refused too.
const only_for_admins = """
  /_calls/people/* except /_calls/people/list /_calls/people/invite /_calls/people/withdraw
  /_calls/people/set_disabled /_calls/people/set_paper
  """

// A route that's added here for clients needs a proof in privacy.stet too.
const only_for_editors = """
  /_calls/* except /_calls/account/join /_calls/account/sign_in /_calls/account/change_password
  /_calls/reset/* /_calls/session /_calls/sign_out /_calls/account/profile /_calls/kinds/list
  /_calls/orders/blank /_calls/orders/place /_calls/orders/cancel /_calls/drops/drop
  /_calls/notices/list /_calls/notices/tick_off
  /_calls/runs/list /_calls/runs/sheet /_calls/runs/schedule
  """

// This is called for each of two papers, on one server.
fn set_up_paper(name: Str) -> Customer {
  admin = signed_in("admin")
  (kind_id, paper) =
    (add_kind(admin, "{name} sudoku"), newsroom(admin, "{name} times", ["Tokyo"], name))
  for day in [8, 9] {
    request = Request { kind_id, slots: daily(day, [:easy]), note: "A note from {name}" }
    _ = paper.client.send(Server.orders.place(paper.id, request))
  }

  signed_out = invited("old-{name}").0
  expect signed_out.post("/_calls/sign_out", "").status() == 204
  ((clerk, _), (leaver, leaver_id)) =
    (invited("clerk-{name}", :editor), invited("left-{name}", :editor))
  (mover, mover_id) = invited("moved-{name}", paper_id: paper.id)
  add_puzzles(admin, if name == access_test.names[0] { "1-3" } else { "4-6" }, kind_id, :easy)
  _ = paper.supply(admin, kind_id, daily(10, [:easy, :easy, :easy]))
  admin.send(paper.dropping(3, [12]))
  paper.client.send(paper.ticking_off())
  admin.send(paper.dropping(3, [11]))
  _ = paper.order(kind_id, daily(13, [:medium]))
  Customer {
    people: [paper.client],
    staff: [copy admin, copy clerk],  // They may see every paper's data.
    staff_only: [
      "/_calls/catalog/*", "/_calls/choices/*", "/_calls/dates_to_check/*", "/_calls/desk/*",
      "/_calls/kinds/add", "/_calls/kinds/update", "/_calls/notices/unseen",
      "/_calls/orders/decline", "/_calls/papers/*", "/_calls/people/*", "/_calls/proposals/*",
      "/_calls/regions/*", "/_calls/replacements/*", "/_calls/stock/*",
    ],
    refused: [
      (signed_out, "/_calls/account/profile"),
      (paper.client, only_for_editors),
      (clerk, only_for_admins),
    ],
    leavers: [
      (leaver, admin.new_call(Server.people.set_disabled(leaver_id, true))),
      (mover, admin.new_call(Server.people.set_paper(mover_id, none))),
    ],
  }
}
