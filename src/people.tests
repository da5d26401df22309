import test_tabs { BrowserTab, css, open_tab }
import server/scenarios { TestClient, checkpoint }
import ./account
import ./main { play }
import ./people
import ./roles { Role }
import ./testing/accounts { accept, id_of, invited, signed_in }
import ./testing/dates { daily }
import ./testing/mailbox { mailed_code, mailed_to }
import ./testing/office { Office, add_paper, stocked_office }

// Returns the code in their link.
fn invite_by_form(tab: BrowserTab, name: Str, role: Str? = none, paper: Str? = none) -> Text {
  since = checkpoint()
  tab.click("Invite someone")
  tab.type("Their name", name)
  tab.type("Their email", "{name}@example.com")
  if role is some(given) { tab.type("Their role", given) }
  if paper is some(picked) { tab.type("Their paper", picked) }
  tab.click("Invite")
  mailed_code(name, since)
}

fn paper_of(staff: TestClient, name: Str) -> Text? {
  staff.send(Server.people.list()).first_where(it => it.email == "{name}@example.com")?.paper
}

test "an admin invites someone as an editor, demotes them, and disables them"
    with scenarios, test_tabs {
  play(() => {
    tab = signed_in("admin").open_tab("/account")
    tab.click("People")
    accept(invite_by_form(tab, "ann", role: "editor"))

    ann = signed_in("ann")
    expect ann.send(Server.people.list()).size == 2
    tab.click("Change ann@example.com")
    tab.click("Make client")
    expect ann.send(Server.people.list()) fails e and e.kind is :forbidden
    tab.click("Change ann@example.com")
    tab.click("Disable")
    expect ann.send(Server.people.list()) fails e and e.kind is :signed_out
  })
}

test "editors can't give a role, or change their equals or an admin" with scenarios {
  play(() => {
    ((ann, _), _) = (invited("ann", :editor), invited("bo", :editor))
    inviting = Server.people.invite("cy", "cy@example.com", :editor)
    expect ann.send(inviting) fails e and e.kind is :forbidden
    for person in ann.send(Server.people.list()) {
      expect ann.send(Server.people.set_disabled(person.id, true)) fails e and e.kind is :forbidden
    }
  })
}

test "an admin can disable another, even the first, but not themselves" with scenarios {
  play(() => {
    ((ann, ann_id), first) = (invited("ann", :admin), signed_in("admin"))
    ann.send(Server.people.set_disabled(id_of(ann, "admin"), true))
    expect first.send(Server.people.list()) fails e and e.kind is :signed_out
    expect ann.send(Server.people.set_disabled(ann_id, true)) fails e and e.kind is :forbidden
  })
}

test "an editor invites a client for one paper, and moves them to another"
    with scenarios, test_tabs {
  play(() => {
    (editor, _) = invited("emi", :editor)
    (post, _) = (add_paper(editor, "Post", ["Tokyo"]), add_paper(editor, "Bay", ["Chiba"]))
    tab = editor.open_tab("/people")
    accept(invite_by_form(tab, "ann", paper: "Post"))
    ann = signed_in("ann")
    expect ann.send(Server.account.profile()).paper?.name == "Post"

    tab.click("Change ann@example.com")
    tab.click("Works for")
    tab.click("Bay")
    expect ann.send(Server.account.profile()).paper?.name == "Bay"
    moving_back = Server.people.set_paper(id_of(editor, "ann"), post)
    expect ann.send(moving_back) fails e and e.kind is :forbidden
  })
}

test "a client who's invited again keeps their paper, unless another is picked"
    with scenarios, test_tabs {
  play(() => {
    Office { editor, sudoku, post, .. } = stocked_office()
    _ = post.supply(editor, sudoku, daily(15, [:easy]))
    tab = editor.open_tab("/people")
    first_code = invite_by_form(tab, "di", paper: "Post")
    expect invite_by_form(tab, "di") != first_code
    expect paper_of(editor, "di") == "Post"

    since = checkpoint()
    editor.send(post.dropping(1, [15]))
    expect mailed_to("di", since) == [["Sudoku, 2027-03-15: No. 1 → Dropped"]]

    _ = (invite_by_form(tab, "di", paper: "News"), invite_by_form(tab, "ed"))
    expect paper_of(editor, "di") == "News" and paper_of(editor, "ed") == ""
    tab.click("Invite someone")
    expect tab.is_visible(
      "A client who's invited again keeps their paper, unless you pick another."
    )
  })
}

test "withdrawing an invitation ends its link, and forgets its paper" with scenarios, test_tabs {
  play(() => {
    editor = stocked_office().editor
    tab = editor.open_tab("/people")
    code = invite_by_form(tab, "di", paper: "Post")
    tab.click("Change di@example.com")
    tab.click("Withdraw the invitation")

    link = open_tab("/reset#{code}", browser: "di")
    link.type("Password", "a-password")
    link.click("Set password")
    expect link.has_text(css("form"), "This link has been used or has expired.")
    _ = invite_by_form(tab, "di")
    expect paper_of(editor, "di") == ""
  })
}

type Masthead = post | news

// What an admin may do to someone who hasn't accepted their invitation.
type Step =
  | invite(role: Role, paper: Masthead?)
  | works_for(Masthead?)
  | set_role(Role)
  | disable_and_enable
  | withdraw

type Steps = List<Step> where it.size <= 10

test "a client has the paper that was last picked, until they're taken off it or aren't a client" (
  steps: Steps,
) with scenarios {
  play(() => {
    admin = signed_in("admin")
    ids = Masthead.all.map(it => add_paper(admin, it.name, ["Tokyo"]))
    var role: Role? = none, paper: Masthead? = none
    for i, step in [Step.invite(:client, :post)] + steps + [Step.invite(:client, none)] {
      match step {
        :invite(given, picked) => {
          paper_id = picked.map(it => copy ids[Int(it)])
          admin.send(Server.people.invite("Di {i}", "di@example.com", given, paper_id))
          expect admin.send(Server.people.list()).any(it => it.name == "Di {i}")
          role = given
          if picked is not none { paper = picked }
        }
        :works_for(picked) if role is some(:client) => {
          admin.send(
            Server.people.set_paper(id_of(admin, "di"), picked.map(it => copy ids[Int(it)]))
          )
          paper = picked
        }
        :set_role(given) if role is not none => {
          admin.send(Server.people.set_role(id_of(admin, "di"), given))
          role = given
        }
        :disable_and_enable if role is not none => for is_disabled in [true, false] {
          admin.send(Server.people.set_disabled(id_of(admin, "di"), is_disabled))
        }
        :withdraw if role is not none => {
          admin.send(Server.people.withdraw(id_of(admin, "di")))
          role = none
        }
        else => continue
      }

      if role is not some(:client) { paper = none }
      di = admin.send(Server.people.list()).first_where(it => it.email == "di@example.com")
      expect di?.role == role and (di?.paper else "") == (paper?.name else "")
    }
  })
}
