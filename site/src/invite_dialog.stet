// The dialog that mails someone a link to join.
import widgets/toasts
import ../../src/papers { PaperProfile }
import ../../src/people
import ../../src/roles { Role }
import ./forms { Field, FormButtons, FormDialog }

pub view InviteDialog(all_papers: List<PaperProfile>, is_admin: Bool, on.close) {
  var role = Role.client

  <FormDialog title="Send an invitation" on.close={on.close()}>
    <form
      on.submit={
        // allow(unchecked-edit): The form shows nothing that it replaces.
        await Server.people.invite(form)
        toasts.show("The invitation is on its way.", kind: :success)
        await on.close()
      }
    >
      <Field label="Their name" name="name" required autocomplete="off" autofocus/>
      <Field label="Their email" name="email" type="email" required autocomplete="off"/>
      <label>
        "Their role"
        <select name="role" value={edit @role}>
          for choice in Role.all.filter(it => is_admin or it is :client) key choice {
            <option value={choice}>{choice.name}</option>
          }
        </select>
      </label>
      match @role {
        :client => <PaperField all_papers={all_papers}/>
        :editor => <p class="muted">"An editor sees every paper's runs, and confirms them."</p>
        :admin => <p class="muted">
          "An admin can demote or disable any other admin, including you."
        </p>
      }
      <FormButtons submit="Invite" on.cancel={on.close()}/>
    </form>
  </FormDialog>
}

// It starts on no paper, so that nobody sees a paper's runs because it was first in the list.
view PaperField(all_papers: List<PaperProfile>) {
  <div>
    <label>
      "Their paper"
      <select name="paper_id">
        <option value="">"No paper yet"</option>
        for paper in all_papers { <option value={paper.id}>{paper.details.name}</option> }
      </select>
    </label>
    <small class="hint">
      "A client who's invited again keeps their paper, unless you pick another."
    </small>
  </div>
}
