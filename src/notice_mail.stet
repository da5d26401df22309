// The mail that tells a paper's clients of its notices. It's queued in the change that leaves them
// and sent afterwards, so a relay that's down holds nothing up.
import error
import json { Json }
import smtp
import server/backend { Tx }
import server/jobs
import server/mail
import ../share/outcomes { change_text }
import ./account_mail
import ./kinds
import ./mail_settings { Mailer }
import ./notices { Change }
import ./papers
import ./state { State, database }

// The address isn't here, since the client may have left the paper by the time that it's sent.
data Letter { user_id: Text, paper_id: Text, lines: List<Text> }

Letter is Json { is_saved = true }

data Letters {}

Letters is jobs.Queue {
  name = "notice_letters"
  Value = Letter
}

// Queues one mail for each client whose paper has any of these changes.
pub fn queue(db: State, edit tx: Tx, changes: [Change]) {
  for (user_id, paper_id) in db.employers.all().to_list() {
    lines = changes.filter(it => it.paper_id == paper_id).map(it => line_for(db, it))
    if not lines.is_empty() {
      Letters {}.add(edit tx, user_id, Letter { user_id, paper_id, lines })
    }
  }
}

fn line_for(db: State, change: Change) -> Text {
  Change { date, notice, .. } = change
  "{kinds.name_of(db, notice.kind_id)}, {date}: {change_text(notice.old_puzzle, notice.outcome)}"
}

// Sends the queued mail until the server stops. `account_mail.send_links` logs what's wrong with
// the settings.
pub fn send_queued() {
  (mailer, site_url) = account_mail.read_settings() catch _ { return }
  Letters {}.run_calls(database, :one_peer, job => send(mailer, site_url, job))
}

// If this fails, it's called again later.
fn send(mailer: Mailer, site_url: Href, job: jobs.Job<Letter>) {
  Letter { user_id, paper_id, lines } = job.value
  member = database.members().get(user_id) else return
  if member.disabled or database.state().employers.get(user_id) != paper_id { return }
  address = smtp.Address.parse_international(member.name)
    else fail jobs.give_up(error.other("a client's address can't be mailed"))
  message = smtp.Mail {
    sender: smtp.Mailbox { name: "", address: mailer.sender },
    to: [smtp.Mailbox { name: "", address }],
    subject: "Puzzles have changed for {papers.name_of(database.state(), paper_id)}",
    text: "{opening}\n\n{lines.join("\n")}\n\n{closing}\n{site_url}\n",
  }

  with mail.Transport = mailer.relay {
    jobs.require_sent(mail.try_send(job.idempotency_key, message))
  }
}

const opening = "The editor has changed these dates:"
const closing = "Please check your schedule, which has the latest numbers, and press “Got it”."
