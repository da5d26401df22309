// The mail that tells a paper's clients of its notices. It's queued in the change that leaves them
// and sent afterwards, so a relay that's down holds nothing up.
//
// A queue's jobs run in any order, so each client has one job at a time. Their later letters wait
// in `State.waiting_letters`, and the change that ends a job starts the next.
import error
import json { Json }
import logging
import smtp
import server/backend { Tx }
import server/jobs
import server/mail
import ../share/outcomes { change_text }
import ./account_mail
import ./kinds
import ./mail_settings { Mailer }
import ./notices { Change }
import ./papers
import ./state { State, database }

// The address isn't here, since the client may have left the paper by the time that it's sent.
pub data Letter { user_id: Text, paper_id: Text, lines: List<Text> }

Letter is Json { is_saved = true }

data Letters {}

Letters is jobs.Queue {
  name = "notice_letters"
  Value = Letter
}

// Queues one mail for each client whose paper has any of these changes.
pub fn queue(edit db: State, edit tx: Tx, changes: [Change]) {
  for (user_id, paper_id) in db.employers.all().to_list() {
    lines = changes.filter(it => it.paper_id == paper_id).map(it => line_for(db, it))
    if lines.is_empty() { continue }
    last = db.waiting_letters.all().under(user_id).reversed().limit(1).keys().first()?.1 else 0
    db.waiting_letters.insert((user_id, last + 1), Letter { user_id, paper_id, lines })
    start_next(edit db, edit tx, user_id)
  }
}

// Makes a job of the client's oldest waiting letter, unless they have one already.
fn start_next(edit db: State, edit tx: Tx, user_id: Text) {
  if (Letters {}).count_for(tx, user_id) > 0 { return }
  for (key, letter) in db.waiting_letters.all().under(user_id).limit(1).to_list() {
    db.waiting_letters.remove(key)
    Letters {}.add(edit tx, user_id, letter)
  }
}

fn line_for(db: State, change: Change) -> Text {
  Change { date, notice, .. } = change
  "{kinds.name_of(db, notice.kind_id)}, {date}: {change_text(notice.old_puzzle, notice.outcome)}"
}

// Sends the queued mail until the server stops. `account_mail.send_links` logs what's wrong with
// the settings.
pub fn send_queued() {
  (mailer, site_url) = account_mail.read_settings() catch _ { return }

  // At the usual eight tries at a time, a few clients whose mails hang would hold up the rest. The
  // queue makes fewer while the relay says that it's busy.
  // allow(mass-assignment): A job's text is the server's own.
  Letters {}.run(
    database,
    :one_peer,
    job => send_or_give_up(mailer, site_url, job),
    (db, tx, letter, _) => start_next(edit db, edit tx, letter.user_id),
    options: jobs.Options { max_concurrent: 64 },
  )
}

// If this fails, it's called again later. It gives up by returning, since the queue would otherwise
// do that without starting the client's next letter.
fn send_or_give_up(mailer: Mailer, site_url: Href, job: jobs.Job<Letter>) {
  verdict = send(mailer, site_url, job) else return
  jobs.require_sent(verdict) catch e {
    if verdict is not :give_up(_, _) and not job.is_last_try { fail e }
    logging.error("gave up on a mail about changed dates to member {job.value.user_id}: {e}")
  }
}

// Returns none if the client is no longer to be mailed.
fn send(mailer: Mailer, site_url: Href, job: jobs.Job<Letter>) -> error.Verdict<Text>? {
  Letter { user_id, paper_id, lines } = job.value
  member = try database.members().get(user_id)
  if member.disabled or database.state().employers.get(user_id) != paper_id { return none }
  address = smtp.Address.parse_international(member.name)
    else return :give_up(error.other("a client's address can't be mailed"), none)
  message = smtp.Mail {
    sender: smtp.Mailbox { name: "", address: mailer.sender },
    to: [smtp.Mailbox { name: "", address }],
    subject: "Puzzles have changed for {papers.name_of(database.state(), paper_id)}",
    text: "{opening}\n\n{lines.join("\n")}\n\n{closing}\n{site_url}\n",
  }

  with mail.Transport = mailer.relay { mail.try_send(job.idempotency_key, message) }
}

const opening = "The editor has changed these dates:"
const closing = "Please check your schedule, which has the latest numbers, and press “Got it”."
