// A mail relay that can treat each person differently, which a scene's own can't.
import net
import streams
import tasks
import server/scenarios { start }

// What it does with one try. When it `goes_quiet`, it takes the mail and never says so.
pub type Answer = takes | puts_off | refuses | hangs | goes_quiet

// Both maps go by a person's name. Once their answers are used up, their mail is taken.
pub type Mailroom {
  answers: Map<Text, Deque<Answer>> = Map(),
  inboxes: Map<Text, List<Text>> = Map(),
  free_connections: Int = 1_000,
}

pub shared port Relay = Mailroom {
  plan,
  mend,
  next_answer,
  deliver,
  inbox,
  limit,
  connect,
  disconnect,
}

pub fn Mailroom.new() -> Mailroom { Mailroom {} }

pub fn Mailroom.plan(edit self, name: Str, answer: Answer) {
  @answers.get_or_insert(name, Deque()).push_back(answer)
}

pub fn Mailroom.mend(edit self, name: Str) { @answers[name] = Deque() }

pub fn Mailroom.next_answer(edit self, name: Str) -> Answer {
  @answers.get_or_insert(name, Deque()).pop_front() else :takes
}

pub fn Mailroom.deliver(edit self, name: Str, change: Str) {
  @inboxes.get_or_insert(name, []).push(change)
}

// The changes that they've been mailed, as in "No. 1 → No. 2", in the order that those came.
pub fn Mailroom.inbox(self, name: Str) -> List<Text> { @inboxes.get(name) else [] }

pub fn Mailroom.limit(edit self, connections: Int) { @free_connections = connections }
pub fn Mailroom.disconnect(edit self) { @free_connections += 1 }

pub fn Mailroom.connect(edit self) -> Bool {
  if @free_connections == 0 { return false }
  @free_connections -= 1
  true
}

// Restarts the server, which then sends its mail here. `serve` has to be running beside the scene.
pub fn switch_over() { start(["SMTP=127.0.0.1:2525"]) }

pub fn serve() {
  listener = net.listen("127.0.0.1", 2525) catch e { panic("the relay can't listen: {e}") }

  // A server that's killed breaks its connections.
  tasks.workers(() => listener.next_client(), server => admit(server) catch _ {})
}

fn admit(server: net.Conn) {
  if not Relay.connect() { return server.add("421 4.7.0 Too many connections\r\n") }
  converse(server) catch _ {}
  Relay.disconnect()
}

fn converse(server: net.Conn) {
  var lines = streams.LineReader.new_fail_fast(max_line_bytes: 1_000)
  var name = "", answer = Answer.takes
  server.add("220 Ready\r\n")
  while server.next_line(edit lines) {
    line = lines.line().utf8_lossy()
    if line.strip_prefix("RCPT TO:<") is some(address) {
      name = address.cut('@').0
      answer = Relay.next_answer(name)
      match answer {
        :takes | :goes_quiet => server.add("250 OK\r\n")
        :puts_off => server.add("450 4.2.0 Try later\r\n")
        :refuses => server.add("550 5.1.1 No such person\r\n")
        :hangs => {}
      }
    } else if line == "DATA" {
      server.add("354 Go on\r\n")
      change = read_change(server, edit lines) else return
      Relay.deliver(name, change)
      if answer is :goes_quiet { return }
      server.add("250 OK\r\n")
    } else {
      server.add("250 OK\r\n")
    }
  }
}

// Reads a mail to its end, and returns the change that it lists, or none if it's cut short.
fn read_change(server: net.Conn, edit lines: streams.LineReader) -> Text? {
  var change = ""
  while server.next_line(edit lines) {
    line = lines.line().utf8_lossy()
    if line == "." { return change }
    if line.starts_with("Sudoku") and line.cut_text(": ").1 is some(encoded) {
      change = encoded.replace("=E2=86=92", "→")
    }
  }

  none
}
