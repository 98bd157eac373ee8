// Handles one connection. A write gets its reply, and a notice is sent, only once it's safely on
// disk.
import error
import net
import server/listener
import server/marks
import server/rules
import server/store
import ./access { People, User }
import ./commands
import ./protocol { Request }
import ./refusal { Refusal }
import ./state { State, database }

const max_login_size = 1024
const max_line_size = protocol.max_clause_size + 1024
const max_edit_size = 4 << 20
const max_edit_steps = 20_000

pub const options: listener.Options = listener.Options { shutdown_timeout: 4s }

// `sent` is the last notice that was sent on this connection.
data Session { user: User, is_listening: Bool = false, sent: Int = 0 }

pub fn handle_connection(edit connection: listener.Connection, people: People) {
  connection.mark_idle()
  line = connection.read_line(max_login_size)
  user = people.sign_in(connection.socket, protocol.parse_login(line)) catch refusal {
    return connection.send("{refusal.reply()}\n")
  }

  connection.send("OK {user.name}\n")
  connection.idle_timeout = forever  // A lawyer may only listen. TCP keepalive drops a dead one.
  connection.read_timeout = 10m      // A person may be typing an edit's steps.
  serve(edit connection, user)
}

fn serve(edit connection: listener.Connection, user: User) {
  var session = Session { user }
  loop {
    line = next_line(edit connection, edit session)
    if line.trim().is_empty() { continue }

    // All of an edit is read before any of it is judged, so that it gets one reply.
    body = if protocol.begins_edit(line) { read_steps(edit connection) } else { some([]) }
    steps = body else {
      connection.send("OK aborted\n")
      continue
    }

    reply = respond(edit session, protocol.parse(line, steps)) catch e {
      match e {
        // The client may be speaking another protocol, so its later lines mustn't run as commands.
        Refusal(refusal) if refusal.code is :unknown => {
          return connection.send("{refusal.reply()}\n")
        }
        Refusal(refusal) => refusal.reply()
        error.Error(failure) => report_unsaved(failure)
      }
    }

    connection.send("{reply}\n")
  }
}

// Waits for a request to begin. Notices are only sent here, so that none lands inside a reply.
fn next_line(edit connection: listener.Connection, edit session: Session) -> List<u8> {
  connection.mark_idle()  // A shutdown doesn't wait for a connection that is between requests.
  if not session.is_listening { return connection.read_line(max_line_size) }

  lawyer = session.user.name
  loop {
    while next_notice(lawyer, session.sent) is some((number, lines)) {
      connection.send(lines)
      connection.mark_idle()
      session.sent = number
    }

    news = database.watch(state => state.inboxes.has_next(lawyer, session.sent)) catch failure {
      Log.line("can't wait for notices: {failure}")
      fail listener.EndReason.aborted
    }

    return connection.read_line_or(max_line_size, news.key, () => news.is_due()) else continue
  }
}

// If the disk fails, the notice is still there for the lawyer's next connection.
fn next_notice(lawyer: Str, sent: Int) -> (Int, Text)? {
  store.read_state(database.state(), state => state.inboxes.next(lawyer, sent)) catch failure {
    Log.line("can't read a notice: {failure}")
    fail listener.EndReason.aborted
  }
}

// Reads the lines of an edit up to its COMMIT, or returns none if it ends with ABORT.
fn read_steps(edit connection: listener.Connection) -> List<List<u8>>? {
  var steps = List<List<u8>>(), size = 0
  loop {
    line = connection.read_line(max_line_size)
    if line.trim() == "COMMIT" { return steps }
    if line.trim() == "ABORT" { return none }
    if line.trim().is_empty() { continue }
    size += line.size
    if size > max_edit_size or steps.size >= max_edit_steps { fail listener.EndReason.too_long }
    steps.push(line)
  }
}

fn respond(edit session: Session, request: Request) -> Text {
  user = session.user
  match request {
    :read(contract) => commands.read(database.state(), contract)
    :publish(contract, version, steps) => {
      change(state => commands.publish(edit state, user.as_negotiator(), contract, version, steps))
    }
    :watch(contract, number) => change(state => commands.watch(edit state, user, contract, number))
    :unwatch(contract, number) =>
      change(state => commands.unwatch(edit state, user, contract, number))
    :list_watches(contract) => commands.list_watches(database.state(), user, contract)
    :acknowledge(notice) => acknowledge(user, notice)
    :listen => {
      session.is_listening = true
      "OK"
    }
  }
}

// Other writes go on between the batches of a large ACK.
fn acknowledge(user: User, notice: Int) -> Text {
  var is_partly_saved = false
  loop {
    is_done = change(
      state => commands.acknowledge(edit state, user, notice)
    ) catch error.Error(failure) {
      return report_unsaved(failure, is_partly_saved)
    }

    if is_done { return "OK" }
    is_partly_saved = true
  }
}

// Runs a command on a draft of the State, and waits until its edits are on disk.
fn change<T: Copy + Owned>(
  command: pure fn(edit State) -> T fails Refusal allowing marks.Rows,
) -> T {
  database.change(rules.no_caller(), (state, _) => command(edit state))
}

fn report_unsaved(failure: error.Error, is_partly_saved: Bool = false) -> Text {
  Log.line("can't save a change: {failure}")
  if failure.had_no_effect() and not is_partly_saved {
    "ERR down nothing was saved"
  } else {
    "ERR down it may have been saved"
  }
}

// The listener calls this whenever a connection ends, unless handle_connection returned normally.
pub fn send_goodbye(socket: net.Conn, reason: listener.EndReason) {
  match reason {
    :full => _ = Net.write(socket, "ERR busy the broker has no room for this connection\n")
    :too_long => _ = Net.write(socket, "ERR too-large the line or the edit is too long\n")
    :draining | :idle | :stopped(_) | :closed | :aborted => {}
  }
}
