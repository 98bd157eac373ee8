// Handles one connection. A write gets its reply only once it's safely on disk.
import net
import server/listener
import server/rules
import ./state { database }

const max_line_size = 33 << 10

pub const options: listener.Options = listener.Options { shutdown_timeout: 4s }

pub fn handle_connection(edit connection: listener.Connection) {
  loop {
    connection.mark_idle()  // A shutdown doesn't wait for a connection that is between requests.
    words = connection.read_line(max_line_size).utf8_lossy().words().map(word => copy word)
    ["PUT", contract, number, ..] = words else return connection.send("ERR unknown\n")
    text = words[3..].join(" ")
    existed = database.change(
      rules.no_caller(),
      (state, _) => state.put(contract, number, text),
    ) catch e {
      Log.line("can't save a change: {e}")
      return connection.send("ERR down\n")
    }

    connection.send(if existed { "OK replaced\n" } else { "OK added\n" })
  }
}

// The listener calls this whenever a connection ends, unless handle_connection returned normally.
pub fn send_goodbye(socket: net.Conn, reason: listener.EndReason) {
  match reason {
    :full => _ = Net.write(socket, "ERR busy the broker has no room for this connection\n")
    :too_long => _ = Net.write(socket, "ERR too-large the line is too long\n")
    :draining | :idle | :stopped(_) | :closed | :aborted => {}
  }
}
