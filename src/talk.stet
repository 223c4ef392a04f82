// Handles one connection. A write gets its reply only once it's on disk, and a read sees only
// what's on disk.
import error
import net
import tasks
import server/listener { Connection }
import server/rules
import ./protocol
import ./rejection { Rejection }
import ./state { database }

const max_line_size = 4_096

pub const options: listener.Options = listener.Options {
  idle_timeout: 30m,
  read_timeout: 1m,
  shutdown_timeout: 10s,
}

pub fn handle_connection(edit connection: Connection) {
  loop {
    connection.mark_idle()  // A shutdown doesn't wait for a connection that is between requests.
    line = connection.read_line(max_line_size)
    respond(edit connection, line) catch e {
      match e {
        Rejection(rejection) => {
          connection.send("ERR {rejection.reason.name} {rejection.detail}\n")

          // The client may be speaking another protocol, so its later lines mustn't run.
          if rejection.reason is :unknown { return }
        }
        error.Error(failure) => connection.send(report_unsaved(failure))
        listener.EndReason(reason) => fail reason
      }
    }
  }
}

fn report_unsaved(failure: error.Error) -> Str {
  Log.line("can't save a change: {failure}")
  if failure.had_no_effect() {
    "ERR down nothing was saved\n"
  } else {
    "ERR unsure it may or may not have been saved\n"
  }
}

// The listener calls this whenever a connection ends, unless handle_connection returned normally.
pub fn send_goodbye(socket: net.Conn, reason: listener.EndReason) {
  match reason {
    :full => _ = Net.write(socket, "ERR busy try again later\n")
    :too_long => _ = Net.write(socket, "ERR long a line has at most {max_line_size} bytes\n")
    :draining | :idle | :stopped(_) | :closed | :aborted => {}
  }
}

fn respond(edit connection: Connection, line: [u8]) {
  match protocol.parse_request(line) {
    :add_tunnel(name, length) => {
      database.change(rules.no_caller(), (state, _) => state.add_tunnel(name, length))
      connection.send("OK\n")
    }
    :list_tunnels => list_tunnels(edit connection)
  }
}

fn list_tunnels(edit connection: Connection) {
  tunnels = database.state().tunnels.all().to_list()
  for (name, tunnel) in tunnels { connection.send("TUNNEL {name} {tunnel.length}\n") }
  connection.send("OK {tunnels.size}\n")
}
