// tunnel-overlay --listen HOST:PORT [--data DIR]
// tunnel-overlay --check [--data DIR]
//
// Keeps the condition of tunnels' linings, and plans their repair. README.md has the protocol.
import cli
import net
import system
import tasks
import server/listener
import server/rules
import server/saved_state
import ./state { State, database }
import ./talk

claim never uses State.resize except [talk.resize]

data Options is cli.Cli {
  listen: net.Address?,  // where clients connect
  check: Bool,           // only open the data, and exit
  data: cli.File?,       // the folder that holds the records (data by default)
}

// The server has to start even if its memory is full, and its answers don't depend on this.
fn count_linings() {
  database.change(rules.no_caller(), (state, tx) => {
    tx.allow_when_full()
    state.count_linings()
  }) catch e {
    Log.line("can't count the linings, so conditions that name one will be slow: {e}")
  }
}

fn serve(address: net.Address) {
  has_listened = listener.serve(
    address.host,
    address.port,
    talk.options,
    port => Console.line("listening on {address.line_with_port(port)}"),
    connection => talk.handle_connection(edit connection),
    talk.send_goodbye,
  )
  if not has_listened { tasks.quit(1) }
}

// The exit code is 2 for a bad option, 3 if the data is in use, 4 if it's damaged, and 1 for any
// other failure.
fn main() {
  system.private_file_modes()  // so that this machine's other users can't read what it saves
  options = cli.read<Options>("tunnel-overlay")
  if options.check == (options.listen is not none) {
    fail cli.invalid("tunnel-overlay", "give either --listen or --check")
  }

  folder: Path = options.data?.path() else "data"
  with saved_state.Store = database.open_in(folder, saved_state.Options {}) {
    address = options.listen else return database.close()
    count_linings()
    database.upkeep().run(() => serve(address))
  }
}
