// Starts the built server and talks to it, for the scripts here and in slow/.
import exec
import net
import streams

pub const monday = "2020-03-02T12:00:00Z"
pub const body_lines = 50_000

pub fn with_server<E>(port: net.Port, folder: Str, work: fn() fails E) {
  program = Env.get("PROGRAM") else panic("PROGRAM isn't set")
  command = exec.any_program(program, ["--listen", "127.0.0.1:{port}", "--data", folder])
  :started(server) = exec.start(command, exec.Start { output: :pipe, error: :inherit })
    else panic("the server didn't start")
  if Exec.stream(server, :output)?.next() is none { panic("the server didn't start") }

  work()
  if exec.stop(server, :term, 30s) is not :exited(0) { panic("the server didn't stop cleanly") }
}

pub type Client { socket: net.Conn, lines: streams.LineReader }

pub fn Client.new(port: net.Port) -> Client {
  Client { socket: net.connect("127.0.0.1", port), lines: streams.LineReader.new_fail_fast(4_096) }
}

// Sends a request, passes each line that its reply lists to `on_listed`, and returns the last line.
fn Client.exchange(edit self, request: Str, on_listed: fn([u8])) -> Text {
  @socket.add("{request}\n")
  while @socket.next_line(edit @lines) {
    line = @lines.line()
    if line.starts_with("OK") or line.starts_with("ERR") { return line.utf8_lossy() }
    on_listed(line)
  }

  panic("the server closed the connection during its reply to {request.cut('\n').0}")
}

// Checks how the reply ends, and how many lines it lists before that.
pub fn Client.check(edit self, request: Str, ending: Str, listed: Int = 0) {
  var count = 0
  last = @exchange(request, _ => count += 1)
  if last != ending or count != listed {
    panic("expected {listed} lines and {ending}, but got {count} and {last}")
  }
}

// Returns the whole reply, with " / " between its lines.
pub fn Client.ask(edit self, request: Str) -> Text {
  var listed = ""
  last = @exchange(request, line => listed.add("{line.utf8_lossy()} / "))
  listed + last
}

// Returns a commit with a crack at the start of each meter, 10 cm long and two sectors wide.
pub fn cracks(first_meter: Int, count: Size) -> Text {
  lines = List.filled_by(count, i => {
    start = (first_meter + i) * 100
    "CRACK {start}-{start + 10} 11-1 {monday}"
  })

  "COMMIT w\n{lines.join("\n")}\nEND"
}
