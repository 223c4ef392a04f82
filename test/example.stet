// Runs README.md's session, as it prints it but for the port, and compares each reply.
import exec
import settings
import ./readme

fn bash(script: Str) -> exec.Command { exec.any_program("bash", ["-ec", script]) }

fn main() {
  port = settings.port("PORT") else panic("PORT isn't set")
  blocks = ["A first session", "Correcting a mistake", "Correcting a length"]
    .flat_map(heading => readme.blocks_under(heading))
    .map(block => block.replace("7400", "{port}"))
  ["stet build", start, client, _, ..] = blocks else panic("README.md's session begins differently")

  // The server is built already. Its temporary folder goes in this one, which is cleared afterward.
  setup = `mkdir tmp; ln -s "$PROGRAM" tmp/main; export TMPDIR="$PWD"`
  options = exec.Start { output: :pipe, error: :inherit }
  :started(server) =
    exec.start(bash("{setup}\nexec {start}"), options) else panic("Bash didn't start")
  if Exec.stream(server, :output)?.next() is none { panic("the server didn't start") }

  for step in blocks[3..].chunks(2) {
    [commands, shown] = step else panic("README.md shows no reply to its last command")
    reply = exec.output(bash("{client}\n{commands}"), timeout: 60s)
    if reply.trim_end() != shown { panic("README.md shows {shown}, but the reply is {reply}") }
  }

  if exec.stop(server, :int, 30s) is not :exited(0) { panic("Ctrl-C didn't stop the server") }
}
