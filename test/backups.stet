// Follows README.md's steps to back up and to restore, as it prints them but for the port.
import exec
import net
import settings
import ./serving { Client, with_server }

const readme: Str = embed "../README.md"

const just_t = "TUNNEL t 5000 / OK 1"

fn main() {
  port = settings.port("PORT") else panic("PORT isn't set")
  restore_through_a_link(port)
  restore_four_times(port)
  restore_earlier_archives(port)
}

fn restore_through_a_link(port: net.Port) {
  site = Site(port, "linked/site", "mkdir ../vol && ln -s ../vol data")
  site.send("TUNNEL t 5000", "OK")
  site.send("COMMIT t\nCRACK 100-200 1-2 2026-03-01T00:00:00Z\nEND", "OK 1")
  site.run(backup_steps())

  elsewhere = Site(port, "unrelated/site", "cp ../../linked/site/backup.tar.gz .")
  elsewhere.expect_restored("QUERY t all all cracked", "AREA 100-200 1-2 / OK 1 100")

  site.send("TUNNEL later 1", "OK")
  site.expect_restored("TUNNELS", just_t)
  site.run(`test "$(readlink data)" = ../vol`)
}

fn restore_four_times(port: net.Port) {
  site = Site(port, "repeated/site", "")
  site.send("TUNNEL t 5000", "OK")
  site.run(backup_steps())

  names = ["a", "b", "c", "d"]
  for name in names {
    site.send("TUNNEL {name} 1", "OK")
    site.expect_restored("TUNNELS", just_t)
  }

  kept = site.sets_aside().map(data => site.ask("TUNNELS", data))
  if kept.sorted() != names.map(name => "TUNNEL {name} 1 / TUNNEL t 5000 / OK 2") {
    panic("the data that was set aside has {kept}")
  }
}

// README.md used to give this, and owners still have its archives.
const earlier_backup = "(umask 077; tar -czf backup.tar.gz data)"

fn restore_earlier_archives(port: net.Port) {
  site = Site(port, "earlier/site", "")
  site.send("TUNNEL t 5000", "OK")
  site.run("{earlier_backup} && mv backup.tar.gz whole")
  site.send("TUNNEL later 1", "OK")

  for make_archive in [
    "",
    "head -c $(($(wc -c < whole) / 2)) whole > backup.tar.gz",
    "cd .. && ln -s ../site/data data && {earlier_backup} && mv backup.tar.gz site",
  ] {
    site.run(make_archive)
    if site.restore("TUNNELS", just_t) { panic("a server started after {make_archive}") }
    site.send("TUNNELS", "TUNNEL later 1 / TUNNEL t 5000 / OK 2")
  }

  site.run("cp whole backup.tar.gz")
  site.expect_restored("TUNNELS", just_t)
}

// ## README.md's steps

fn backup_steps() -> Text { printed_steps()[0] }

fn restore_steps() -> Text { printed_steps()[1] }

fn printed_steps() -> List<Text> {
  rest = readme.cut_text("\n## Backups\n").1 else panic("README.md has no section on backups")
  blocks = rest.cut_text("\n## ").0.split_text("\n\n").filter(it => it.starts_with("    "))
  if blocks.size != 2 { panic("README.md should print two sets of steps") }
  blocks.map(block => "{block}")
}

// ## A folder that the server is run from

type Site { port: net.Port, folder: Text }

fn Site.new(port: net.Port, folder: Str, setup: Str) -> Site {
  _ = shell(`mkdir -p "$0/tmp" && ln -s "$PROGRAM" "$0/tmp/main"`, folder)
  site = Site { port, folder }
  site.run(setup)
  site
}

fn shell(line: Str, argument: Str) -> Text {
  exec.output(exec.any_program("sh", ["-c", line, argument]), timeout: 60s)
}

fn Site.output_of(self, line: Str) -> Text { shell("cd \"$0\" || exit\n{line}", @folder) }

fn Site.run(self, line: Str) { _ = @output_of(line) }

// Returns each folder near the site that has a store, other than `data`.
fn Site.sets_aside(self) -> List<Text> {
  found = @output_of(`find .. -name state.0 ! -samefile data/state.0 -printf '%h\n'`)
  found.lines().map(line => "{line}")
}

// These two start a server for one request.
fn Site.ask(self, request: Str, data: Str) -> Text {
  var reply = ""
  with_server(@port, "{@folder}/{data}", () => {
    var client = Client(@port)
    reply = client.ask(request)
  })

  reply
}

fn Site.send(self, request: Str, reply: Str) {
  with_server(@port, "{@folder}/data", () => @expect_reply(request, reply))
}

fn Site.expect_reply(self, request: Str, expected: Str) {
  var client = Client(@port)
  reply = client.ask(request)
  if reply != expected { panic("in {@folder}, expected {expected}, but got {reply}") }
}

// Returns whether the steps started a server, which has to give this reply. If they didn't, they
// have to end with an error.
fn Site.restore(self, request: Str, reply: Str) -> Bool {
  steps = restore_steps().replace("127.0.0.1:7400", "127.0.0.1:{@port}")
  command = exec.any_program("sh", ["-c", "cd \"$0\" || exit\n{steps}", @folder])
  options = exec.Start { output: :pipe, error: :inherit, group: :tree(0s) }
  :started(child) = exec.start(command, options) else panic("the shell didn't start")

  var output = Exec.stream(child, :output) else panic("the shell has no output")
  var printed = ""
  while output.next() is some(piece) {
    printed.add(piece.utf8_lossy())
    if printed.contains("listening on ") {
      @expect_reply(request, reply)
      _ = exec.stop(child, :term, 30s)
      return true
    }
  }

  if exec.wait_for_end(child) is :exited(0) { panic("in {@folder}, the steps hid an error") }
  false
}

fn Site.expect_restored(self, request: Str, reply: Str) {
  if not @restore(request, reply) { panic("in {@folder}, nothing was restored") }
}
