// Follows README.md's steps to back up and to restore, as it prints them but for the port.
import exec
import net
import settings
import ./readme
import ./serving { Client, with_server }

const just_t = "TUNNEL t 5000 / OK 1"

fn main() {
  port = settings.port("PORT") else panic("PORT isn't set")
  restore_through_a_link(port)
  restore_four_times(port)
  restore_earlier_archives(port)

  for index, layout in layouts {
    site = Site(port, "layout {index}/site", layout)
    site.serve_and_expect("TUNNEL t 5000", "OK")
    site.run("{backup_steps()}\ncp backup.tar.gz whole")
    restore_any_archive(site)
    restore_whatever_fails(site)
    lose_the_data(site)
  }
}

fn restore_through_a_link(port: net.Port) {
  site = Site(port, "linked/site", "mkdir ../vol && ln -s ../vol data")
  site.serve_and_expect("TUNNEL t 5000", "OK")
  site.serve_and_expect("COMMIT t\nCRACK 100-200 1-2 2026-03-01T00:00:00Z\nEND", "OK 1")
  site.run(backup_steps())

  elsewhere = Site(port, "unrelated/site", "cp ../../linked/site/backup.tar.gz .")
  elsewhere.expect_restored("QUERY t all all cracked", "AREA 100-200 1-2 / OK 1 100")

  site.serve_and_expect("TUNNEL later 1", "OK")
  site.expect_restored("TUNNELS", just_t)
  site.run(`test "$(readlink data)" = ../vol`)
}

fn restore_four_times(port: net.Port) {
  site = Site(port, "repeated/site", "")
  site.serve_and_expect("TUNNEL t 5000", "OK")
  site.run(backup_steps())

  names = ["a", "b", "c", "d"]
  for name in names {
    site.serve_and_expect("TUNNEL {name} 1", "OK")
    site.expect_restored("TUNNELS", just_t)
  }

  kept = site.sets_aside().map(data => site.serve_and_ask("TUNNELS", data))
  if kept.sorted() != names.map(name => "TUNNEL {name} 1 / TUNNEL t 5000 / OK 2") {
    panic("the data that was set aside has {kept}")
  }
}

// README.md used to give this, and owners still have its archives.
const earlier_backup = "(umask 077; tar -czf backup.tar.gz data)"

fn restore_earlier_archives(port: net.Port) {
  site = Site(port, "earlier/site", "")
  site.serve_and_expect("TUNNEL t 5000", "OK")
  site.run("{earlier_backup} && mv backup.tar.gz whole")
  site.serve_and_expect("TUNNEL later 1", "OK")

  for make_archive in [
    "",
    "head -c $(($(wc -c < whole) / 2)) whole > backup.tar.gz",
    "cd .. && ln -s ../site/data data && {earlier_backup} && mv backup.tar.gz site",
  ] {
    site.run(make_archive)
    if site.restore("TUNNELS", just_t) { panic("a server started after {make_archive}") }
    site.serve_and_expect("TUNNELS", "TUNNEL later 1 / TUNNEL t 5000 / OK 2")
  }

  site.run("cp whole backup.tar.gz")
  site.expect_restored("TUNNELS", just_t)
}

// ## Exactly what was backed up, or an error with the present data untouched

const layouts: List<Text> = [
  "",
  "mkdir ../vol && ln -s ../vol/ data",
  `mkdir -p "../a disk/it's" && ln -s "$PWD/../a disk/it's" data`,
  "mkdir ../vol && ln -s vol ../link && ln -s ../link data",
]

// Returns whether the steps restored the backup. Either way, nothing else may be lost or changed.
fn Site.check_restore(self, setup: Str = "") -> Bool {
  (link, present, aside) = (@link(), @checksum("data"), @checksums_aside())
  was_restored = @restore("TUNNELS", just_t, setup)
  is_kept = if was_restored {
    @checksums_aside() == (aside + [present]).sorted()
  } else {
    @checksum("data") == present and @checksums_aside() == aside
  }

  if not (is_kept and @link() == link) { panic("in {@folder}, the present data wasn't kept") }
  if was_restored { @serve_and_expect("TUNNEL later 1", "OK") }
  was_restored
}

fn Site.link(self) -> Text { @output_of("readlink data || true") }

fn Site.checksum(self, data: Str) -> Text { @output_of("cat \"{data}\"/* | cksum") }

fn Site.checksums_aside(self) -> List<Text> { @sets_aside().map(it => @checksum(it)).sorted() }

fn restore_any_archive(site: Site) {
  site.serve_and_expect("TUNNEL later 1", "OK")

  // These archives are whole, and what's in them isn't.
  for spoil in [
    "rm data/*",
    "rm data/* && echo hello > data/notes.txt",
    "rm data/state.1",
    "truncate -s 0 data/*",
    "truncate -s 1000 data/state.1",
    "printf spoilt | dd of=data/state.1 bs=1 seek=500 conv=notrunc status=none",
    "mv data other",
    "rm -r data && touch data",
    "rm -r data && ln -s nowhere data",
    `rm -r data && ln -s "$(realpath ../data)" data`,
    `ln -sf "$(realpath ../data)"/* data`,
  ] {
    site.run("""
      mkdir spoilt && cd spoilt && tar -xzf ../whole && {spoil} &&
        tar -czf ../backup.tar.gz * && cd .. && rm -r spoilt
      """)
    if site.check_restore() { panic("a server started after {spoil}") }
  }

  size = site.output_of("wc -c < whole").trim().to_int() else panic("wc gave no size")
  for at in [0, 4, 20, size / 4, size / 2, size - 20, size - 8, size - 1] {
    site.run("head -c {at} whole > backup.tar.gz")
    if site.check_restore() { panic("a server started from {at} of {size} bytes") }

    // A change may be harmless, as it is to the time in gzip's header.
    site.run("cp whole backup.tar.gz")
    site.run("printf x | dd of=backup.tar.gz bs=1 seek={at} conv=notrunc status=none")
    _ = site.check_restore()
  }

  site.run("cp whole backup.tar.gz")
}

// This stands in for a command, and counts down to the call that goes wrong.
const faulty_command = """
  #!/bin/sh
  PATH=$REAL_PATH
  left=$(($(cat countdown) - 1))
  echo $left > countdown
  [ $left != 0 ] || exit 1
  exec "$(basename "$0")" "$@"
  """

const use_faulty_commands = `export REAL_PATH="$PATH" PATH="$PWD/faulty:$PATH"`

// Has each of the commands that the steps run fail in turn.
fn restore_whatever_fails(site: Site) {
  site.run("mkdir faulty && cat > faulty/any <<'END'\n{faulty_command}\nEND\nchmod +x faulty/any")
  site.run(
    "for it in cp date ln mkdir mktemp mv realpath rm sync tar; do ln -s any faulty/$it; done"
  )

  var call = 1
  loop {
    was_restored = site.check_restore("echo {call} > countdown; {use_faulty_commands}")
    if site.output_of("cat countdown").trim() == "1" {
      if not was_restored {
        panic("in {site.folder}, nothing failed, and nothing was restored")
      }

      return
    }

    call += 1
  }
}

// A backup of nothing has to fail, and keep the last archive, which is then enough to restore.
fn lose_the_data(site: Site) {
  for lose in ["rm data/*", `rm -r "$(realpath data)"`] {
    link = site.link()
    site.run("{lose} && ! (\n{backup_steps()}\n)")
    site.expect_restored("TUNNELS", just_t)
    if site.link() != link { panic("in {site.folder}, the link wasn't kept") }
  }
}

// ## README.md's steps

fn backup_steps() -> Text { printed_steps()[0] }

fn restore_steps() -> Text { printed_steps()[1] }

fn printed_steps() -> List<Text> {
  blocks = readme.blocks_under("Backups")
  if blocks.size != 2 { panic("README.md should print two sets of steps") }
  blocks
}

// ## A folder that the server is run from

type Site { port: net.Port, folder: Text }

fn Site.new(port: net.Port, folder: Str, setup: Str) -> Site {
  _ = shell(`mkdir -p "$0/tmp" && ln -s "$PROGRAM" "$0/tmp/main"`, folder)
  site = Site { port, folder }
  site.run(setup)
  site
}

fn shell(line: Str, argument: Str) -> Text {
  exec.output(exec.any_program("sh", ["-c", line, argument]), timeout: 60s)
}

fn Site.output_of(self, line: Str) -> Text { shell("cd \"$0\" || exit\n{line}", @folder) }

fn Site.run(self, line: Str) { _ = @output_of(line) }

// Returns each folder near the site that has a store, other than `data`.
fn Site.sets_aside(self) -> List<Text> {
  found = @output_of(`find .. -name state.0 ! -samefile data/state.0 -printf '%h\n'`)
  found.lines().map(line => "{line}")
}

// These two start a server for one request, and then stop it.
fn Site.serve_and_ask(self, request: Str, data: Str) -> Text {
  var reply = ""
  with_server(@port, "{@folder}/{data}", () => {
    var client = Client(@port)
    reply = client.ask(request)
  })

  reply
}

fn Site.serve_and_expect(self, request: Str, reply: Str) {
  with_server(@port, "{@folder}/data", () => @expect_of_running_server(request, reply))
}

fn Site.expect_of_running_server(self, request: Str, expected: Str) {
  var client = Client(@port)
  reply = client.ask(request)
  if reply != expected { panic("in {@folder}, expected {expected}, but got {reply}") }
}

// Returns whether the steps started a server, which has to give this reply. If they didn't, they
// have to end with an error.
fn Site.restore(self, request: Str, reply: Str, setup: Str = "") -> Bool {
  steps = restore_steps().replace("127.0.0.1:7400", "127.0.0.1:{@port}")
  command = exec.any_program("sh", ["-c", "cd \"$0\" || exit\n{setup}\n{steps}", @folder])
  options = exec.Start { output: :pipe, error: :inherit, group: :tree(0s) }
  :started(child) = exec.start(command, options) else panic("the shell didn't start")

  var output = Exec.stream(child, :output) else panic("the shell has no output")
  var printed = ""
  while output.next() is some(piece) {
    printed.add(piece.utf8_lossy())
    if printed.contains("listening on ") {
      @expect_of_running_server(request, reply)
      _ = exec.stop(child, :term, 30s)
      return true
    }
  }

  if exec.wait_for_end(child) is :exited(0) { panic("in {@folder}, the steps hid an error") }
  false
}

fn Site.expect_restored(self, request: Str, reply: Str) {
  if not @restore(request, reply) { panic("in {@folder}, nothing was restored") }
}
