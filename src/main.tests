// Starts the real main on a simulated network, disk and clock, and tests how it starts and stops.
// The commands' tests are in scenes/.
import server/scenarios { checkpoint, send_sigterm, start }
import ./scenes/helpers { send, with_tunnel }

with scenarios

pub fn with_server(scenario: fn()) {
  scenarios.run(main, settings: ["--listen", "127.0.0.1:8090"], scenario)
}

pub fn with_old_data(old_files: [(Str, [u8])], scenario: fn()) {
  paths = old_files.map(file => "data/{file.0}")
  files = List.filled_by(paths.size, i => (paths[i][..], old_files[i].1))
  scenarios.run(main, settings: ["--listen", "127.0.0.1:8090"], files: files, scenario)
}

test "a shutdown doesn't wait for an idle client" {
  with_server(() => {
    expect send("a", "TUNNELS") == "OK 0"
    since = checkpoint()
    send_sigterm()
    expect since.exit_codes() == [0]
    expect checkpoint().at - since.at < 1000
  })
}

test "--check opens the data and exits, and can't be given with --listen" {
  with_tunnel([], () => {
    expect scenarios.run_command("--check").exit_code == 3
    send_sigterm()
    for (arguments, code) in [("--check", 0), ("--check --listen 127.0.0.1:8090", 2), ("", 2)] {
      ended = scenarios.run_command(arguments)
      expect ended.exit_code == code and ended.stdout == ""
    }

    start([])
    expect send("a", "TUNNELS") == "TUNNEL t 5000\nOK 1"
  })
}
