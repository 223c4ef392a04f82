// These tests run the real main on a simulated network, disk and clock.
import tasks
import server/scenarios { checkpoint, power_loss, send_sigterm, set_disk_fault, start, write_bytes }

with scenarios

fn with_server(scenario: fn()) {
  scenarios.run(main, settings: ["--listen", "127.0.0.1:8090"], scenario)
}

// Sends a request on the named connection, which stays open. Returns the reply, which is empty if
// there wasn't one.
fn send(connection: Str, request: Str) -> Text {
  write_bytes(connection, "{request}\n", 10s).bytes().utf8_lossy().trim_end()
}

// ## Tunnels and connections

test "tunnels are listed by name, and survive a power failure" {
  with_server(() => {
    expect send("a", "TUNNEL west 500") == "OK"
    expect send("a", "TUNNEL east 100000000") == "OK"
    expect send("a", "TUNNEL west 600").starts_with("ERR exists ")

    power_loss()
    start([])
    expect send("b", "TUNNELS") == "TUNNEL east 100000000\nTUNNEL west 500\nOK 2"
  })
}

test "a malformed tunnel is rejected" {
  with_server(() => {
    for request in ["TUNNEL", "TUNNEL West 5", "TUNNEL w 0", "TUNNEL w 100000001", "TUNNEL w 1.5"] {
      expect send("a", request).starts_with("ERR bad ")
    }

    expect send("a", "TUNNELS") == "OK 0"
  })
}

test "when clients add the same tunnel at once, only one succeeds" {
  with_server(() => {
    replies = simulate(only: [], () => tasks.map_index(3, i => send("client-{i}", "TUNNEL w 5")))
    expect replies.count(reply => reply == "OK") == 1
    expect replies.count(reply => reply.starts_with("ERR exists ")) == 2
  })
}

test "a line that isn't a command closes the connection, and the lines after it aren't run" {
  with_server(() => {
    reply = write_bytes("stranger", "HELLO\nTUNNEL w 5\n", 1s)
    expect reply.bytes() == "ERR unknown there's no such command\n"
    expect reply.is_closed()
    expect send("a", "x".repeat(5_000)) == "ERR long a line has at most 4096 bytes"
    expect send("b", "TUNNELS") == "OK 0"
  })
}

test "a write that can't be saved is reported, and later reads don't see it" {
  with_server(() => {
    expect send("a", "TUNNEL east 5") == "OK"
    set_disk_fault(:full)
    expect send("a", "TUNNEL west 5") == "ERR down nothing was saved"
    expect send("b", "TUNNELS") == "TUNNEL east 5\nOK 1"
  })
}

test "a shutdown doesn't wait for an idle client" {
  with_server(() => {
    expect send("a", "TUNNELS") == "OK 0"
    since = checkpoint()
    send_sigterm()
    expect since.exit_codes() == [0]
    expect checkpoint().at - since.at < 1000
  })
}
