// Lines and bodies that are unknown, too long, cut off or too slow.
import server/scenarios { close, write_bytes }
import ../main { with_server }
import ./helpers { on, send, two_jobs, with_plan, with_tunnel }

with scenarios

test "a line that isn't a command closes the connection, and the lines after it aren't run" {
  with_server(() => {
    reply = write_bytes("stranger", "HELLO\nTUNNEL t 5\n", 1s)
    expect reply.bytes() == "ERR unknown there's no such command\n"
    expect reply.is_closed()
    expect send("a", "x".repeat(5_000)) == "ERR long a line has at most 4096 bytes"
    expect send("b", "TUNNELS") == "OK 0"
  })
}

test "a request that's cut off partway through its line isn't run" {
  with_plan(() => {
    expect write_bytes("a", "CLOSE 1", 1s).bytes().is_empty()  // It could have been "CLOSE 12".
    close("a")
    expect send("b", "JOBS 1") == two_jobs
  })
}

test "a commit that never reaches its END saves nothing" {
  with_tunnel([], () => {
    expect send("a", "COMMIT t\nCRACK 0-5 1-2 {on("03-01")}") == ""
    close("a")
    expect send("b", "RECORDS t all") == "OK 0"
  })
}

test "a body that trickles in is cut off in the end, and saves nothing" {
  with_tunnel([], () => {
    expect send("slow", "COMMIT t") == ""
    for _ in 0..11 {
      expect not write_bytes("slow", "CRACK 0-5 1-2 {on("03-01")}\n", 50s).is_closed()
    }

    expect write_bytes("slow", "CRACK 0-5 1-2 {on("03-01")}\n", 50s).is_closed()
    expect send("a", "RECORDS t all") == "OK 0"
  })
}
