// Lines and bodies that are unknown, empty, too long, cut off or too slow.
import server/scenarios { close, write_bytes }
import ../main { with_server }
import ./helpers {
  commit, on, one_crack, one_crack_job, plan_for, send, two_jobs, with_plan, with_tunnel,
}

with scenarios

test "a line that isn't a command closes the connection, and the lines after it aren't run" {
  with_server(() => {
    reply = write_bytes("stranger", "HELLO\nTUNNEL t 5\n", 1s)
    expect reply.bytes() == "ERR unknown there's no such command\n"
    expect reply.is_closed()
    expect send("a", "x".repeat(5_000)) == "ERR long a line has at most 4096 bytes"
    expect send("b", "TUNNELS") == "OK 0"
  })
}

test "an empty body is accepted, and a blank line is neither a record nor a command" {
  with_tunnel([], () => {
    expect commit("planner", one_crack()) == "OK 1"
    expect plan_for("crack") == one_crack_job
    expect send("planner", "COMMIT t\nEND") == "OK 0"
    expect send("planner", "RECORD 1\nEND") == "OK 0"

    expect commit("planner", ["LEAK 100-200 1-2 {on("03-01")}", ""])
      == "ERR bad line 2: expected a CRACK, LEAK, REPAIR or LINING with its arguments"
    expect send("planner", "QUERY t all all wet") == "OK 0 0"

    reply = write_bytes("planner", "\n", 1s)
    expect reply.bytes() == "ERR unknown there's no such command\n"
    expect reply.is_closed()
  })
}

test "a request that's cut off partway through its line isn't run" {
  with_plan(() => {
    expect write_bytes("a", "CLOSE 1", 1s).bytes().is_empty()  // It could have been "CLOSE 12".
    close("a")
    expect send("b", "JOBS 1") == two_jobs
  })
}

test "a commit that never reaches its END saves nothing" {
  with_tunnel([], () => {
    expect send("a", "COMMIT t\nCRACK 0-5 1-2 {on("03-01")}") == ""
    close("a")
    expect send("b", "RECORDS t all") == "OK 0"
  })
}

test "a body that trickles in is cut off in the end, and saves nothing" {
  with_tunnel([], () => {
    expect send("slow", "COMMIT t") == ""
    for _ in 0..11 {
      expect not write_bytes("slow", "CRACK 0-5 1-2 {on("03-01")}\n", 50s).is_closed()
    }

    expect write_bytes("slow", "CRACK 0-5 1-2 {on("03-01")}\n", 50s).is_closed()
    expect send("a", "RECORDS t all") == "OK 0"
  })
}
