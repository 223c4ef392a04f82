// Large requests, which take turns, and the replies that mustn't wait for them.
import server/scenarios { close, set_disk_fault, write_bytes }
import ../turns
import ./helpers { commit, night, no_lining, on, send, two_jobs, with_plan, with_tunnel }

with scenarios

// Makes tunnel t large, and has clients that stop reading take all of this address's turns.
fn take_every_turn() {
  count = turns.max_small_read + 1
  expect commit("setup", List.filled_by(count, _ => "CRACK 0-5 1-2 {on("03-01")}")) == "OK {count}"
  for name in ["stalled-1", "stalled-2"] { _ = write_bytes(name, "RECORDS t all\n", 0s) }
}

test "clients that stop reading large replies hold up only large requests, and not for long" {
  with_tunnel([], () => {
    take_every_turn()

    expect send("a", "QUERY t 100-200 all cracked") == "OK 0 0"
    expect write_bytes("a", "QUERY t all all cracked\n", 40s).bytes().starts_with("ERR busy ")
    expect write_bytes("a", "QUERY t all all cracked\n", 40s).bytes() == "AREA 0-5 1-2\nOK 1 5\n"
  })
}

test "a query that was waiting for its turn goes by the new length" {
  with_tunnel([], () => {
    take_every_turn()
    expect write_bytes("a", "QUERY t all all not wet\n", 1s).bytes().is_empty()
    expect send("b", "RESIZE t 500") == "OK"
    close("stalled-1")
    expect write_bytes("a", "", 10s).bytes() == "AREA 0-500 all\nOK 1 6000\n"
  })
}

test "a query's linings are checked before it waits for its turn, and again when that begins" {
  with_tunnel([], () => {
    expect commit("b", ["LINING 0-5 all {on("03-01")} brick"]) == "OK 1"
    take_every_turn()
    expect send("a", "QUERY t all all lining=brik") == no_lining("brik", "t")
    expect write_bytes("a", "QUERY t all all lining=brick\n", 1s).bytes().is_empty()
    expect commit("b", ["WITHDRAW 1 typo"]) == "OK 1"
    close("stalled-1")
    expect write_bytes("a", "", 10s).bytes() == "{no_lining("brick", "t")}\n"
  })
}

test "JOBS waits for a turn only if its jobs are among many records" {
  with_plan(() => {
    expect commit("a", ["LEAK 0-5 all {on("03-01")}"]) == "OK 1"
    expect send("a", "PLAN t all all leak {night} wet").ends_with("OK 2 2")
    take_every_turn()

    expect send("a", "JOBS 1") == two_jobs
    expect write_bytes("a", "JOBS 2\n", 40s).bytes().starts_with("ERR busy ")
  })
}

test "a commit is confirmed without waiting for a large query that was sent after it" {
  with_tunnel([], () => {
    take_every_turn()
    expect send("a", "COMMIT t\nLEAK 0-5 all {on("03-01")}\nEND\nQUERY t all all wet") == "OK 1"
  })
}

test "no reply waits for a later request, whether that needs the disk or a turn" {
  (first, reply) = each<(Text, Text)>(
    ("COMMIT t\nLEAK 0-5 all {on("03-01")}\nEND", "OK 1"),
    ("JOBS 1", two_jobs),
    ("CLOSE 9", "ERR missing there's no plan 9"),
  )
  (second, is_large) = each<(Text, Bool)>(
    ("TUNNEL x 5", false),
    ("RESIZE t 20000", false),
    ("COMMIT t\nLEAK 0-5 all {on("03-01")}\nEND", false),
    ("PLAN t all all leak {night} wet", false),
    ("RECORD 1\nDONE 1 {on("04-01")}\nEND", false),
    ("CLOSE 1", false),
    ("RECORDS t all", true),
    ("HISTORY t all", true),
    ("QUERY t all all wet", true),
    ("PLAN t all all leak {night} wet", true),
  )
  with_plan(() => {
    if is_large { take_every_turn() } else { set_disk_fault(:slow(1s)) }
    expect send("a", "{first}\n{second}") == reply
  })
}
