// Runs the longest condition over a full tunnel. The gate doesn't run this. After `stet build`, run
// it from an empty folder, with PROGRAM set to the built server and PORT to a free port.
import settings
import ../test/serving { Client, body_lines, cracks, with_server }

fn main() {
  port = settings.port("PORT") else panic("PORT isn't set")
  with_server(port, "largest", () => {
    var client = Client(port)
    client.check("TUNNEL w 100000000", "OK")
    for batch in 0..20 {
      client.check(cracks(batch * body_lines, body_lines), "OK 50000")
    }

    condition = "not wet" + " and cracked".repeat(99)
    client.check("QUERY w all all {condition}", "OK 1000000 20000000", listed: 1_000_000)
  })
}
