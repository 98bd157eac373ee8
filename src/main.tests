// These tests run the real main on a simulated network, disk and clock.
import server/scenarios { power_loss, start, write_bytes }

with scenarios

fn with_server(scenario: fn()) {
  scenarios.run(main, settings: ["--listen", "127.0.0.1:8090"], scenario)
}

// Sends lines on the named connection, which stays open, and returns what arrives.
fn send(connection: Str, lines: Str) -> Text {
  write_bytes(connection, "{lines}\n", 10s).bytes().utf8_lossy().trim_end()
}

test "a confirmed clause survives a power failure" {
  with_server(() => {
    expect send("before", "PUT msa 1 Pay now.") == "OK added"
    power_loss()
    start([])
    expect send("after", "PUT msa 1 Pay later.") == "OK replaced"
  })
}
