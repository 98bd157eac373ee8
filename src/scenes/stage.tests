// Runs the real main on a simulated network, disk and clock, and talks to it as its clients do.
import server/scenarios { write_bytes }
import ../main

// Nina and Omar are negotiators, and Ann and Bob are lawyers.
const everyone = ["nina", "omar", "ann", "bob"]

fn token(name: Str) -> Text { "{name}-0123456789abcdef" }

pub fn log_in(connection: Str, name: Str) {
  expect send(connection, "LOGIN {token(name)}") == "OK {name}"
}

// Gives each person a connection under their own name.
fn log_everyone_in() {
  for name in everyone { log_in(name, name) }
}

pub fn with_server(scenario: fn()) {
  tokens = "TOKENS={everyone.map(name => "{name}:{token(name)}").join(",")}"
  settings: List<Str> = ["--listen", "127.0.0.1:8090", tokens, "NEGOTIATORS=nina,omar"]
  scenarios.run(main.main, settings: settings, () => {
    log_everyone_in()
    scenario()
  })
}

// Sends lines on the named connection, which stays open, and returns what arrives.
pub fn send(connection: Str, lines: Str) -> Text {
  write_bytes(connection, "{lines}\n", 10s).bytes().utf8_lossy().trim_end()
}

pub fn publish(connection: Str, version: Int, steps: [Str]) -> Text {
  send(connection, "EDIT msa {version}\n{steps.join("\n")}\nCOMMIT")
}

pub fn receive(connection: Str) -> Text { send(connection, "") }

// Each line is a clause's number and its text.
pub fn puts(lines: [Str]) -> Text { lines.map(line => "PUT {line}").join("\n") }

// Publishes these clauses, and has Ann watch some of them and listen.
pub fn with_contract(lines: [Str], watched: [Str], scenario: fn()) {
  with_server(() => {
    expect publish("nina", 0, [puts(lines)]) == "OK 1 0"
    for number in watched {
      expect send("ann", "WATCH msa {number}").starts_with("OK 1 ")
    }

    expect send("ann", "LISTEN") == "OK"
    scenario()
  })
}

pub fn chains_sent_to_ann() -> List<Text> {
  receive("ann").lines().filter(line => line.contains("CHAIN ")).map(line => copy line)
}

// Adds words to a clause of version 1, and expects these to be all the chains that Ann is sent.
pub fn expect_chains_on_rewording(line: Str, chains: [Text]) {
  expect publish("nina", 1, ["PUT {line} And more."]) == "OK 2 0"
  expect chains_sent_to_ann() == chains
}

// Deletes a clause of version 2, and expects Nina and Ann to be told that just this is broken.
pub fn expect_broken_on_deleting(number: Str, reference: Str) {
  expect publish("nina", 2, ["DELETE {number}"]) == "OK 3 1\nBROKEN {reference}"
  expect receive("ann").ends_with("\nBROKEN {reference}\nEND")
}
