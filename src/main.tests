// Tests of requests, the sending of notices, races and failures. Like those in scenes/, which try
// what a notice says, they run the real main on a simulated network, disk and clock.
import tasks
import server/scenarios {
  close, checkpoint, power_loss, send_sigterm, set_disk_fault, start, write_bytes,
}
import ./scenes/stage { log_in, publish, receive, send, with_contract, with_server }

with scenarios

// ## Requests

test "a confirmed edit survives a power failure" {
  with_server(() => {
    expect publish("nina", 0, ["PUT 2 Pay now.", "PUT 1 Fees", "PUT 3 Law"]) == "OK 1 0"
    expect publish("nina", 1, ["MOVE 2 1.1", "DELETE 3"]) == "OK 2 0"
    power_loss()
    start([])
    log_in("later", "ann")
    expect send("later", "READ msa") == "OK 2 2\n1 Fees\n1.1 Pay now."
  })
}

test "an edit that's refused, aborted or cut off changes nothing" {
  with_server(() => {
    expect publish("nina", 0, ["PUT 1 Fees", "DELETE 2"]) == "ERR missing there's no clause 2"
    expect send("nina", "EDIT msa\nPUT 1 Fees\nCOMMIT").starts_with("ERR bad")
    expect send("nina", "EDIT msa 0\n\nPUT 1 Fees\nABORT\n") == "OK aborted"
    expect send("nina", "EDIT msa 0\nPUT 1 Fees") == ""
    close("nina")
    expect send("ann", "READ msa") == "ERR missing there's no contract msa"
  })
}

test "of two edits to the same version, only one is taken" {
  with_server(() => {
    replies =
      simulate(only: [], () => tasks.map(["nina", "omar"], who => publish(who, 0, ["PUT 1 x"])))
    expect replies.sorted() == ["ERR stale msa is at version 1", "OK 1 0"]
  })
}

test "a line that isn't a command closes the connection" {
  with_server(() => {
    reply = write_bytes("nina", "HELLO\nREAD msa\n", 1s)
    expect reply.bytes() == "ERR unknown there's no such command\n" and reply.is_closed()
  })
}

test "an edit with too many steps closes the connection" {
  with_server(() => {
    reply = write_bytes("nina", "EDIT msa 0\n{"PUT 1 x\n".repeat(20_001)}COMMIT\n", 1s)
    expect reply.bytes() == "ERR too-large the line or the edit is too long\n" and reply.is_closed()
  })
}

test "a client without a token is told nothing, and is cut off" {
  with_server(() => {
    expect publish("nina", 0, ["PUT 1 Secret"]) == "OK 1 0"
    reply = write_bytes("stranger", "{each("READ msa", "LOGIN", "LOGIN guess")}\nREAD msa\n", 1s)
    expect reply.bytes().utf8_lossy().lines() is [only] and only.starts_with("ERR denied")
    expect reply.is_closed()
  })
}

test "a lawyer can't edit" {
  with_server(() => {
    expect publish("ann", 0, ["PUT 1 Fees"]) == "ERR denied only a negotiator may edit"
    expect send("ann", "READ msa") == "ERR missing there's no contract msa"
  })
}

test "a watch follows its clause through renumbering, and ends with it" {
  with_server(() => {
    expect publish("nina", 0, ["PUT 1 Fees", "PUT 2 Law", "PUT 3 Term"]) == "OK 1 0"
    expect send("ann", "WATCH msa 1\nWATCH msa 1\nWATCH msa 2") == "OK 1 Fees\nOK 1 Fees\nOK 1 Law"
    expect publish("nina", 1, ["MOVE 1 4", "DELETE 2", "PUT 2 Notices"]) == "OK 2 0"
    expect send("ann", "WATCHES msa") == "OK 2 1\n4 Fees"
    expect send("ann", "WATCH msa 1") == "ERR missing there's no clause 1"

    expect send("bob", "UNWATCH msa 4") == "ERR missing you have no watch on clause 4"
    expect send("ann", "UNWATCH msa 4\nWATCHES msa") == "OK\nOK 2 0"
  })
}

// ## Notices

// Ann watches clause 3, which relies on 1 by way of 2. Bob watches clause 4, which stands alone.
fn with_watchers(scenario: fn()) {
  with_server(() => {
    steps: List<Str> = [
      `PUT 1 "Day" means a weekday.`,
      "PUT 2 Pay in 5 Days.",
      "PUT 3 See clause 2.",
      "PUT 4 Law",
    ]
    expect publish("nina", 0, steps) == "OK 1 0"
    expect send("ann", "WATCH msa 3\nLISTEN") == "OK 1 See clause 2.\nOK"
    expect send("bob", "WATCH msa 4\nLISTEN") == "OK 1 Law\nOK"
    scenario()
  })
}

const redefinition = `PUT 1 "Day" means a holiday.`
const redefinition_notice = """
  NOTICE 1 affected msa 2 nina
  CHANGED 1 "Day" means a [-weekday-]\{+holiday+}.
  CHAIN 1 > 2 uses "Day" > 3 cites 2
  END
  """

test "an edit reaches the lawyer whose clause depends on it, and no other" {
  with_watchers(() => {
    expect publish("nina", 1, [redefinition]) == "OK 2 0"
    expect receive("ann") == redefinition_notice
    expect receive("ann") == "" and receive("bob") == ""
  })
}

test "an edit that reaches a lawyer by several ways, and round a circle, gives one notice" {
  with_watchers(() => {
    expect publish("nina", 1, ["PUT 2 Pay in 5 Days, subject to clauses 1 to 3."]) == "OK 2 0"
    expect receive("ann").starts_with("NOTICE 1 affected msa 2 nina")
    expect send("ann", "WATCH msa 2").starts_with("OK")
    expect publish("omar", 2, [redefinition]) == "OK 3 0"
    expect receive("ann").lines() == [
      "NOTICE 2 affected msa 3 omar",
      `CHANGED 1 "Day" means a [-weekday-]{+holiday+}.`,
      "CHAIN 1 > 2 cites 1",
      "CHAIN 1 > 2 cites 1 > 3 cites 2",
      "END",
    ]
  })
}

test "renumbering is only reported as that, and only to those whose clause has a new number" {
  with_watchers(() => {
    expect publish("nina", 1, ["MOVE 2 7", "MOVE 4 2", "PUT 3 See clause 7."]) == "OK 2 0"
    expect receive("ann") == ""
    expect receive("bob") == "NOTICE 1 renumbered msa 2 nina\nRENUMBERED 4 2\nEND"
  })
}

test "a broken reference is reported to the negotiator and to the lawyer, once" {
  with_watchers(() => {
    expect publish("nina", 1, ["DELETE 2"]) == "OK 2 1\nBROKEN 3 cites 2"
    expect receive("ann").ends_with("OLD-CHAIN 2 > 3 cites 2\nBROKEN 3 cites 2\nEND")
    expect publish("nina", 2, ["PUT 5 Notices"]) == "OK 3 0"
    expect receive("ann") == "" and receive("bob") == ""
  })
}

test "a notice waits for a lawyer who's away, until it's acknowledged" {
  with_watchers(() => {
    close("ann")
    expect publish("nina", 1, [redefinition]) == "OK 2 0"
    power_loss()
    start([])
    for connection in ["office", "home"] {
      log_in(connection, "ann")
      expect send(connection, "LISTEN") == "OK\n{redefinition_notice}"
    }

    expect send("home", "ACK 1\nACK 1\nACK 2") == "OK\nOK\nERR missing you have no notice 2 yet"
    log_in("train", "ann")
    expect send("train", "LISTEN") == "OK"
  })
}

test "an edit to one contract leaves another's clauses, watches and lawyers alone" {
  with_watchers(() => {
    other = each("ms", "msa.2")
    expect send("omar", "EDIT {other} 0\nPUT 1 A\nPUT 2 B\nPUT 3 C\nCOMMIT") == "OK 1 0"
    expect send("bob", "WATCH {other} 3") == "OK 1 C"
    expect send("omar", "EDIT {other} 1\nDELETE 3\nCOMMIT") == "OK 2 0"
    expect receive("bob").starts_with("NOTICE 1 affected {other} 2 omar\n")
    expect receive("ann") == "" and send("ann", "WATCHES msa") == "OK 1 1\n3 See clause 2."

    expect publish("nina", 1, [redefinition]) == "OK 2 0"
    expect receive("ann") == redefinition_notice and receive("bob") == ""
  })
}

test "a negotiator who watches is told of her own edits, until she unwatches" {
  with_contract(["4 Pay 5.", "9 See clause 4."], [], () => {
    expect send("nina", "WATCH msa 9\nLISTEN") == "OK 1 See clause 4.\nOK"
    expect publish("nina", 1, ["PUT 4 Pay 6."]).lines() == [
      "OK 2 0",
      "NOTICE 1 affected msa 2 nina",
      `CHANGED 4 Pay [-5-]{+6+}.`,
      "CHAIN 4 > 9 cites 4",
      "END",
    ]

    expect send("nina", "UNWATCH msa 9") == "OK"
    expect publish("nina", 2, ["PUT 4 Pay 7."]) == "OK 3 0" and receive("nina") == ""
  })
}

test "an emptied contract keeps its version, and putting its clause back brings no watch back" {
  with_contract(["4 Pay 5."], ["4"], () => {
    expect publish("nina", 1, ["DELETE 4"]) == "OK 2 0"
    expect receive("ann").lines() == [
      "NOTICE 1 affected msa 2 nina",
      "REMOVED 4 [-Pay 5.-]",
      "OLD-CHAIN 4",
      "UNWATCHED 4",
      "END",
    ]

    expect send("ann", "READ msa") == "OK 2 0"
    expect publish("nina", 0, ["PUT 4 Pay 5."]) == "ERR stale msa is at version 2"
    expect publish("nina", 2, ["PUT 4 Pay 5."]) == "OK 3 0" and receive("ann") == ""
  })
}

// ## Races and failures

test "clients that act at once give a lawyer each edit once, in order" {
  with_watchers(() => {
    simulate(only: [], () => {
      _ = tasks.map(["nina", "omar", "bob"], who => {
        if who == "bob" {
          expect send(who, "WATCH msa 1").starts_with("OK")
        } else {
          for version in 1..=2 {
            _ = publish(who, version, ["PUT 2 Pay {who} in {version} Days."])
          }
        }
      })
    })

    headings = receive("ann").lines().filter(line => line.starts_with("NOTICE"))
    expect headings.map(line => copy line.cut_last(' ').0)
      == ["NOTICE 1 affected msa 2", "NOTICE 2 affected msa 3"]
    expect send("bob", "WATCHES msa").starts_with("OK 3 2\n")
  })
}

test "an ACK loses no later notice, while edits and another connection go on" {
  with_watchers(() => {
    expect publish("nina", 1, [redefinition]) == "OK 2 0"
    expect receive("ann") == redefinition_notice
    for connection in ["home", "train"] { log_in(connection, "ann") }
    replies = simulate(only: [], () => tasks.map(["nina", "home", "train"], who => match who {
      "nina" => publish(who, 2, ["PUT 2 Pay in 6 Days."])
      "home" => send(who, "ACK 1")
      else => send(who, "LISTEN")
    }))

    second = receive("ann")
    expect replies[..2] == ["OK 3 0", "OK"] and second.starts_with("NOTICE 2 ")
    heard = "{replies[2]}\n{receive("train")}".trim_end()
    expect heard == "OK\n{second}" or heard == "OK\n{redefinition_notice}\n{second}"
    expect send("home", "LISTEN") == "OK\n{second}"
  })
}

fn edit_with_faults(replay: Str = "") {
  with_watchers(() => {
    reply = simulate(replay: replay, () => publish("nina", 1, [redefinition]))
    scenarios.wait(10s)  // If the connection was cut, the edit may still be on its way to the disk.

    log_in("lawyer", "ann")
    was_saved = send("lawyer", "READ msa").starts_with("OK 2 4\n")
    expect was_saved or reply != "OK 2 0"
    expect send("lawyer", "LISTEN") == if was_saved { "OK\n{redefinition_notice}" } else { "OK" }

    log_in("negotiator", "nina")
    retried = publish("negotiator", 1, [redefinition])
    expect retried == if was_saved { "ERR stale msa is at version 2" } else { "OK 2 0" }
    expect receive("lawyer") == if was_saved { "" } else { redefinition_notice }
  })
}

// This runs many times, with a crash, a power loss or a bad disk at each write and sync in turn.
test "whatever fails, an edit and its notice are saved together, and a retry adds no other" {
  edit_with_faults()
}

test "an edit whose connection is reset during a slow flush is saved once, with its notice" {
  edit_with_faults(
    "random_fault(step, 1), random_fault(step, 2), random_fault(step, 4), "
      + "order(3622767648), dice(368821)"
  )
}

test "nobody hears of an edit that couldn't be saved" {
  with_watchers(() => {
    set_disk_fault(:full)
    expect publish("nina", 1, [redefinition]) == "ERR down nothing was saved"
    expect receive("ann") == ""
  })
}

test "a lawyer who stops reading holds nobody up, and misses nothing" {
  with_watchers(() => {
    for version in 1..=8 {
      expect publish("nina", version, ["PUT 2 {"{version}".repeat(30_000)}"])
        == "OK {version + 1} 0"
    }

    expect receive("ann").lines().count(line => line == "END") == 8
  })
}

test "a shutdown doesn't wait for lawyers who are listening" {
  with_watchers(() => {
    since = checkpoint()
    send_sigterm()
    expect since.exit_codes() == [0]
    expect checkpoint().at - since.at < 1000
  })
}
