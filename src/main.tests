// These tests run the real main on a simulated network, disk and clock.
import tasks
import server/scenarios {
  close, checkpoint, power_loss, send_sigterm, set_disk_fault, start, write_bytes,
}
import ./scenes/stage {
  chains_sent_to_ann, log_in, publish, receive, send, with_contract, with_server,
}

with scenarios

test "a confirmed edit survives a power failure" {
  with_server(() => {
    expect publish("nina", 0, ["PUT 2 Pay now.", "PUT 1 Fees", "PUT 3 Law"]) == "OK 1 0"
    expect publish("nina", 1, ["MOVE 2 1.1", "DELETE 3"]) == "OK 2 0"
    power_loss()
    start([])
    log_in("later", "ann")
    expect send("later", "READ msa") == "OK 2 2\n1 Fees\n1.1 Pay now."
  })
}

test "an edit that's refused, aborted or cut off changes nothing" {
  with_server(() => {
    expect publish("nina", 0, ["PUT 1 Fees", "DELETE 2"]) == "ERR missing there's no clause 2"
    expect send("nina", "EDIT msa\nPUT 1 Fees\nCOMMIT").starts_with("ERR bad")
    expect send("nina", "EDIT msa 0\n\nPUT 1 Fees\nABORT\n") == "OK aborted"
    expect send("nina", "EDIT msa 0\nPUT 1 Fees") == ""
    close("nina")
    expect send("ann", "READ msa") == "ERR missing there's no contract msa"
  })
}

test "of two edits to the same version, only one is taken" {
  with_server(() => {
    replies =
      simulate(only: [], () => tasks.map(["nina", "omar"], who => publish(who, 0, ["PUT 1 x"])))
    expect replies.sorted() == ["ERR stale msa is at version 1", "OK 1 0"]
  })
}

test "a line that isn't a command closes the connection" {
  with_server(() => {
    reply = write_bytes("nina", "HELLO\nREAD msa\n", 1s)
    expect reply.bytes() == "ERR unknown there's no such command\n" and reply.is_closed()
  })
}

test "an edit with too many steps closes the connection" {
  with_server(() => {
    reply = write_bytes("nina", "EDIT msa 0\n{"PUT 1 x\n".repeat(20_001)}COMMIT\n", 1s)
    expect reply.bytes() == "ERR too-large the line or the edit is too long\n" and reply.is_closed()
  })
}

test "a client without a token is told nothing, and is cut off" {
  with_server(() => {
    expect publish("nina", 0, ["PUT 1 Secret"]) == "OK 1 0"
    reply = write_bytes("stranger", "{each("READ msa", "LOGIN", "LOGIN guess")}\nREAD msa\n", 1s)
    expect reply.bytes().utf8_lossy().lines() is [only] and only.starts_with("ERR denied")
    expect reply.is_closed()
  })
}

test "a lawyer can't edit" {
  with_server(() => {
    expect publish("ann", 0, ["PUT 1 Fees"]) == "ERR denied only a negotiator may edit"
    expect send("ann", "READ msa") == "ERR missing there's no contract msa"
  })
}

test "a watch follows its clause through renumbering, and ends with it" {
  with_server(() => {
    expect publish("nina", 0, ["PUT 1 Fees", "PUT 2 Law", "PUT 3 Term"]) == "OK 1 0"
    expect send("ann", "WATCH msa 1\nWATCH msa 1\nWATCH msa 2") == "OK 1 Fees\nOK 1 Fees\nOK 1 Law"
    expect publish("nina", 1, ["MOVE 1 4", "DELETE 2", "PUT 2 Notices"]) == "OK 2 0"
    expect send("ann", "WATCHES msa") == "OK 2 1\n4 Fees"
    expect send("ann", "WATCH msa 1") == "ERR missing there's no clause 1"

    expect send("bob", "UNWATCH msa 4") == "ERR missing you have no watch on clause 4"
    expect send("ann", "UNWATCH msa 4\nWATCHES msa") == "OK\nOK 2 0"
  })
}

// ## Notices

// Ann watches clause 3, which relies on 1 by way of 2. Bob watches clause 4, which stands alone.
fn with_watchers(scenario: fn()) {
  with_server(() => {
    steps: List<Str> = [
      `PUT 1 "Day" means a weekday.`,
      "PUT 2 Pay in 5 Days.",
      "PUT 3 See clause 2.",
      "PUT 4 Law",
    ]
    expect publish("nina", 0, steps) == "OK 1 0"
    expect send("ann", "WATCH msa 3\nLISTEN") == "OK 1 See clause 2.\nOK"
    expect send("bob", "WATCH msa 4\nLISTEN") == "OK 1 Law\nOK"
    scenario()
  })
}

const redefinition = `PUT 1 "Day" means a holiday.`
const redefinition_notice = """
  NOTICE 1 affected msa 2 nina
  CHANGED 1 "Day" means a [-weekday-]\{+holiday+}.
  CHAIN 1 > 2 uses "Day" > 3 cites 2
  END
  """

test "an edit reaches the lawyer whose clause depends on it, and no other" {
  with_watchers(() => {
    expect publish("nina", 1, [redefinition]) == "OK 2 0"
    expect receive("ann") == redefinition_notice
    expect receive("ann") == "" and receive("bob") == ""
  })
}

test "an edit that reaches a lawyer by several ways, and round a circle, gives one notice" {
  with_watchers(() => {
    expect publish("nina", 1, ["PUT 2 Pay in 5 Days, subject to clauses 1 to 3."]) == "OK 2 0"
    expect receive("ann").starts_with("NOTICE 1 affected msa 2 nina")
    expect send("ann", "WATCH msa 2").starts_with("OK")
    expect publish("omar", 2, [redefinition]) == "OK 3 0"
    expect receive("ann").lines() == [
      "NOTICE 2 affected msa 3 omar",
      `CHANGED 1 "Day" means a [-weekday-]{+holiday+}.`,
      "CHAIN 1 > 2 cites 1",
      "CHAIN 1 > 2 cites 1 > 3 cites 2",
      "END",
    ]
  })
}

test "renumbering is only reported as that, and only to those whose clause has a new number" {
  with_watchers(() => {
    expect publish("nina", 1, ["MOVE 2 7", "MOVE 4 2", "PUT 3 See clause 7."]) == "OK 2 0"
    expect receive("ann") == ""
    expect receive("bob") == "NOTICE 1 renumbered msa 2 nina\nRENUMBERED 4 2\nEND"
  })
}

test "a broken reference is reported to the negotiator and to the lawyer, once" {
  with_watchers(() => {
    expect publish("nina", 1, ["DELETE 2"]) == "OK 2 1\nBROKEN 3 cites 2"
    expect receive("ann").ends_with("OLD-CHAIN 2 > 3 cites 2\nBROKEN 3 cites 2\nEND")
    expect publish("nina", 2, ["PUT 5 Notices"]) == "OK 3 0"
    expect receive("ann") == "" and receive("bob") == ""
  })
}

test "a notice waits for a lawyer who's away, until it's acknowledged" {
  with_watchers(() => {
    close("ann")
    expect publish("nina", 1, [redefinition]) == "OK 2 0"
    power_loss()
    start([])
    for connection in ["office", "home"] {
      log_in(connection, "ann")
      expect send(connection, "LISTEN") == "OK\n{redefinition_notice}"
    }

    expect send("home", "ACK 1\nACK 1\nACK 2") == "OK\nOK\nERR missing you have no notice 2 yet"
    log_in("train", "ann")
    expect send("train", "LISTEN") == "OK"
  })
}

test "an edit to one contract leaves another's clauses, watches and lawyers alone" {
  with_watchers(() => {
    other = each("ms", "msa.2")
    expect send("omar", "EDIT {other} 0\nPUT 1 A\nPUT 2 B\nPUT 3 C\nCOMMIT") == "OK 1 0"
    expect send("bob", "WATCH {other} 3") == "OK 1 C"
    expect send("omar", "EDIT {other} 1\nDELETE 3\nCOMMIT") == "OK 2 0"
    expect receive("bob").starts_with("NOTICE 1 affected {other} 2 omar\n")
    expect receive("ann") == "" and send("ann", "WATCHES msa") == "OK 1 1\n3 See clause 2."

    expect publish("nina", 1, [redefinition]) == "OK 2 0"
    expect receive("ann") == redefinition_notice and receive("bob") == ""
  })
}

test "a negotiator who watches is told of her own edits, until she unwatches" {
  with_contract(["4 Pay 5.", "9 See clause 4."], [], () => {
    expect send("nina", "WATCH msa 9\nLISTEN") == "OK 1 See clause 4.\nOK"
    expect publish("nina", 1, ["PUT 4 Pay 6."]).lines() == [
      "OK 2 0",
      "NOTICE 1 affected msa 2 nina",
      `CHANGED 4 Pay [-5-]{+6+}.`,
      "CHAIN 4 > 9 cites 4",
      "END",
    ]

    expect send("nina", "UNWATCH msa 9") == "OK"
    expect publish("nina", 2, ["PUT 4 Pay 7."]) == "OK 3 0" and receive("nina") == ""
  })
}

test "an emptied contract keeps its version, and putting its clause back brings no watch back" {
  with_contract(["4 Pay 5."], ["4"], () => {
    expect publish("nina", 1, ["DELETE 4"]) == "OK 2 0"
    expect receive("ann").lines() == [
      "NOTICE 1 affected msa 2 nina",
      "REMOVED 4 [-Pay 5.-]",
      "OLD-CHAIN 4",
      "UNWATCHED 4",
      "END",
    ]

    expect send("ann", "READ msa") == "OK 2 0"
    expect publish("nina", 0, ["PUT 4 Pay 5."]) == "ERR stale msa is at version 2"
    expect publish("nina", 2, ["PUT 4 Pay 5."]) == "OK 3 0" and receive("ann") == ""
  })
}

// ## Schedules

test "a schedule is saved, watched and moved like any clause, apart from the body" {
  lines: List<Str> = ["4 Pay.", "Schedule-2 Prices:", "Schedule-2/4 Rent.", "Schedule-3/4 Tax."]
  with_contract(lines, ["Schedule-2/4"], () => {
    expect publish("nina", 1, ["PUT 4 Pay now.", "PUT Schedule-3/4 Duty."]) == "OK 2 0"
    expect receive("ann") == ""
    expect publish("nina", 2, ["PUT Schedule-2 Costs:"]) == "OK 3 0"
    expect chains_sent_to_ann() == ["CHAIN Schedule-2 > Schedule-2/4 continues its lead-in"]
    expect publish("nina", 3, ["MOVE Schedule-2 Annex-A"]) == "OK 4 0"
    expect receive("ann")
      == "NOTICE 2 renumbered msa 4 nina\nRENUMBERED Schedule-2/4 Annex-A/4\nEND"

    power_loss()
    start([])
    log_in("later", "ann")
    expect send("later", "READ msa")
      == "OK 4 4\n4 Pay now.\nAnnex-A Costs:\nAnnex-A/4 Rent.\nSchedule-3/4 Duty."
    expect send("later", "WATCHES msa\nUNWATCH msa Annex-A/4") == "OK 4 1\nAnnex-A/4 Rent.\nOK"
  })
}

test "a schedule reaches a lawyer through a term, and a clause of the same number doesn't" {
  lines: List<Str> = [
    `1 "Charges" means the sums in Schedule 2.`,
    "4 Pay monthly.",
    "9 Liability is capped at the Charges.",
    "Schedule-2 Prices.",
    "Schedule-2/4 The day rate is 500.",
  ]
  with_contract(lines, ["9"], () => {
    expect send("bob", "WATCH msa Schedule-2\nLISTEN") == "OK 1 Prices.\nOK"
    expect publish("nina", 1, ["PUT Schedule-2/4 The day rate is 600."]) == "OK 2 0"
    heading = "NOTICE 1 affected msa 2 nina"
    changed = `CHANGED Schedule-2/4 The day rate is [-500-]{+600+}.`
    expect receive("ann").lines()
      == [heading, changed, `CHAIN Schedule-2/4 > 1 cites Schedule-2 > 9 uses "Charges"`, "END"]
    expect receive("bob").lines() == [heading, changed, "CHAIN Schedule-2/4", "END"]

    expect publish("nina", 2, ["PUT 4 Pay weekly."]) == "OK 3 0"
    expect receive("ann") == "" and receive("bob") == ""
  })
}

test "a kind of schedule is another document until the contract has one" {
  lines: List<Str> = [
    "7 See Schedule 1 and Exhibit C.",
    "8 See Schedule 1 to the Companies Act.",
    "9 See paragraph 2 of Schedule 1 of the Escrow Agreement.",
  ]
  with_contract(lines, ["7", "8", "9"], () => {
    expect publish("nina", 1, ["PUT Schedule-1/2 Uptime is 99%."]) == "OK 2 0"
    expect receive("ann").lines() == [
      "NOTICE 1 affected msa 2 nina",
      `ADDED Schedule-1/2 {+Uptime is 99%.+}`,
      "CHAIN Schedule-1/2 > 7 cites Schedule-1",
      "END",
    ]

    expect publish("nina", 2, ["PUT 10 See Schedule 3 and Annex 3."])
      == "OK 3 1\nBROKEN 10 cites Schedule-3"
  })
}

test "schedules are listed in order, and a range of them has just what's between its ends" {
  in_order = """
    Annex-IV Annex-V Annex-IX Schedule-2 Schedule-2/10 Schedule-2/Part-1 Schedule-3 Schedule-10
    Schedule-A
    """
  lines = ["99 Schedules 2 to 10 survive."] + in_order.words().map(it => "{it} Text of {it}.")
  as_put = each(lines, lines.reversed(), lines.sorted())
  with_contract(as_put.map(line => line[..]), ["99"], () => {
    expect send("ann", "READ msa") == "OK 1 10\n{lines.join("\n")}"
    expect publish("nina", 1, ["PUT Schedule-3 Other text."]) == "OK 2 0"
    expect chains_sent_to_ann() == ["CHAIN Schedule-3 > 99 cites Schedule-2 to Schedule-10"]
    expect publish("nina", 2, ["PUT Annex-V More.", "PUT Schedule-A Less."]) == "OK 3 0"
    expect receive("ann") == ""
  })
}

test "schedules don't nest, so Annex 1 to Schedule 2 cites both" {
  lines: List<Str> = ["Annex-1 Sites.", "Schedule-2 Prices.", "9 See Annex 1 to Schedule 2."]
  with_contract(lines, ["9"], () => {
    expect publish("nina", 1, ["PUT Annex-1 Places."]) == "OK 2 0"
    expect chains_sent_to_ann() == ["CHAIN Annex-1 > 9 cites Annex-1"]
    expect publish("nina", 2, ["PUT Schedule-2 Rates."]) == "OK 3 0"
    expect chains_sent_to_ann() == ["CHAIN Schedule-2 > 9 cites Schedule-2"]
  })
}

test "a term that's defined in a schedule counts throughout, and round a circle" {
  late_fee = `Exhibit-A/1 "Late Fee" means 7, subject to clause 2.`
  with_contract(["2 The Late Fee is due.", `3 "Fee" means 5.`, late_fee], ["2"], () => {
    expect publish("nina", 1, [`PUT 3 "Fee" means 6.`]) == "OK 2 0"
    expect receive("ann") == ""
    expect publish("nina", 2, ["PUT {late_fee.replace("7", "8")}"]) == "OK 3 0"
    expect receive("ann").lines() == [
      "NOTICE 1 affected msa 3 nina",
      `CHANGED Exhibit-A/1 "Late Fee" means [-7-]{+8+}, subject to clause 2.`,
      `CHAIN Exhibit-A/1 > 2 uses "Late Fee"`,
      "END",
    ]
  })
}

test "relabelling a schedule changes no meaning, by MOVE or by PUT, even to another kind" {
  relabelling = each("MOVE Schedule-2 Annex-A", "DELETE Schedule-2\nPUT Annex-A/1 Rent.")
  with_contract(["9 See Schedule 2 and Exhibit 1.", "Schedule-2/1 Rent."], ["9"], () => {
    kept_up = "PUT 9 See Annex A to this Agreement and Exhibit 1."
    expect publish("nina", 1, [relabelling, kept_up]) == "OK 2 0"
    expect receive("ann") == ""
    expect publish("nina", 2, [kept_up.replace("1", "2")]) == "OK 3 0"
    expect chains_sent_to_ann() == ["CHAIN 9"]
  })
}

test "a clause moves into a schedule unchanged, and its reference breaks when that's deleted" {
  lines: List<Str> = ["7 The Buyer may audit.", "9 Costs under clause 7 are shared."]
  with_contract(lines, ["7", "9"], () => {
    kept_up = "PUT 9 Costs under paragraph 1 of Annex B are shared."
    moving = each("MOVE 7 Annex-B/1", "DELETE 7\nPUT Annex-B/1 The Buyer may audit.")
    expect publish("nina", 1, [moving, kept_up]) == "OK 2 0"
    expect receive("ann") == "NOTICE 1 renumbered msa 2 nina\nRENUMBERED 7 Annex-B/1\nEND"
    for step in ["MOVE Annex-B 7", "PUT Annex-b Text.", "PUT Rider-1 Text."] {
      expect publish("nina", 2, [step]).starts_with("ERR bad ")
    }

    expect publish("nina", 2, ["DELETE Annex-B"]) == "OK 3 1\nBROKEN 9 cites Annex-B/1"
    expect receive("ann").ends_with("\nBROKEN 9 cites Annex-B/1\nUNWATCHED Annex-B/1\nEND")
  })
}

test "inside a schedule, a paragraph is its own and a clause is the body's" {
  lines: List<Str> = [
    "3 Notices are in writing.",
    "Schedule-1/3 Uptime is 99%.",
    "Schedule-2/3 Rates rise yearly.",
    "Schedule-2/4 See paragraph 3.",
    "Schedule-2/5 See clause 3.",
    "Schedule-2/6 See Section 3 of this Schedule.",
    "Schedule-2/7 See schedule 1, paragraph 3.",
  ]
  with_contract(lines, lines[3..].map(line => line.cut(' ').0), () => {
    expect publish("nina", 1, ["PUT 3 Notices are by post."]) == "OK 2 0"
    expect chains_sent_to_ann() == ["CHAIN 3 > Schedule-2/5 cites 3"]
    expect publish("nina", 2, ["PUT Schedule-2/3 Rates rise monthly."]) == "OK 3 0"
    expect chains_sent_to_ann() == [
      "CHAIN Schedule-2/3 > Schedule-2/4 cites Schedule-2/3",
      "CHAIN Schedule-2/3 > Schedule-2/6 cites Schedule-2/3",
    ]

    expect publish("nina", 3, ["PUT Schedule-1/3 Uptime is 98%."]) == "OK 4 0"
    expect chains_sent_to_ann() == ["CHAIN Schedule-1/3 > Schedule-2/7 cites Schedule-1/3"]
  })
}

test "a paragraph is in the part that's named, or the citing part, or else in every part" {
  lines: List<Str> = [
    "7 See paragraph 1 (Rates) of Part B of Schedule 2.",
    "8 See paragraph 1 of Schedule 2.",
    "Schedule-2/Part-A/1 Hosting is 50.",
    "Schedule-2/Part-B/1 Support is 70.",
    "Schedule-2/Part-B/2 Double paragraph 1 at night.",
  ]
  with_contract(lines, ["7", "8", "Schedule-2/Part-B/2"], () => {
    expect publish("nina", 1, ["PUT Schedule-2/Part-A/1 Hosting is 55."]) == "OK 2 0"
    expect chains_sent_to_ann() == ["CHAIN Schedule-2/Part-A/1 > 8 cites Schedule-2/1"]
    expect publish("nina", 2, ["PUT Schedule-2/Part-B/1 Support is 75."]) == "OK 3 0"
    expect chains_sent_to_ann() == [
      "CHAIN Schedule-2/Part-B/1 > 7 cites Schedule-2/Part-B/1",
      "CHAIN Schedule-2/Part-B/1 > 8 cites Schedule-2/1",
      "CHAIN Schedule-2/Part-B/1 > Schedule-2/Part-B/2 cites Schedule-2/Part-B/1",
    ]
  })
}

const rates: List<Str> = [
  "9 See paragraph 1 of Schedule 2.",
  "Schedule-2/1 The day rate is 500.",
  "Schedule-2/2 Double paragraph 1 at night.",
]

const new_schedule = "MOVE Schedule-2 Schedule-3\nPUT Schedule-2/1 Uptime is 99%."

test "inserting a schedule changes no meaning if its references are kept up" {
  with_contract(rates, ["9", "Schedule-2/2"], () => {
    expect publish("nina", 1, [new_schedule, "PUT 9 See paragraph 1 of Schedule 3."]) == "OK 2 0"
    expect receive("ann").lines()
      == ["NOTICE 1 renumbered msa 2 nina", "RENUMBERED Schedule-2/2 Schedule-3/2", "END"]
  })
}

test "inserting a schedule repoints a reference that's left behind" {
  with_contract(rates, ["9", "Schedule-2/2"], () => {
    expect publish("nina", 1, [new_schedule]) == "OK 2 0"
    notice = receive("ann")
    expect notice.starts_with("NOTICE 1 affected msa 2 nina\n")
    expect notice.contains(
      "\nREPOINTED cites Schedule-2/1\nLOST Schedule-3/1 The day rate is 500.\n"
    )
  })
}

// ## Local definitions

const periods: List<Str> = [
  `Schedule-2/1 In this Schedule, "Period" means a month.`,
  "Schedule-2/2 Bill each Period.",
  `Schedule-3/1 In this Schedule, "Period" means a week.`,
  "Schedule-3/2 Report each Period.",
]

test "a lawyer is told of their own schedule's definition, and not of another's" {
  with_contract(periods, ["Schedule-2/2"], () => {
    expect publish("nina", 1, ["PUT {periods[2].replace("week", "day")}"]) == "OK 2 0"
    expect receive("ann") == ""
    expect publish("nina", 2, ["PUT {periods[0].replace("month", "year")}"]) == "OK 3 0"
    expect receive("ann").lines() == [
      "NOTICE 1 affected msa 3 nina",
      `CHANGED Schedule-2/1 In this Schedule, "Period" means a [-month-]{+year+}.`,
      `CHAIN Schedule-2/1 > Schedule-2/2 uses "Period"`,
      "END",
    ]
  })
}

test "a local definition takes the place of the body's, in every part of its schedule" {
  lines: List<Str> = [
    `1 "Fee" means 5.`,
    "9 Refund the Fee.",
    `Annex-A/1 For the purposes of this Annex, "Fee" means 7.`,
    "Annex-A/Part-B/3 Pay the Fee.",
  ]
  with_contract(lines, ["9", "Annex-A/Part-B/3"], () => {
    expect publish("nina", 1, ["PUT {lines[0].replace("5", "6")}"]) == "OK 2 0"
    expect chains_sent_to_ann() == [`CHAIN 1 > 9 uses "Fee"`]
    expect publish("nina", 2, ["PUT {lines[2].replace("7", "8")}"]) == "OK 3 0"
    expect chains_sent_to_ann() == [`CHAIN Annex-A/1 > Annex-A/Part-B/3 uses "Fee"`]
  })
}

test "a definition is local if a clause above it has the opening" {
  lines: List<Str> = [
    "9 Insure the Site.",
    "Schedule-1/1 IN THIS SCHEDULE:",
    `Schedule-1/1(a) "Site" means Leeds.`,
    "Schedule-1/2 Guard the Site.",
  ]
  with_contract(lines, ["9", "Schedule-1/2"], () => {
    expect publish("nina", 1, ["PUT {lines[2].replace("Leeds", "York")}"]) == "OK 2 0"
    expect chains_sent_to_ann() == [`CHAIN Schedule-1/1(a) > Schedule-1/2 uses "Site"`]
  })
}

test "a definition counts throughout if it's in the body, or has no local opening" {
  lines: List<Str> = [
    `1 In this Schedule, "Rate" means 5.`,
    `Schedule-1/1 "Site" means Leeds in this Schedule.`,
    `Schedule-1/2 In this Part, "Term" means a year.`,
    "Schedule-2/1 The Rate, Site and Term apply.",
  ]
  with_contract(lines, ["Schedule-2/1"], () => {
    for at, (word, term) in [("5", "Rate"), ("Leeds", "Site"), ("year", "Term")] {
      expect publish("nina", at + 1, ["PUT {lines[at].replace(word, "more")}"]) == "OK {at + 2} 0"
      expect chains_sent_to_ann() == ["CHAIN {lines[at].cut(' ').0} > Schedule-2/1 uses \"{term}\""]
    }
  })
}

test "both of a schedule's local definitions of a term count" {
  lines: List<Str> = [
    "Schedule-2/4 Price each Unit.",
    `Schedule-2/Part-A/1 In this Schedule, "Unit" means a box.`,
    `Schedule-2/Part-B/1 In this Schedule, "Unit" means a crate.`,
  ]
  with_contract(lines, ["Schedule-2/4"], () => {
    expect publish("nina", 1, ["PUT {lines[1].replace("box", "bag")}"]) == "OK 2 0"
    expect chains_sent_to_ann() == [`CHAIN Schedule-2/Part-A/1 > Schedule-2/4 uses "Unit"`]
    expect publish("nina", 2, ["PUT {lines[2].replace("crate", "drum")}"]) == "OK 3 0"
    expect chains_sent_to_ann() == [`CHAIN Schedule-2/Part-B/1 > Schedule-2/4 uses "Unit"`]
  })
}

// The contract defines "Services", and Ann watches a use of it in a schedule that has this text
// too.
fn with_local_services(local: Str, scenario: fn()) {
  lines: List<Str> = [
    `1 "Services" means hosting.`,
    "Schedule-2/1 In this Schedule, {local}",
    "Schedule-2/2 Provide the Services.",
  ]
  with_contract(lines, ["Schedule-2/2"], scenario)
}

const new_services = `PUT 1 "Services" means support.`

test "a term that a local clause only quotes still has the contract's definition" {
  with_local_services(`"Extras" means any work (other than the "Services").`, () => {
    expect publish("nina", 1, [new_services]) == "OK 2 0"
    expect chains_sent_to_ann() == [`CHAIN 1 > Schedule-2/2 uses "Services"`]
  })
}

test "a local definition with includes counts beside the contract's" {
  with_local_services(`"Services" includes training.`, () => {
    expect publish("nina", 1, [new_services]) == "OK 2 0"
    expect chains_sent_to_ann() == [`CHAIN 1 > Schedule-2/2 uses "Services"`]
    expect publish("nina", 2, [`PUT Schedule-2/1 In this Schedule, "Services" includes advice.`])
      == "OK 3 0"
    expect chains_sent_to_ann() == [`CHAIN Schedule-2/1 > Schedule-2/2 uses "Services"`]
  })
}

test "a local definition with means doesn't count beside the contract's" {
  with_local_services(`"Services" means training.`, () => {
    expect publish("nina", 1, [new_services]) == "OK 2 0"
    expect receive("ann") == ""
  })
}

test "a local term's plural is a use of it, and of the contract's term that's spelled so" {
  lines: List<Str> = [
    `1 "Services" means hosting.`,
    "9 Buy the Services.",
    `Schedule-2/1 In this Schedule, "Service" means support.`,
    "Schedule-2/2 Provide the Services.",
  ]
  with_contract(lines, ["9", "Schedule-2/2"], () => {
    expect publish("nina", 1, ["PUT {lines[2].replace("support", "advice")}"]) == "OK 2 0"
    expect chains_sent_to_ann() == [`CHAIN Schedule-2/1 > Schedule-2/2 uses "Service"`]
    expect publish("nina", 2, ["PUT {lines[0].replace("hosting", "storage")}"]) == "OK 3 0"
    expect chains_sent_to_ann()
      == [`CHAIN 1 > 9 uses "Services"`, `CHAIN 1 > Schedule-2/2 uses "Services"`]
  })
}

test "a lawyer is told when an opening that's no lead-in takes a term away, or gives it back" {
  lines: List<Str> = ["9 Insure the Site.", "Annex-1 Places.", `Annex-1/1 "Site" means Leeds.`]
  with_contract(lines, ["9"], () => {
    expect publish("nina", 1, ["PUT Annex-1 In this Annex these apply."]).lines()
      == ["OK 2 1", `BROKEN 9 uses "Site"`]
    expect receive("ann").lines() == [
      "NOTICE 1 affected msa 2 nina",
      "CHANGED 9 Insure the Site.",
      `REPOINTED uses "Site"`,
      `LOST Annex-1/1 "Site" means Leeds.`,
      "CHAIN 9",
      `BROKEN 9 uses "Site"`,
      "END",
    ]

    expect publish("nina", 2, ["PUT Annex-1 In this Annex these hold."]) == "OK 3 0"
    expect receive("ann") == ""
    expect publish("nina", 3, ["PUT Annex-1 Places."]) == "OK 4 0"
    expect receive("ann").lines()[2..]
      == [`REPOINTED uses "Site"`, `GAINED Annex-1/1 "Site" means Leeds.`, "CHAIN 9", "END"]
  })
}

// ## Races and failures

test "clients that act at once give a lawyer each edit once, in order" {
  with_watchers(() => {
    simulate(only: [], () => {
      _ = tasks.map(["nina", "omar", "bob"], who => {
        if who == "bob" {
          expect send(who, "WATCH msa 1").starts_with("OK")
        } else {
          for version in 1..=2 {
            _ = publish(who, version, ["PUT 2 Pay {who} in {version} Days."])
          }
        }
      })
    })

    headings = receive("ann").lines().filter(line => line.starts_with("NOTICE"))
    expect headings.map(line => copy line.cut_last(' ').0)
      == ["NOTICE 1 affected msa 2", "NOTICE 2 affected msa 3"]
    expect send("bob", "WATCHES msa").starts_with("OK 3 2\n")
  })
}

test "an ACK loses no later notice, while edits and another connection go on" {
  with_watchers(() => {
    expect publish("nina", 1, [redefinition]) == "OK 2 0"
    expect receive("ann") == redefinition_notice
    for connection in ["home", "train"] { log_in(connection, "ann") }
    replies = simulate(only: [], () => tasks.map(["nina", "home", "train"], who => match who {
      "nina" => publish(who, 2, ["PUT 2 Pay in 6 Days."])
      "home" => send(who, "ACK 1")
      else => send(who, "LISTEN")
    }))

    second = receive("ann")
    expect replies[..2] == ["OK 3 0", "OK"] and second.starts_with("NOTICE 2 ")
    heard = "{replies[2]}\n{receive("train")}".trim_end()
    expect heard == "OK\n{second}" or heard == "OK\n{redefinition_notice}\n{second}"
    expect send("home", "LISTEN") == "OK\n{second}"
  })
}

fn edit_with_faults(replay: Str = "") {
  with_watchers(() => {
    reply = simulate(replay: replay, () => publish("nina", 1, [redefinition]))
    scenarios.wait(10s)  // If the connection was cut, the edit may still be on its way to the disk.

    log_in("lawyer", "ann")
    was_saved = send("lawyer", "READ msa").starts_with("OK 2 4\n")
    expect was_saved or reply != "OK 2 0"
    expect send("lawyer", "LISTEN") == if was_saved { "OK\n{redefinition_notice}" } else { "OK" }

    log_in("negotiator", "nina")
    retried = publish("negotiator", 1, [redefinition])
    expect retried == if was_saved { "ERR stale msa is at version 2" } else { "OK 2 0" }
    expect receive("lawyer") == if was_saved { "" } else { redefinition_notice }
  })
}

// This runs many times, with a crash, a power loss or a bad disk at each write and sync in turn.
test "whatever fails, an edit and its notice are saved together, and a retry adds no other" {
  edit_with_faults()
}

test "an edit whose connection is reset during a slow flush is saved once, with its notice" {
  edit_with_faults(
    "random_fault(step, 1), random_fault(step, 2), random_fault(step, 4), "
      + "order(3622767648), dice(368821)"
  )
}

test "nobody hears of an edit that couldn't be saved" {
  with_watchers(() => {
    set_disk_fault(:full)
    expect publish("nina", 1, [redefinition]) == "ERR down nothing was saved"
    expect receive("ann") == ""
  })
}

test "a lawyer who stops reading holds nobody up, and misses nothing" {
  with_watchers(() => {
    for version in 1..=8 {
      expect publish("nina", version, ["PUT 2 {"{version}".repeat(30_000)}"])
        == "OK {version + 1} 0"
    }

    expect receive("ann").lines().count(line => line == "END") == 8
  })
}

test "a shutdown doesn't wait for lawyers who are listening" {
  with_watchers(() => {
    since = checkpoint()
    send_sigterm()
    expect since.exit_codes() == [0]
    expect checkpoint().at - since.at < 1000
  })
}
