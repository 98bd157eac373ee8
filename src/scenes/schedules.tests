// What lawyers are told through schedules, their parts and their paragraphs.
import server/scenarios { power_loss, start }
import ./stage { chains_sent_to_ann, log_in, publish, receive, send, with_contract }

with scenarios

test "a schedule is saved, watched and moved like any clause, apart from the body" {
  lines: List<Str> = ["4 Pay.", "Schedule-2 Prices:", "Schedule-2/4 Rent.", "Schedule-3/4 Tax."]
  with_contract(lines, ["Schedule-2/4"], () => {
    expect publish("nina", 1, ["PUT 4 Pay now.", "PUT Schedule-3/4 Duty."]) == "OK 2 0"
    expect receive("ann") == ""
    expect publish("nina", 2, ["PUT Schedule-2 Costs:"]) == "OK 3 0"
    expect chains_sent_to_ann() == ["CHAIN Schedule-2 > Schedule-2/4 continues its lead-in"]
    expect publish("nina", 3, ["MOVE Schedule-2 Annex-A"]) == "OK 4 0"
    expect receive("ann")
      == "NOTICE 2 renumbered msa 4 nina\nRENUMBERED Schedule-2/4 Annex-A/4\nEND"

    power_loss()
    start([])
    log_in("later", "ann")
    expect send("later", "READ msa")
      == "OK 4 4\n4 Pay now.\nAnnex-A Costs:\nAnnex-A/4 Rent.\nSchedule-3/4 Duty."
    expect send("later", "WATCHES msa\nUNWATCH msa Annex-A/4") == "OK 4 1\nAnnex-A/4 Rent.\nOK"
  })
}

test "a schedule reaches a lawyer through a term, and a clause of the same number doesn't" {
  lines: List<Str> = [
    `1 "Charges" means the sums in Schedule 2.`,
    "4 Pay monthly.",
    "9 Liability is capped at the Charges.",
    "Schedule-2 Prices.",
    "Schedule-2/4 The day rate is 500.",
  ]
  with_contract(lines, ["9"], () => {
    expect send("bob", "WATCH msa Schedule-2\nLISTEN") == "OK 1 Prices.\nOK"
    expect publish("nina", 1, ["PUT Schedule-2/4 The day rate is 600."]) == "OK 2 0"
    heading = "NOTICE 1 affected msa 2 nina"
    changed = `CHANGED Schedule-2/4 The day rate is [-500-]{+600+}.`
    expect receive("ann").lines()
      == [heading, changed, `CHAIN Schedule-2/4 > 1 cites Schedule-2 > 9 uses "Charges"`, "END"]
    expect receive("bob").lines() == [heading, changed, "CHAIN Schedule-2/4", "END"]

    expect publish("nina", 2, ["PUT 4 Pay weekly."]) == "OK 3 0"
    expect receive("ann") == "" and receive("bob") == ""
  })
}

test "a kind of schedule is another document until the contract has one" {
  lines: List<Str> = [
    "7 See Schedule 1 and Exhibit C.",
    "8 See Schedule 1 to the Companies Act.",
    "9 See paragraph 2 of Schedule 1 of the Escrow Agreement.",
  ]
  with_contract(lines, ["7", "8", "9"], () => {
    expect publish("nina", 1, ["PUT Schedule-1/2 Uptime is 99%."]) == "OK 2 0"
    expect receive("ann").lines() == [
      "NOTICE 1 affected msa 2 nina",
      `ADDED Schedule-1/2 {+Uptime is 99%.+}`,
      "CHAIN Schedule-1/2 > 7 cites Schedule-1",
      "END",
    ]

    expect publish("nina", 2, ["PUT 10 See Schedule 3 and Annex 3."])
      == "OK 3 1\nBROKEN 10 cites Schedule-3"
  })
}

test "schedules are listed in order, and a range of them has just what's between its ends" {
  in_order = """
    Annex-IV Annex-V Annex-IX Schedule-2 Schedule-2/10 Schedule-2/Part-1 Schedule-3 Schedule-10
    Schedule-A
    """
  lines = ["99 Schedules 2 to 10 survive."] + in_order.words().map(it => "{it} Text of {it}.")
  as_put = each(lines, lines.reversed(), lines.sorted())
  with_contract(as_put.map(line => line[..]), ["99"], () => {
    expect send("ann", "READ msa") == "OK 1 10\n{lines.join("\n")}"
    expect publish("nina", 1, ["PUT Schedule-3 Other text."]) == "OK 2 0"
    expect chains_sent_to_ann() == ["CHAIN Schedule-3 > 99 cites Schedule-2 to Schedule-10"]
    expect publish("nina", 2, ["PUT Annex-V More.", "PUT Schedule-A Less."]) == "OK 3 0"
    expect receive("ann") == ""
  })
}

test "schedules don't nest, so Annex 1 to Schedule 2 cites both" {
  lines: List<Str> = ["Annex-1 Sites.", "Schedule-2 Prices.", "9 See Annex 1 to Schedule 2."]
  with_contract(lines, ["9"], () => {
    expect publish("nina", 1, ["PUT Annex-1 Places."]) == "OK 2 0"
    expect chains_sent_to_ann() == ["CHAIN Annex-1 > 9 cites Annex-1"]
    expect publish("nina", 2, ["PUT Schedule-2 Rates."]) == "OK 3 0"
    expect chains_sent_to_ann() == ["CHAIN Schedule-2 > 9 cites Schedule-2"]
  })
}

test "a term that's defined in a schedule counts throughout, and round a circle" {
  late_fee = `Exhibit-A/1 "Late Fee" means 7, subject to clause 2.`
  with_contract(["2 The Late Fee is due.", `3 "Fee" means 5.`, late_fee], ["2"], () => {
    expect publish("nina", 1, [`PUT 3 "Fee" means 6.`]) == "OK 2 0"
    expect receive("ann") == ""
    expect publish("nina", 2, ["PUT {late_fee.replace("7", "8")}"]) == "OK 3 0"
    expect receive("ann").lines() == [
      "NOTICE 1 affected msa 3 nina",
      `CHANGED Exhibit-A/1 "Late Fee" means [-7-]{+8+}, subject to clause 2.`,
      `CHAIN Exhibit-A/1 > 2 uses "Late Fee"`,
      "END",
    ]
  })
}

test "relabelling a schedule changes no meaning, by MOVE or by PUT, even to another kind" {
  relabelling = each("MOVE Schedule-2 Annex-A", "DELETE Schedule-2\nPUT Annex-A/1 Rent.")
  with_contract(["9 See Schedule 2 and Exhibit 1.", "Schedule-2/1 Rent."], ["9"], () => {
    kept_up = "PUT 9 See Annex A to this Agreement and Exhibit 1."
    expect publish("nina", 1, [relabelling, kept_up]) == "OK 2 0"
    expect receive("ann") == ""
    expect publish("nina", 2, [kept_up.replace("1", "2")]) == "OK 3 0"
    expect chains_sent_to_ann() == ["CHAIN 9"]
  })
}

test "a clause moves into a schedule unchanged, and its reference breaks when that's deleted" {
  lines: List<Str> = ["7 The Buyer may audit.", "9 Costs under clause 7 are shared."]
  with_contract(lines, ["7", "9"], () => {
    kept_up = "PUT 9 Costs under paragraph 1 of Annex B are shared."
    moving = each("MOVE 7 Annex-B/1", "DELETE 7\nPUT Annex-B/1 The Buyer may audit.")
    expect publish("nina", 1, [moving, kept_up]) == "OK 2 0"
    expect receive("ann") == "NOTICE 1 renumbered msa 2 nina\nRENUMBERED 7 Annex-B/1\nEND"
    for step in ["MOVE Annex-B 7", "PUT Annex-b Text.", "PUT Rider-1 Text."] {
      expect publish("nina", 2, [step]).starts_with("ERR bad ")
    }

    expect publish("nina", 2, ["DELETE Annex-B"]) == "OK 3 1\nBROKEN 9 cites Annex-B/1"
    expect receive("ann").ends_with("\nBROKEN 9 cites Annex-B/1\nUNWATCHED Annex-B/1\nEND")
  })
}

test "inside a schedule, a paragraph is its own and a clause is the body's" {
  lines: List<Str> = [
    "3 Notices are in writing.",
    "Schedule-1/3 Uptime is 99%.",
    "Schedule-2/3 Rates rise yearly.",
    "Schedule-2/4 See paragraph 3.",
    "Schedule-2/5 See clause 3.",
    "Schedule-2/6 See Section 3 of this Schedule.",
    "Schedule-2/7 See schedule 1, paragraph 3.",
  ]
  with_contract(lines, lines[3..].map(line => line.cut(' ').0), () => {
    expect publish("nina", 1, ["PUT 3 Notices are by post."]) == "OK 2 0"
    expect chains_sent_to_ann() == ["CHAIN 3 > Schedule-2/5 cites 3"]
    expect publish("nina", 2, ["PUT Schedule-2/3 Rates rise monthly."]) == "OK 3 0"
    expect chains_sent_to_ann() == [
      "CHAIN Schedule-2/3 > Schedule-2/4 cites Schedule-2/3",
      "CHAIN Schedule-2/3 > Schedule-2/6 cites Schedule-2/3",
    ]

    expect publish("nina", 3, ["PUT Schedule-1/3 Uptime is 98%."]) == "OK 4 0"
    expect chains_sent_to_ann() == ["CHAIN Schedule-1/3 > Schedule-2/7 cites Schedule-1/3"]
  })
}

test "a paragraph is in the part that's named, or the citing part, or else in every part" {
  lines: List<Str> = [
    "7 See paragraph 1 (Rates) of Part B of Schedule 2.",
    "8 See paragraph 1 of Schedule 2.",
    "Schedule-2/Part-A/1 Hosting is 50.",
    "Schedule-2/Part-B/1 Support is 70.",
    "Schedule-2/Part-B/2 Double paragraph 1 at night.",
  ]
  with_contract(lines, ["7", "8", "Schedule-2/Part-B/2"], () => {
    expect publish("nina", 1, ["PUT Schedule-2/Part-A/1 Hosting is 55."]) == "OK 2 0"
    expect chains_sent_to_ann() == ["CHAIN Schedule-2/Part-A/1 > 8 cites Schedule-2/1"]
    expect publish("nina", 2, ["PUT Schedule-2/Part-B/1 Support is 75."]) == "OK 3 0"
    expect chains_sent_to_ann() == [
      "CHAIN Schedule-2/Part-B/1 > 7 cites Schedule-2/Part-B/1",
      "CHAIN Schedule-2/Part-B/1 > 8 cites Schedule-2/1",
      "CHAIN Schedule-2/Part-B/1 > Schedule-2/Part-B/2 cites Schedule-2/Part-B/1",
    ]
  })
}

const rates: List<Str> = [
  "9 See paragraph 1 of Schedule 2.",
  "Schedule-2/1 The day rate is 500.",
  "Schedule-2/2 Double paragraph 1 at night.",
]

const new_schedule = "MOVE Schedule-2 Schedule-3\nPUT Schedule-2/1 Uptime is 99%."

test "inserting a schedule changes no meaning if its references are kept up" {
  with_contract(rates, ["9", "Schedule-2/2"], () => {
    expect publish("nina", 1, [new_schedule, "PUT 9 See paragraph 1 of Schedule 3."]) == "OK 2 0"
    expect receive("ann").lines()
      == ["NOTICE 1 renumbered msa 2 nina", "RENUMBERED Schedule-2/2 Schedule-3/2", "END"]
  })
}

test "inserting a schedule repoints a reference that's left behind" {
  with_contract(rates, ["9", "Schedule-2/2"], () => {
    expect publish("nina", 1, [new_schedule]) == "OK 2 0"
    notice = receive("ann")
    expect notice.starts_with("NOTICE 1 affected msa 2 nina\n")
    expect notice.contains(
      "\nREPOINTED cites Schedule-2/1\nLOST Schedule-3/1 The day rate is 500.\n"
    )
  })
}
