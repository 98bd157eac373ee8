// Which clause a watch stays with, when an edit renumbers.
import server/scenarios
import ./stage { publish, puts, receive, send, with_contract }

with scenarios

// ## Clauses that read the same

test "a watch follows its clause when a section with the same lead-in is inserted" {
  lines: List<Str> = [
    "3 Support.",
    "3.1 The Supplier shall:",
    "3.1(a) answer calls.",
    "4 Security.",
    "4.1 The Supplier shall:",
    "4.1(a) encrypt data.",
  ]
  renumbered: List<Str> = [
    "3 Audit.",
    "3.1 The Supplier shall:",
    "3.1(a) keep books.",
    "4 Support.",
    "4.1 The Supplier shall:",
    "4.1(a) answer calls.",
    "5 Security.",
    "5.1 The Supplier shall:",
    "5.1(a) encrypt data.",
  ]
  deletions = each("DELETE 3\nDELETE 4\n", "")
  with_contract(lines, ["4.1"], () => {
    expect publish("nina", 1, [deletions + puts(renumbered)]) == "OK 2 0"
    expect receive("ann").lines()
      == ["NOTICE 1 renumbered msa 2 nina", "RENUMBERED 4.1 5.1", "RENUMBERED 4.1(a) 5.1(a)", "END"]
    expect send("ann", "WATCHES msa") == "OK 2 1\n5.1 The Supplier shall:"
  })
}

test "swapping two sections that hold the same text changes no meaning" {
  lines: List<Str> = ["3 Term.", "3.1 Not used.", "4 Pay.", "4.1 Not used.", "9 See clause 4."]
  swapped: List<Str> = ["3 Pay.", "3.1 Not used.", "4 Term.", "4.1 Not used.", "9 See clause 3."]
  with_contract(lines, ["9"], () => {
    expect publish("nina", 1, [puts(swapped)]) == "OK 2 0"
    expect receive("ann") == ""
  })
}

test "a watch follows a MOVE, though clauses that read like it are added and deleted" {
  lines: List<Str> = ["1 Fees", "2 Term", "3 Law", "5 See clause 1.", "6 See clause 2."]
  with_contract(lines, ["5"], () => {
    renumbering = "MOVE 1 4\nMOVE 5 8\nPUT 8 See clause 4."
    expect publish("nina", 1, [renumbering, "DELETE 6", "PUT 2.1 See clause 3."]) == "OK 2 0"
    expect receive("ann") == "NOTICE 1 renumbered msa 2 nina\nRENUMBERED 5 8\nEND"
    expect send("ann", "WATCHES msa") == "OK 2 1\n8 See clause 4."
  })
}

// ## Clauses that are moved and reworded

const fees: List<Str> = ["4 The fee is 100.", "5 The fee is 110."]
const fee_rises = "PUT 4 The fee is 110.\nPUT 5 The fee is 150."

test "with no MOVE, a watch follows its old words, though two clauses were reworded" {
  with_contract(fees, ["5"], () => {
    expect publish("nina", 1, [fee_rises]) == "OK 2 0"
    expect receive("ann") == "NOTICE 1 renumbered msa 2 nina\nRENUMBERED 5 4\nEND"
  })
}

test "a clause that's moved to its own number keeps its watch" {
  with_contract(fees, ["5"], () => {
    expect publish("nina", 1, ["MOVE 4 4", "MOVE 5 5", fee_rises]) == "OK 2 0"
    expect receive("ann").lines()
      == ["NOTICE 1 affected msa 2 nina", `CHANGED 5 The fee is [-110-]{+150+}.`, "CHAIN 5", "END"]
  })
}

test "a moved clause keeps its watch, though another is given its old words" {
  with_contract(fees, ["5"], () => {
    expect send("bob", "WATCH msa 4\nLISTEN") == "OK 1 The fee is 100.\nOK"
    rises = puts(["5 The fee is 110.", "6 The fee is 150."])
    expect publish("nina", 1, ["MOVE 5 6", "MOVE 4 5", rises]) == "OK 2 0"
    expect receive("ann").lines() == [
      "NOTICE 1 affected msa 2 nina",
      `CHANGED 6 The fee is [-110-]{+150+}.`,
      "CHAIN 6",
      "RENUMBERED 5 6",
      "END",
    ]
    expect receive("bob").lines() == [
      "NOTICE 1 affected msa 2 nina",
      `CHANGED 5 The fee is [-100-]{+110+}.`,
      "CHAIN 5",
      "RENUMBERED 4 5",
      "END",
    ]
  })
}

test "a moved clause keeps its watch, though its old words are put in a new clause" {
  with_contract(["4 Liability is capped at 100."], ["4"], () => {
    caps = puts(["5 Liability is capped at 900.", "Annex-A/1 Liability is capped at 100."])
    expect publish("nina", 1, ["MOVE 4 5", caps]) == "OK 2 0"
    expect receive("ann").lines() == [
      "NOTICE 1 affected msa 2 nina",
      `CHANGED 5 Liability is capped at [-100-]{+900+}.`,
      "CHAIN 5",
      "RENUMBERED 4 5",
      "END",
    ]
  })
}

test "a sub-clause that a MOVE takes along follows its words" {
  with_contract(["4 Fees.", "4.1 Pay monthly."], ["4.1"], () => {
    expect publish("nina", 1, ["MOVE 4 5", "PUT 5.1 Invoice first.", "PUT 5.2 Pay monthly."])
      == "OK 2 0"
    expect receive("ann") == "NOTICE 1 renumbered msa 2 nina\nRENUMBERED 4.1 5.2\nEND"
  })
}
