// What lawyers are told through numbered references and lead-ins.
import server/scenarios
import ./stage {
  chains_sent_to_ann, expect_broken_on_deleting, expect_chains_on_rewording, publish, receive, send,
  with_contract,
}

with scenarios

// ## Lists and ranges

const listed_in_body: List<Str> = ["3 Term", "4 Fees", "5 Audit"]

test "a range and an item lead to a lawyer's clause, and reordering the range doesn't" {
  lines: List<Str> = [
    "1 Pay:(a) rent;(b) tax.",
    "2 See clause 1(b).",
    "3 Term",
    "4 Law",
    "9 Clauses 2 to 4 survive.",
  ]
  with_contract(lines, ["9"], () => {
    expect publish("nina", 1, ["PUT 2 Term", "PUT 3 See clause 1(b)."]) == "OK 2 0"
    expect receive("ann") == ""
    expect publish("nina", 2, ["PUT 1 Pay:(a) rent."]) == "OK 3 1\nBROKEN 3 cites 1(b)"
    expect receive("ann").lines() == [
      "NOTICE 1 affected msa 3 nina",
      "CHANGED 1 Pay:(a) rent[-;(b) tax-].",
      "OLD-CHAIN 1 > 3 cites 1(b) > 9 cites 2 to 4",
      "CHANGED 3 See clause 1(b).",
      "REPOINTED cites 1(b)",
      "LOST 1 Pay:(a) rent.",
      "CHAIN 3 > 9 cites 2 to 4",
      "BROKEN 3 cites 1(b)",
      "END",
    ]
  })
}

test "all of a list or a range leads to a lawyer, in capitals too" {
  (text, reason) = each(
    ("NOTHING LIMITS SECTIONS 3 AND 4.", "4"),
    ("Sections 3 (Term); 4 (Fees); and 5 survive.", "4"),
    ("Section 3 through Section 5 survive.", "3 to 5"),
    ("Clauses 3\u{2011}5 survive.", "3 to 5"),
  )
  with_contract(listed_in_body + ["9 {text}"], ["9"], () => {
    expect_chains_on_rewording("4 Fees", ["CHAIN 4 > 9 cites {reason}"])
  })
}

test "the (b) of 4(a)(i) and (b) is 4(b)" {
  with_contract(["4(a)(i) rent", "4(b) tax", "9 See clauses 4(a)(i) and (b)."], ["9"], () => {
    expect publish("nina", 1, ["PUT 4(b) fines"]) == "OK 2 0"
    expect chains_sent_to_ann() == ["CHAIN 4(b) > 9 cites 4(b)"]
  })
}

test "a date or an amount after a reference isn't the end of a range" {
  text = each("Extend clause 3 to 5 June.", "Raise the cap in clause 3 to 4,500.")
  with_contract(listed_in_body + ["9 {text}"], ["9"], () => {
    expect_chains_on_rewording("4 Fees", [])
  })
}

// ## Where a list ends

const listed: List<Str> = [
  "3 Term", "4 Fees", "5 Audit", "7 Law", "Schedule-2/3 Rates", "Schedule-2/4 Tax",
  "Schedule-2/5 Costs",
]

test "a list goes on past an inclusive with commas" {
  with_contract(listed + ["9 Sections 3 through 5, inclusive, and 7 survive."], ["9"], () => {
    expect publish("nina", 1, ["PUT 7 Courts"]) == "OK 2 0"
    expect chains_sent_to_ann() == ["CHAIN 7 > 9 cites 7"]
  })
}

test "a range is a schedule's, past an inclusive with commas" {
  with_contract(listed + ["9 Paragraphs 3 to 5, inclusive, of Schedule 2 apply."], ["9"], () => {
    expect publish("nina", 1, ["PUT 4 Charges"]) == "OK 2 0"
    expect receive("ann") == ""
    expect publish("nina", 2, ["PUT Schedule-2/4 Duty"]) == "OK 3 0"
    expect chains_sent_to_ann() == ["CHAIN Schedule-2/4 > 9 cites Schedule-2/3 to Schedule-2/5"]
  })
}

test "a range is a statute's, past an inclusive with commas" {
  own = "9 Sections 170 to 177, inclusive, of the Companies Act apply."
  with_contract(listed_in_body + [own], ["9"], () => { expect_chains_on_rewording("4 Fees", []) })
}

test "Schedules 1 and 2 per month are both cited" {
  lines: List<Str> = [
    "Schedule-2 Prices.",
    "Schedule-1 Work.",
    "9 Pay the fees in Schedules 1 and 2 per month.",
  ]
  with_contract(lines, ["9"], () => {
    expect_chains_on_rewording(lines[0], ["CHAIN Schedule-2 > 9 cites Schedule-2"])
    expect_broken_on_deleting("Schedule-2", "9 cites Schedule-2")
  })
}

test "an amount with per or working still isn't the end of a range" {
  text = each(
    "Raise the fee in clause 4 to 500 per month.",
    "Raise the rates in clauses 3 and 4 to 10 per cent.",
    "Extend the times in clauses 3 and 4 to 30 working days.",
  )
  with_contract(listed + ["9 {text}"], ["9"], () => {
    expect publish("nina", 1, ["PUT 7 Courts"]) == "OK 2 0"
    expect receive("ann") == ""
  })
}

// ## Ways to write a number

test "Article IV and cl. 4.1 lead to a lawyer, and keep their meaning when they're renumbered" {
  lines: List<Str> = [
    "4 Fees.",
    "4.1 Pay in 30 days.",
    "7 See cl. 4.1.",
    "8 Article IV of the Escrow Agreement and Art. 28 GDPR apply.",
    "9 Article IV survives.",
  ]
  with_contract(lines, ["7", "8", "9"], () => {
    expect publish("nina", 1, ["PUT 4.1 Pay in 60 days."]) == "OK 2 0"
    expect chains_sent_to_ann() == ["CHAIN 4.1 > 7 cites 4.1", "CHAIN 4.1 > 9 cites 4"]
    renumbering: List<Str> = ["MOVE 4 5", "PUT 7 See cl. 5.1.", "PUT 9 Article V survives."]
    expect publish("nina", 2, renumbering) == "OK 3 0"
    expect receive("ann") == ""
  })
}

test "4.02 is 4.2, and each stays as it was first written" {
  with_contract(["4.2 Pay 5.", "9 See Section 4.02."], ["9"], () => {
    expect publish("nina", 1, ["PUT 4.02 Pay 6."]) == "OK 2 0"
    expect receive("ann").lines() == [
      "NOTICE 1 affected msa 2 nina",
      `CHANGED 4.2 Pay [-5-]{+6+}.`,
      "CHAIN 4.2 > 9 cites 4.02",
      "END",
    ]

    expect send("ann", "READ msa") == "OK 2 2\n4.2 Pay 6.\n9 See Section 4.02."
  })
}

test "(aa) comes after (z)" {
  lines: List<Str> = [
    "1(a) Rent.",
    "1(b) Tax.",
    "1(y) Fines.",
    "1(z) Costs.",
    "1(aa) Duty.",
    "1(bb) Tolls.",
    "9 Clauses 1(y) to (aa) survive.",
  ]
  with_contract(lines, ["9"], () => {
    expect publish("nina", 1, ["PUT 1(z) Fees."]) == "OK 2 0"
    expect chains_sent_to_ann() == ["CHAIN 1(z) > 9 cites 1(y) to 1(aa)"]
    expect publish("nina", 2, ["PUT 1(b) Levies.", "PUT 1(bb) Dues."]) == "OK 3 0"
    expect receive("ann") == ""
    expect send("ann", "READ msa").lines()[1..].map(line => copy line.cut(' ').0)
      == lines.map(line => copy line.cut(' ').0)
  })
}

// ## References to an item alone

const payment: List<Str> = [
  "4.2 Payment.",
  "4.2(a) Pay in 30 days.",
  "4.2(b) Subject to paragraph (a) above, interest runs.",
]

test "paragraph (a) above leads to a lawyer, and breaks when it's deleted" {
  with_contract(payment, ["4.2(b)"], () => {
    expect publish("nina", 1, ["PUT 4.2(a) Pay in 60 days."]) == "OK 2 0"
    expect receive("ann").lines() == [
      "NOTICE 1 affected msa 2 nina",
      `CHANGED 4.2(a) Pay in [-30-]{+60+} days.`,
      "CHAIN 4.2(a) > 4.2(b) cites (a)",
      "END",
    ]

    expect_broken_on_deleting("4.2(a)", "4.2(b) cites (a)")
  })
}

const relettering = "MOVE 4.2(b) 4.2(c)\nMOVE 4.2(a) 4.2(b)\nPUT 4.2(a) Invoice monthly."

test "relettering that keeps up paragraph (a) above changes no meaning" {
  with_contract(payment, ["4.2(b)"], () => {
    kept_up = "PUT 4.2(c) Subject to paragraph (b) above, interest runs."
    expect publish("nina", 1, [relettering, kept_up]) == "OK 2 0"
    expect receive("ann") == "NOTICE 1 renumbered msa 2 nina\nRENUMBERED 4.2(b) 4.2(c)\nEND"
  })
}

test "relettering that leaves paragraph (a) above behind repoints it" {
  with_contract(payment, ["4.2(b)"], () => {
    expect publish("nina", 1, [relettering]) == "OK 2 0"
    notice = receive("ann")
    expect notice.starts_with("NOTICE 1 affected msa 2 nina\n")
    expect notice.contains("\nREPOINTED cites (a)\nLOST 4.2(b) Pay in 30 days.\n")
  })
}

test "an item alone is the nearest one, unless it's of something else" {
  lines: List<Str> = [
    "4(a) Rent.",
    "4(b) Costs.",
    "4(b)(i) Tax.",
    "4(b)(ii) Fines, subject to paragraph (i) and to paragraph (a).",
    "4(c) Do (a) this and (b) that, subject to paragraph (a).",
    "4(d) See paragraph (a) of the Lease and paragraph (z) of Schedule 1.",
  ]
  with_contract(lines, ["4(b)(ii)", "4(c)", "4(d)"], () => {
    expect publish("nina", 1, ["PUT 4(a) Rates."]) == "OK 2 0"
    expect chains_sent_to_ann() == ["CHAIN 4(a) > 4(b)(ii) cites (a)"]
    expect publish("nina", 2, ["PUT 4(b)(i) Duty."]) == "OK 3 0"
    expect chains_sent_to_ann() == ["CHAIN 4(b)(i) > 4(b)(ii) cites (i)"]
  })
}

test "paragraph (a) above isn't an item that comes later in its own clause" {
  own = "4(b) Subject to paragraph (a) above, the Buyer may (a) sue or (b) leave."
  with_contract(["4(a) Pay 5.", own], ["4(b)"], () => {
    expect_chains_on_rewording("4(a) Pay 5.", ["CHAIN 4(a) > 4(b) cites (a)"])
    expect_broken_on_deleting("4(a)", "4(b) cites (a)")
  })
}

test "paragraph (a) above is an item that comes earlier in its own clause" {
  own = "4(b) The Buyer may (a) sue or (b) leave, but paragraph (a) above needs notice."
  with_contract(["4(a) Pay 5.", own], ["4(b)"], () => {
    expect publish("nina", 1, ["PUT 4(a) Pay 6."]) == "OK 2 0"
    expect publish("nina", 2, ["DELETE 4(a)"]) == "OK 3 0"
    expect receive("ann") == ""
  })
}

test "in paragraph (a) and paragraph (b) above, only the second is above" {
  own = "4(c) Subject to paragraph (a) and paragraph (b) above, the Buyer may (a) sue or (b) leave."
  with_contract(["4(a) Pay 5.", "4(b) Pay 7.", own], ["4(c)"], () => {
    expect publish("nina", 1, ["PUT 4(a) Pay 6."]) == "OK 2 0"
    expect receive("ann") == ""
    expect publish("nina", 2, ["PUT 4(b) Pay 8."]) == "OK 3 0"
    expect chains_sent_to_ann() == ["CHAIN 4(b) > 4(c) cites (b)"]
  })
}

test "the (1) of one (1) day isn't an item" {
  own = "4(2) Subject to subsection (1), give one (1) day's notice."
  with_contract(["4(1) Pay 5.", own], ["4(2)"], () => {
    expect_chains_on_rewording("4(1) Pay 5.", ["CHAIN 4(1) > 4(2) cites (1)"])
    expect_broken_on_deleting("4(1)", "4(2) cites (1)")
  })
}

// ## References to other documents

test "a schedule's paragraph isn't our clause, and its number is part of the wording" {
  lines: List<Str> = ["2 The term is one year.", "9 Pay the rates in paragraph 2 of Schedule 1."]
  with_contract(lines, ["9"], () => {
    expect publish("nina", 1, ["PUT 2 The term is two years."]) == "OK 2 0"
    expect receive("ann") == ""

    careless: List<Str> = ["MOVE 2 3", "PUT 9 Pay the rates in paragraph 3 of Schedule 1."]
    expect publish("nina", 2, careless) == "OK 3 0"
    expect receive("ann").lines() == [
      "NOTICE 1 affected msa 3 nina",
      `CHANGED 9 Pay the rates in paragraph [-2-]{+3+} of Schedule 1.`,
      "CHAIN 9",
      "END",
    ]

    expect publish("nina", 3, ["DELETE 3"]) == "OK 4 0"
    expect receive("ann") == ""
  })
}

test "another agreement, the GDPR and the United States Code aren't this contract" {
  lines: List<Str> = [
    "4 Pay in 30 days.",
    "9 Clause 4 of the Escrow Agreement applies, as do Article 28 GDPR and 11 U.S.C. § 365(n).",
  ]
  with_contract(lines, ["9"], () => {
    expect publish("nina", 1, ["PUT 4 Pay in 60 days."]) == "OK 2 0"
    expect receive("ann") == ""
  })
}

test "a whole list may be to a schedule, while the reference before it is ours" {
  lines: List<Str> = [
    "2 The term is one year.",
    "4 Pay in 30 days.",
    "9 See clause 4 and paragraphs 2 and 7 (Rates) of Part B of Schedule 1.",
  ]
  with_contract(lines, ["9"], () => {
    expect publish("nina", 1, ["PUT 2 The term is two years."]) == "OK 2 0"
    expect receive("ann") == ""
    expect publish("nina", 2, ["PUT 4 Pay in 60 days."]) == "OK 3 0"
    expect chains_sent_to_ann() == ["CHAIN 4 > 9 cites 4"]
  })
}

test "a reference that's followed by any other words is still to this contract" {
  lines: List<Str> = [
    "4 Pay in 30 days.",
    "5 See clause 4 of this Services Agreement.",
    "6 See clause 4 of the Agreement.",
    "7 Give notice under clause 4 of the Force Majeure Event.",
  ]
  with_contract(lines, ["5", "6", "7"], () => {
    expect publish("nina", 1, ["PUT 4 Pay in 60 days."]) == "OK 2 0"
    expect receive("ann").lines() == [
      "NOTICE 1 affected msa 2 nina",
      `CHANGED 4 Pay in [-30-]{+60+} days.`,
      "CHAIN 4 > 5 cites 4",
      "CHAIN 4 > 6 cites 4",
      "CHAIN 4 > 7 cites 4",
      "END",
    ]
  })
}

test "a statute's section isn't our clause, though its title has a hyphen" {
  own = "9 Comply with section 4 of the Sarbanes-Oxley Act."
  with_contract(listed_in_body + [own], ["9"], () => { expect_chains_on_rewording("4 Fees", []) })
}

// ## Lead-ins

test "a sub-clause in lower case relies on a lead-in with no colon" {
  lines: List<Str> = [
    "9 The Supplier shall not",
    "9(a) sell the goods.",
    "9(b) The Buyer may inspect them.",
  ]
  with_contract(lines, ["9(a)", "9(b)"], () => {
    expect publish("nina", 1, ["PUT 9 The Supplier shall"]) == "OK 2 0"
    expect chains_sent_to_ann() == ["CHAIN 9 > 9(a) continues its lead-in"]
  })
}
