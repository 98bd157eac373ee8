// What lawyers are told through defined terms.
import server/scenarios
import ./stage {
  chains_sent_to_ann, expect_broken_on_deleting, expect_chains_on_rewording, publish, puts, receive,
  send, with_contract,
}

with scenarios

// ## Apostrophes and hyphens

test "a term is the same with either apostrophe" {
  lines: List<Str> = [
    `1.1 "Employer’s Requirements" means the March drawings.`,
    "9 Build to the Employer's Requirements.",
  ]
  with_contract(lines, ["9"], () => {
    curly = `PUT 1.1 "Employer’s Requirements" means the June drawings.`
    expect publish("nina", 1, [curly]) == "OK 2 0"
    expect chains_sent_to_ann() == [`CHAIN 1.1 > 9 uses "Employer’s Requirements"`]
    expect send("ann", "READ msa") == "OK 2 2\n{curly.trim_prefix("PUT ")}\n{lines[1]}"

    expect publish("nina", 2, [curly.replace("’", "'")]) == "OK 3 0"
    expect receive("ann").lines() is [_, changed, chain, "END"]
      and changed.starts_with("CHANGED 1.1 ")
      and chain == `CHAIN 1.1 > 9 uses "Employer's Requirements"`

    broken = `BROKEN 9 uses "Employer's Requirements"`
    expect publish("nina", 3, ["DELETE 1.1"]) == "OK 4 1\n{broken}"
    expect receive("ann").ends_with("\n{broken}\nEND")
  })
}

test "the longest term wins, though it's typed with another hyphen" {
  lines: List<Str> = [
    `1.1 "Claim" means any demand.`,
    `1.2 "Third-Party Claim" means a demand by an outsider.`,
    "9 Defend each Third\u{2011}Party Claim.",
  ]
  with_contract(lines, ["9"], () => {
    expect publish("nina", 1, [`PUT 1.1 "Claim" means any written demand.`]) == "OK 2 0"
    expect receive("ann") == ""
    expect publish("nina", 2, [`PUT 1.2 "Third-Party Claim" means a suit.`]) == "OK 3 0"
    expect chains_sent_to_ann() == [`CHAIN 1.2 > 9 uses "Third-Party Claim"`]
  })
}

// ## Other ways to write a term

test "a term in capitals isn't taken for another's plural" {
  lines: List<Str> = [
    `1 "Services" means all work.`,
    `2 "Service" means the site.`,
    "9 THE SERVICES ARE AS IS.",
  ]
  with_contract(lines, ["9"], () => {
    expect_chains_on_rewording(lines[0], [`CHAIN 1 > 9 uses "Services"`])
  })
}

test "a term such as Events of Default may be singular" {
  lines: List<Str> = [`1 "Events of Default" means delays.`, "9 Report an Event of Default."]
  with_contract(lines, ["9"], () => {
    expect_chains_on_rewording(lines[0], [`CHAIN 1 > 9 uses "Events of Default"`])
  })
}

test "Changes in Law and Products are uses of Change in Law and Product(s)" {
  lines: List<Str> = [
    `1 "Change in Law" means a new statute.`,
    `2 "Law" means English law.`,
    `3 "Product(s)" means pumps.`,
    "8 Ship each Product.",
    "9 Changes in Law don't excuse late Products.",
  ]
  with_contract(lines, ["8", "9"], () => {
    expect publish("nina", 1, [`PUT 1 "Change in Law" means a new rule.`]) == "OK 2 0"
    expect chains_sent_to_ann() == [`CHAIN 1 > 9 uses "Change in Law"`]
    expect publish("nina", 2, [`PUT 2 "Law" means Scots law.`]) == "OK 3 0"
    expect receive("ann") == ""
    expect publish("nina", 3, [`PUT 3 "Product(s)" means valves.`]) == "OK 4 0"
    expect chains_sent_to_ann()
      == [`CHAIN 3 > 8 uses "Product(s)"`, `CHAIN 3 > 9 uses "Product(s)"`]
    expect publish("nina", 4, ["DELETE 1"]).lines() == ["OK 5 1", `BROKEN 9 uses "Change in Law"`]
    expect receive("ann").lines().has(`BROKEN 9 uses "Change in Law"`)
  })
}

test "if Product and Product(s) are both defined, Products uses the first" {
  lines: List<Str> = [
    `1 "Product" means pumps.`,
    `2 "Product(s)" means valves.`,
    "8 Ship the Products.",
    "9 Insure the Product(s).",
  ]
  with_contract(lines, ["8", "9"], () => {
    expect publish("nina", 1, [`PUT 1 "Product" means pipes.`]) == "OK 2 0"
    expect chains_sent_to_ann() == [`CHAIN 1 > 8 uses "Product"`]
    expect publish("nina", 2, [`PUT 2 "Product(s)" means taps.`]) == "OK 3 0"
    expect chains_sent_to_ann() == [`CHAIN 2 > 9 uses "Product(s)"`]
  })
}

test "a term may be defined in a list of terms, or with no quotation marks" {
  (term, definition) = each(
    ("Processor", `"Controller", "Processor", "Data" and "Breach" have the meanings in the GDPR.`),
    ("Employer's Requirements", "Employer's Requirements means the drawings."),
  )
  with_contract(["1 {definition}", "9 Obey the {term}."], ["9"], () => {
    expect_chains_on_rewording("1 {definition}", ["CHAIN 1 > 9 uses \"{term}\""])
  })
}

const definitions: List<Str> = [
  `1 This is made with Acme Ltd, hereinafter called the "Supplier".`,
  `2 An "Affiliate" of a party means any subsidiary.`,
  `3 "Fee" means 5.`,
  `4 Pay monthly (see the definition of "Fee").`,
  "9 The Supplier and each Affiliate earn the Fee.",
]

test "a term is defined by what it's called, or by a later means" {
  with_contract(definitions, ["9"], () => {
    expect publish("nina", 1, ["PUT {definitions[0].replace("Ltd", "Inc")}"]) == "OK 2 0"
    expect chains_sent_to_ann() == [`CHAIN 1 > 9 uses "Supplier"`]
    expect publish("nina", 2, ["PUT {definitions[1].replace("subsidiary", "parent")}"]) == "OK 3 0"
    expect chains_sent_to_ann() == [`CHAIN 2 > 9 uses "Affiliate"`]
  })
}

test "which forms of means define a term depends on how the term is marked out" {
  lines: List<Str> = [
    "1 Fee MEANS 5.",
    "2 Rate will mean 6.",
    "3 Tax shall mean 7.",
    `4 "Cap" will mean 8.`,
    `5 A "Levy" of a party will mean 9.`,
    `6 A "Toll" of a party SHALL MEAN 9.`,
  ]
  with_contract(lines + ["9 Pay the Fee, Rate, Tax, Cap, Levy and Toll."], ["9"], () => {
    expect publish("nina", 1, [puts(lines).replace(".", "0.")]) == "OK 2 0"
    expect chains_sent_to_ann()
      == [`CHAIN 3 > 9 uses "Tax"`, `CHAIN 4 > 9 uses "Cap"`, `CHAIN 6 > 9 uses "Toll"`]
  })
}

test "a mention of a definition is a use, and hides no broken one" {
  with_contract(definitions, ["9"], () => {
    expect publish("nina", 1, ["PUT {definitions[3].replace("monthly", "weekly")}"]) == "OK 2 0"
    expect receive("ann") == ""
    expect publish("nina", 2, ["DELETE 3"]).lines()
      == ["OK 3 2", `BROKEN 4 uses "Fee"`, `BROKEN 9 uses "Fee"`]
    expect receive("ann").lines().filter(it => it.starts_with("BROKEN")) == [`BROKEN 9 uses "Fee"`]
  })
}

// ## An article inside the quotation marks

test "the Supplier in quotation marks reaches a lawyer, and breaks when it's deleted" {
  lines: List<Str> = [
    `1 This is made with Acme Ltd ("the Supplier").`,
    "9 The Supplier shall deliver.",
  ]
  with_contract(lines, ["9"], () => {
    expect publish("nina", 1, ["PUT {lines[0].replace("Ltd", "Inc")}"]) == "OK 2 0"
    expect receive("ann").lines() == [
      "NOTICE 1 affected msa 2 nina",
      `CHANGED 1 This is made with Acme [-Ltd-]{+Inc+} ("the Supplier").`,
      `CHAIN 1 > 9 uses "Supplier"`,
      "END",
    ]

    expect_broken_on_deleting("1", `9 uses "Supplier"`)
  })
}

test "a term is found with another article than it was defined with, or none" {
  lines: List<Str> = [
    `1 "The Goods" means bolts.`,
    `2 "an Affiliate" means any subsidiary.`,
    "7 Insure the Goods.",
    "8 Faulty Goods go back.",
    "9 No Affiliates may bid.",
  ]
  with_contract(lines, ["7", "8", "9"], () => {
    expect publish("nina", 1, [`PUT 1 "The Goods" means nuts.`]) == "OK 2 0"
    expect chains_sent_to_ann() == [`CHAIN 1 > 7 uses "Goods"`, `CHAIN 1 > 8 uses "Goods"`]
    expect publish("nina", 2, [`PUT 2 "an Affiliate" means any parent.`]) == "OK 3 0"
    expect chains_sent_to_ann() == [`CHAIN 2 > 9 uses "Affiliate"`]
  })
}

test "an article may be inside curly or single quotation marks" {
  lines: List<Str> = [
    "1 This is made with Acme Ltd, hereinafter called “the Buyer”.",
    "2 It is dated 1 May (‘this Deed’).",
    "9 This Deed binds each Buyer.",
  ]
  with_contract(lines, ["9"], () => {
    expect publish("nina", 1, ["PUT {lines[0].replace("Ltd", "Inc")}"]) == "OK 2 0"
    expect chains_sent_to_ann() == [`CHAIN 1 > 9 uses "Buyer"`]
    expect publish("nina", 2, ["PUT {lines[1].replace("May", "June")}"]) == "OK 3 0"
    expect chains_sent_to_ann() == [`CHAIN 2 > 9 uses "Deed"`]
  })
}

test "an article doesn't count towards which term is longest" {
  lines: List<Str> = [
    `1 "the Company" means Acme Ltd.`,
    `2 "Company IP" means its patents.`,
    "9 Protect the Company IP.",
  ]
  with_contract(lines, ["9"], () => {
    expect publish("nina", 1, [`PUT 1 "the Company" means Acme Inc.`]) == "OK 2 0"
    expect receive("ann") == ""
    expect publish("nina", 2, [`PUT 2 "Company IP" means its marks.`]) == "OK 3 0"
    expect chains_sent_to_ann() == [`CHAIN 2 > 9 uses "Company IP"`]
  })
}

test "A Shares is a term of its own" {
  lines: List<Str> = [
    `1 "Shares" means all stock.`,
    `2 "A Shares" means voting stock.`,
    "8 Sell the Shares.",
    "9 Keep the A Shares.",
  ]
  with_contract(lines, ["8", "9"], () => {
    expect publish("nina", 1, [`PUT 1 "Shares" means any stock.`]) == "OK 2 0"
    expect chains_sent_to_ann() == [`CHAIN 1 > 8 uses "Shares"`]
    expect publish("nina", 2, [`PUT 2 "A Shares" means founders' stock.`]) == "OK 3 0"
    expect chains_sent_to_ann() == [`CHAIN 2 > 9 uses "A Shares"`]
  })
}

test "dropping an article changes the words, and breaks no use or mention" {
  lines: List<Str> = [
    `1 "the Fee" means 5.`,
    `4 Pay monthly (see the definition of "the Fee").`,
    "9 Refund any Fee.",
  ]
  with_contract(lines, ["9"], () => {
    expect publish("nina", 1, ["PUT {lines[1].replace("monthly", "weekly")}"]) == "OK 2 0"
    expect receive("ann") == ""
    expect publish("nina", 2, [`PUT 1 "Fee" means 5.`]) == "OK 3 0"
    expect receive("ann").lines() == [
      "NOTICE 1 affected msa 3 nina",
      `CHANGED 1 "[-the -]Fee" means 5.`,
      `CHAIN 1 > 9 uses "Fee"`,
      "END",
    ]

    expect publish("nina", 3, ["DELETE 1"]).lines()
      == ["OK 4 2", `BROKEN 4 uses "Fee"`, `BROKEN 9 uses "Fee"`]
  })
}

test "a list of terms is the same with its articles inside or outside the quotation marks" {
  list = each(`"the Fee" and "the Rate"`, `the "Fee" and the "Rate"`)
  lines = ["1 Here {list} mean 5.", "4 Pay (see the definitions of {list}).", "9 Refund any Fee."]
  with_contract(lines.map(line => line[..]), ["9"], () => {
    expect publish("nina", 1, ["PUT 1 Here {list} mean 6."]) == "OK 2 0"
    expect chains_sent_to_ann() == [`CHAIN 1 > 9 uses "Fee"`]
    expect publish("nina", 2, ["DELETE 1"]).lines()
      == ["OK 3 3", `BROKEN 4 uses "Fee"`, `BROKEN 4 uses "Rate"`, `BROKEN 9 uses "Fee"`]
  })
}
