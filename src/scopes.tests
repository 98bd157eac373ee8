import ./samples { read_clause }

// The terms that a clause uses, each with the clauses that it leads to.
fn uses(lines: [Str], number: Str) -> List<Text> {
  user = read_clause(lines, number)
  targets = user.links().filter(it => it.reason is :uses_term(_)).flat_map(it => it.targets)
  targets.map(at => "{user.version.reason(user.at, at)}: {user.number_at(at)}")
}

// Whether a definition is local if its clause, or the one with this number, begins so.
fn is_local(opening: Str, number: Str = "Annex-1/Part-A/1(a)") -> Bool {
  lines = [
    "9 Pay the Fee.",
    "Annex-1/9 Bill the Fee.",
    "Annex-1/Part-A/1(a) \"Fee\" means 5.",
    "{number} {opening}" + if number.ends_with("(a)") { " \"Fee\" means 5." } else { "" },
  ]
  expect uses(lines.map(line => line[..]), "Annex-1/9") == [`uses "Fee": Annex-1/Part-A/1(a)`]
  uses(lines.map(line => line[..]), "9").is_empty()
}

test "either opening makes a definition local, in any case and with any kind" {
  opening = "{each("In this", "For the purposes of this")} {each(Kind.all).title}"
  for typed in [opening, opening.lower_ascii(), opening.upper_ascii()] {
    for ending in ["", ",", ":", "—", " only", " 1,"] { expect is_local(typed + ending) }
  }
}

test "no other opening makes a definition local" {
  opening = each(
    "In this Part,",
    "In this clause,",
    "In this Agreement,",
    "In this Scheduled outage,",
    "In this Annexure,",
    "In this Annexé,",
    "In this Schedules,",
    "In the Schedule,",
    "In Annex 1,",
    "For the purpose of this Schedule,",
    "For purposes of this Schedule,",
    "Within this Schedule,",
    "Definitions. In this Schedule,",
    "In this",
  )
  expect not is_local(opening)
}

test "an opening reaches its sub-clauses at any depth, and no other clause" {
  for above in ["Annex-1", "Annex-1/Part-A", "Annex-1/Part-A/1"] {
    expect is_local("In this Annex these apply.", above)
  }

  for other in ["1", "Annex-0", "Annex-1/1", "Annex-1/Part-A/0", "Annex-1/Part-A/1(b)"] {
    expect not is_local("In this Annex these apply.", other)
  }
}

test "an opening still counts after a sub-clause that has one too" {
  lines: List<Str> = [
    "9 Pay the Fee.",
    "Annex-1/1 In this Annex:",
    "Annex-1/1.1 In this Annex, time is of the essence.",
    `Annex-1/1.2 "Fee" means 5.`,
  ]
  expect uses(lines, "9") == []
}

test "a local definition takes the place of the contract's, in just its own schedule" {
  lines: List<Str> = [`1 "Set-Off" means 5.`, "Annex-01/1 In this Annex, \"the Set‑Off\" means 7."]
  for inside in ["Annex-1", "Annex-1/2", "Annex-1/Part-B", "Annex-1/Part-B/1(a)"] {
    expect uses(lines + ["{inside} No Set-Offs."], inside) == [`uses "Set‑Off": Annex-01/1`]
  }

  for outside in ["2", "Annex-10/2", "Annex-I/2", "Schedule-1/2"] {
    expect uses(lines + ["{outside} No Set-Offs."], outside) == [`uses "Set-Off": 1`]
  }
}

const with_means: List<Str> = [
  `"Fee" means 7.`,
  `"Fee" MEANS 7.`,
  `"Fee": means 7.`,
  `"Fee" and "Rate" mean 7.`,
  `"Rate" or "the Fee" will mean 7.`,
  `"Fee" means and includes 7.`,
  `A "Fee" (which includes tax) of a party shall mean 7.`,
  `A "Fee" or "Rate" of a party means 7.`,
  `Pay it (where "Fee" means 7).`,
  `"Fee" means 7, and "Fee" includes tax.`,
  `"Fee" includes tax. "Fee" means 7.`,
  `Fee means 7.`,
]

const without_means: List<Str> = [
  `"Fee" includes tax.`,
  `"Fee" and "Rate" shall include tax.`,
  `"Fee" has the meaning given above.`,
  `"Fee" refers to 7.`,
  `"Fee" is defined above.`,
  `"Fee": 7.`,
  `"Fee" is payable monthly.`,
  `Pay 7, known as the "Fee".`,
  `Pay 7 (the "Fee").`,
  `"Rate" means any sum (other than the "Fee").`,
  `"Rate" means 7, and "Fee" includes tax.`,
  `"Fee" includes tax, and "Rate" means 7.`,
  `"Rate" (other than the "Fee") means 7.`,
  `"Fee" includes tax that's paid by any means.`,
  `A "Fee" of a party includes tax that's paid by any means.`,
  `"Fee" has the meaning above, which means 7.`,
]

test "the contract's definition counts in a schedule, unless one there has means or mean" {
  for first in with_means + without_means {
    for second in with_means + without_means {
      lines: List<Str> = [
        `1 "Fee" means 5.`,
        "9 Refund the Fee.",
        "Annex-1 In this Annex these apply.",
        "Annex-1/1 {first}",
        "Annex-1/2 {second}",
        "Annex-1/9 Pay the Fee.",
        `Annex-2/1 "Fee" includes rent.`,
      ]
      found = uses(lines, "Annex-1/9").map(it => it.replace(`uses "Fee": `, "")).join(" ")
      is_replaced = with_means.has(first) or with_means.has(second)
      expected = if is_replaced { "Annex-1/1 Annex-1/2" } else { "1 Annex-1/1 Annex-1/2 Annex-2/1" }
      expect (first, second, found) == (first, second, expected)
      expect uses(lines, "9") == [`uses "Fee": 1`, `uses "Fee": Annex-2/1`]
    }
  }
}

test "a term has means in a clause that also defines it otherwise, with other marks" {
  both: List<Str> = ["\"Set‑Off\" includes tax.", `"Set-Off" means 7.`]
  text = each(both.join(" "), both.reversed().join(" "))
  lines: List<Str> = [
    `1 "Set-Off" means 5.`,
    "Annex-1/1 In this Annex, {text}",
    "Annex-1/9 Set-Off",
  ]
  expect uses(lines, "Annex-1/9").size == 1
}

test "the longest term wins, of those that count where it's used" {
  users: List<Str> = ["9 Pay the Late Fee.", "Annex-1/9 Bill the Late Fee."]
  longer = users + [`1 "Fee" means 5.`, `Annex-1/1 In this Annex, "Late Fee" means 7.`]
  expect uses(longer, "9") == [`uses "Fee": 1`]
  expect uses(longer, "Annex-1/9") == [`uses "Late Fee": Annex-1/1`]

  shorter = users + [`1 "Late Fee" means 5.`, `Annex-1/1 In this Annex, "Fee" means 7.`]
  expect uses(shorter, "Annex-1/9") == [`uses "Late Fee": 1`]
}

test "a spelling that two terms share goes to the same one, whichever of them is local" {
  (first, second, other_number) = each(
    ("Fee", "Fees", "FEE"),
    ("Fees", "Fee", "FEES"),
    ("fee", "Fee", "FEES"),
    ("Fee", "fee", "FEES"),
  )

  // The next test has the local term's other number.
  for text in ["Fee", "Fees", "FEE", "FEES", "fees"] {
    lines: List<Str> = ["1 \"{first}\" means 5.", "Annex-1/9 Pay {text}."]
    found = uses(lines + ["Annex-1/1 In this Annex, \"{second}\" means 7."], "Annex-1/9")
    expected = uses(lines + ["Annex-1/1 \"{second}\" means 7."], "Annex-1/9")
    expect found.first_items(if text.upper_ascii() == other_number { 1 } else { 2 }) == expected
  }
}

// A local term, one of the contract's, and a spelling of both that's the first's other number.
const shared_spellings: List<(Str, Str, Str)> = [
  ("Fee", "Fees", "Fees"),
  ("Fees", "Fee", "Fee"),
  ("fee", "Fee", "Fees"),
  ("Change in Law", "Changes in Law", "Changes in Law"),
  ("Product(s)", "Product", "Product"),
  ("Product(s)", "Product", "Products"),
  ("Product(s)", "Products", "Products"),
]

test "a local term's other number uses it in its schedule, and the contract's term too" {
  (local, common, spelling) = each(shared_spellings)
  text = "Pay the {each(copy spelling, spelling.upper_ascii())}."
  lines: List<Str> = [
    "1 \"{common}\" means 5.",
    "9 {text}",
    "Annex-1/1 In this Annex, \"{local}\" {each("means", "includes")} 7.",
    "Annex-1/9 {text}",
    "Annex-2/9 {text}",
  ]
  expect uses(lines, "Annex-1/9") == ["uses \"{common}\": 1", "uses \"{local}\": Annex-1/1"]
  for outside in ["9", "Annex-2/9"] { expect uses(lines, outside) == ["uses \"{common}\": 1"] }

  // The contract's definition doesn't carry the local one's edits outside, wherever it's written.
  expect uses(lines + ["Annex-1/2 \"{common}\" means 6."], "Annex-1/2") == ["uses \"{common}\": 1"]
}

test "a local term without means takes no spelling from the contract's" {
  (local, common, text) = each(
    ("Fees", "Fee", "Fees"),
    ("Fee", "Fees", "FEE"),
    ("Fee", "fee", "Fee"),
    ("Product", "Product(s)", "Products"),
  )
  lines: List<Str> = ["1 \"{common}\" means 5.", "Annex-1/9 Pay the {text}."]
  own = "uses \"{local}\": Annex-1/1"
  expect uses(lines + ["Annex-1/1 In this Annex, tax (but no \"{local}\") is due."], "Annex-1/9")
    == [own, "uses \"{common}\": 1"]
  expect uses(lines + ["Annex-1/1 In this Annex, \"{local}\" means 7."], "Annex-1/9") == [own]
}

test "a schedule's own plural only uses its singular if it lacks means, and the contract has that" {
  (verb, common, expected) = each(
    ("includes", "Fee", `uses "Fees": Annex-1/2, uses "Fee": Annex-1/1`),
    ("includes", "Rate", `uses "Fees": Annex-1/2`),
    ("means", "Fee", `uses "Fees": Annex-1/2`),
  )
  lines: List<Str> = [
    "1 \"{common}\" means 5.",
    `Annex-1/1 In this Annex, "Fee" means 7.`,
    "Annex-1/2 In this Annex, \"Fees\" {verb} tax.",
    "Annex-1/9 Pay the Fees.",
  ]
  expect uses(lines, "Annex-1/9").join(", ") == expected
}

test "a longer term hides both of the terms that share a spelling" {
  lines: List<Str> = [
    `1 "Fees" means 5.`,
    `2 "Late Fee" means 6.`,
    `Annex-1/1 In this Annex, "Fee" means 7.`,
    "Annex-1/9 Pay the Late Fees.",
  ]
  expect uses(lines, "Annex-1/9") == [`uses "Late Fee": 2`]
}

test "a local term takes no spelling from another outside its schedule" {
  lines: List<Str> = [`1 "Fee" means 5.`, "9 Pay Fees.", `Annex-1 In this Annex, "Fees" means 7.`]
  expect uses(lines, "9") == [`uses "Fee": 1`]
}

test "a schedule's definition for the whole contract relies on its local one only by using it" {
  lines: List<Str> = [
    `1 "Fee" includes tax.`,
    "9 Refund the Fee.",
    `Annex-1/1 In this Annex, "Fee" means 7.`,
    `Annex-1/2 "Fee" means 5.`,
    "Annex-1/3 Pay the Fee.",
  ]
  expect uses(lines, "9") == [`uses "Fee": 1`, `uses "Fee": Annex-1/2`]
  expect uses(lines, "Annex-1/3") == [`uses "Fee": Annex-1/1`]
  expect uses(lines, "Annex-1/1") == [] and uses(lines, "Annex-1/2") == []
  expect uses(lines + [`Annex-1/2 Pay 5 (the "Fee"). Each Fee is final.`], "Annex-1/2")
    == [`uses "Fee": Annex-1/1`]
}

test "a schedule's definition for the whole contract relies on the others that count there" {
  lines: List<Str> = [
    `1 "Fee" includes tax.`,
    `Annex-1/1 In this Annex, "Fee" includes rent.`,
    `Annex-1/2 "Fee" means 5.`,
  ]
  expect uses(lines, "Annex-1/2") == [`uses "Fee": 1`]
}
