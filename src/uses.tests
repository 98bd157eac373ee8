import ./samples { term_links }

test "the longest term wins, of those that count where it's used" {
  users: List<Str> = ["9 Pay the Late Fee.", "Annex-1/9 Bill the Late Fee."]
  longer = users + [`1 "Fee" means 5.`, `Annex-1/1 In this Annex, "Late Fee" means 7.`]
  expect term_links(longer, "9") == [`uses "Fee": 1`]
  expect term_links(longer, "Annex-1/9") == [`uses "Late Fee": Annex-1/1`]

  shorter = users + [`1 "Late Fee" means 5.`, `Annex-1/1 In this Annex, "Fee" means 7.`]
  expect term_links(shorter, "Annex-1/9") == [`uses "Late Fee": 1`]
}

test "a spelling that two terms share goes to the same one, whichever of them is local" {
  (first, second, other_number) = each(
    ("Fee", "Fees", "FEE"),
    ("Fees", "Fee", "FEES"),
    ("fee", "Fee", "FEES"),
    ("Fee", "fee", "FEES"),
  )

  // The next test has the local term's other number.
  for text in ["Fee", "Fees", "FEE", "FEES", "fees"] {
    lines: List<Str> = ["1 \"{first}\" means 5.", "Annex-1/9 Pay {text}."]
    found = term_links(lines + ["Annex-1/1 In this Annex, \"{second}\" means 7."], "Annex-1/9")
    expected = term_links(lines + ["Annex-1/1 \"{second}\" means 7."], "Annex-1/9")
    expect found.first_items(if text.upper_ascii() == other_number { 1 } else { 2 }) == expected
  }
}

// A local term, one of the contract's, and a spelling of both that's the first's other number.
const shared_spellings: List<(Str, Str, Str)> = [
  ("Fee", "Fees", "Fees"),
  ("Fees", "Fee", "Fee"),
  ("fee", "Fee", "Fees"),
  ("Change in Law", "Changes in Law", "Changes in Law"),
  ("Product(s)", "Product", "Product"),
  ("Product(s)", "Product", "Products"),
  ("Product(s)", "Products", "Products"),
]

test "a local term's other number uses it in its schedule, and the contract's term too" {
  (local, common, spelling) = each(shared_spellings)
  text = "Pay the {each(copy spelling, spelling.upper_ascii())}."
  lines: List<Str> = [
    "1 \"{common}\" means 5.",
    "9 {text}",
    "Annex-1/1 In this Annex, \"{local}\" {each("means", "includes")} 7.",
    "Annex-1/9 {text}",
    "Annex-2/9 {text}",
  ]
  expect term_links(lines, "Annex-1/9") == ["uses \"{common}\": 1", "uses \"{local}\": Annex-1/1"]
  for outside in ["9", "Annex-2/9"] {
    expect term_links(lines, outside) == ["uses \"{common}\": 1"]
  }

  // The contract's definition doesn't carry the local one's edits outside, wherever it's written.
  expect term_links(lines + ["Annex-1/2 \"{common}\" means 6."], "Annex-1/2")
    == ["uses \"{common}\": 1"]
}

test "a local term without means takes no spelling from the contract's" {
  (local, common, text) = each(
    ("Fees", "Fee", "Fees"),
    ("Fee", "Fees", "FEE"),
    ("Fee", "fee", "Fee"),
    ("Product", "Product(s)", "Products"),
  )
  lines: List<Str> = ["1 \"{common}\" means 5.", "Annex-1/9 Pay the {text}."]
  own = "uses \"{local}\": Annex-1/1"
  expect term_links(
    lines + ["Annex-1/1 In this Annex, tax (but no \"{local}\") is due."],
    "Annex-1/9",
  ) == [own, "uses \"{common}\": 1"]
  expect term_links(lines + ["Annex-1/1 In this Annex, \"{local}\" means 7."], "Annex-1/9") == [own]
}

test "a schedule's own plural only uses its singular if it lacks means, and the contract has that" {
  (verb, common, expected) = each(
    ("includes", "Fee", `uses "Fees": Annex-1/2, uses "Fee": Annex-1/1`),
    ("includes", "Rate", `uses "Fees": Annex-1/2`),
    ("means", "Fee", `uses "Fees": Annex-1/2`),
  )
  lines: List<Str> = [
    "1 \"{common}\" means 5.",
    `Annex-1/1 In this Annex, "Fee" means 7.`,
    "Annex-1/2 In this Annex, \"Fees\" {verb} tax.",
    "Annex-1/9 Pay the Fees.",
  ]
  expect term_links(lines, "Annex-1/9").join(", ") == expected
}

test "a longer term hides both of the terms that share a spelling" {
  lines: List<Str> = [
    `1 "Fees" means 5.`,
    `2 "Late Fee" means 6.`,
    `Annex-1/1 In this Annex, "Fee" means 7.`,
    "Annex-1/9 Pay the Late Fees.",
  ]
  expect term_links(lines, "Annex-1/9") == [`uses "Late Fee": 2`]
}

test "a local term takes no spelling from another outside its schedule" {
  lines: List<Str> = [`1 "Fee" means 5.`, "9 Pay Fees.", `Annex-1 In this Annex, "Fees" means 7.`]
  expect term_links(lines, "9") == [`uses "Fee": 1`]
}

test "a schedule's definition for the whole contract relies on its local one only by using it" {
  lines: List<Str> = [
    `1 "Fee" includes tax.`,
    "9 Refund the Fee.",
    `Annex-1/1 In this Annex, "Fee" means 7.`,
    `Annex-1/2 "Fee" means 5.`,
    "Annex-1/3 Pay the Fee.",
  ]
  expect term_links(lines, "9") == [`uses "Fee": 1`, `uses "Fee": Annex-1/2`]
  expect term_links(lines, "Annex-1/3") == [`uses "Fee": Annex-1/1`]
  expect term_links(lines, "Annex-1/1") == [] and term_links(lines, "Annex-1/2") == []
  expect term_links(lines + [`Annex-1/2 Pay 5 (the "Fee"). Each Fee is final.`], "Annex-1/2")
    == [`uses "Fee": Annex-1/1`]
}

test "a schedule's definition for the whole contract relies on the others that count there" {
  lines: List<Str> = [
    `1 "Fee" includes tax.`,
    `Annex-1/1 In this Annex, "Fee" includes rent.`,
    `Annex-1/2 "Fee" means 5.`,
  ]
  expect term_links(lines, "Annex-1/2") == [`uses "Fee": 1`]
}
