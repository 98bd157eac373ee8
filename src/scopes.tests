import ./samples { term_links }

// Whether a definition is local if its clause, or the one with this number, begins so.
fn is_local(opening: Str, number: Str = "Annex-1/Part-A/1(a)") -> Bool {
  lines = [
    "9 Pay the Fee.",
    "Annex-1/9 Bill the Fee.",
    "Annex-1/Part-A/1(a) \"Fee\" means 5.",
    "{number} {opening}" + if number.ends_with("(a)") { " \"Fee\" means 5." } else { "" },
  ]
  expect term_links(lines.map(line => line[..]), "Annex-1/9") == [`uses "Fee": Annex-1/Part-A/1(a)`]
  term_links(lines.map(line => line[..]), "9").is_empty()
}

test "either opening makes a definition local, in any case and with any kind" {
  opening = "{each("In this", "For the purposes of this")} {each(Kind.all).title}"
  for typed in [opening, opening.lower_ascii(), opening.upper_ascii()] {
    for ending in ["", ",", ":", "—", " only", " 1,"] { expect is_local(typed + ending) }
  }
}

test "no other opening makes a definition local" {
  opening = each(
    "In this Part,",
    "In this clause,",
    "In this Agreement,",
    "In this Scheduled outage,",
    "In this Annexure,",
    "In this Annexé,",
    "In this Schedules,",
    "In the Schedule,",
    "In Annex 1,",
    "For the purpose of this Schedule,",
    "For purposes of this Schedule,",
    "Within this Schedule,",
    "Definitions. In this Schedule,",
    "In this",
  )
  expect not is_local(opening)
}

test "an opening reaches its sub-clauses at any depth, and no other clause" {
  for above in ["Annex-1", "Annex-1/Part-A", "Annex-1/Part-A/1"] {
    expect is_local("In this Annex these apply.", above)
  }

  for other in ["1", "Annex-0", "Annex-1/1", "Annex-1/Part-A/0", "Annex-1/Part-A/1(b)"] {
    expect not is_local("In this Annex these apply.", other)
  }
}

test "an opening still counts after a sub-clause that has one too" {
  lines: List<Str> = [
    "9 Pay the Fee.",
    "Annex-1/1 In this Annex:",
    "Annex-1/1.1 In this Annex, time is of the essence.",
    `Annex-1/1.2 "Fee" means 5.`,
  ]
  expect term_links(lines, "9") == []
}

test "a local definition takes the place of the contract's, in just its own schedule" {
  lines: List<Str> = [`1 "Set-Off" means 5.`, "Annex-01/1 In this Annex, \"the Set‑Off\" means 7."]
  for inside in ["Annex-1", "Annex-1/2", "Annex-1/Part-B", "Annex-1/Part-B/1(a)"] {
    expect term_links(lines + ["{inside} No Set-Offs."], inside) == [`uses "Set‑Off": Annex-01/1`]
  }

  for outside in ["2", "Annex-10/2", "Annex-I/2", "Schedule-1/2"] {
    expect term_links(lines + ["{outside} No Set-Offs."], outside) == [`uses "Set-Off": 1`]
  }
}

const with_means: List<Str> = [
  `"Fee" means 7.`,
  `"Fee" MEANS 7.`,
  `"Fee": means 7.`,
  `"Fee" and "Rate" mean 7.`,
  `"Rate" or "the Fee" will mean 7.`,
  `"Fee" means and includes 7.`,
  `A "Fee" (which includes tax) of a party shall mean 7.`,
  `A "Fee" or "Rate" of a party means 7.`,
  `Pay it (where "Fee" means 7).`,
  `"Fee" means 7, and "Fee" includes tax.`,
  `"Fee" includes tax. "Fee" means 7.`,
  `Fee means 7.`,
]

const without_means: List<Str> = [
  `"Fee" includes tax.`,
  `"Fee" and "Rate" shall include tax.`,
  `"Fee" has the meaning given above.`,
  `"Fee" refers to 7.`,
  `"Fee" is defined above.`,
  `"Fee": 7.`,
  `"Fee" is payable monthly.`,
  `Pay 7, known as the "Fee".`,
  `Pay 7 (the "Fee").`,
  `"Rate" means any sum (other than the "Fee").`,
  `"Rate" means 7, and "Fee" includes tax.`,
  `"Fee" includes tax, and "Rate" means 7.`,
  `"Rate" (other than the "Fee") means 7.`,
  `"Fee" includes tax that's paid by any means.`,
  `A "Fee" of a party includes tax that's paid by any means.`,
  `"Fee" has the meaning above, which means 7.`,
]

test "the contract's definition counts in a schedule, unless one there has means or mean" {
  for first in with_means + without_means {
    for second in with_means + without_means {
      lines: List<Str> = [
        `1 "Fee" means 5.`,
        "9 Refund the Fee.",
        "Annex-1 In this Annex these apply.",
        "Annex-1/1 {first}",
        "Annex-1/2 {second}",
        "Annex-1/9 Pay the Fee.",
        `Annex-2/1 "Fee" includes rent.`,
      ]
      found = term_links(lines, "Annex-1/9").map(it => it.replace(`uses "Fee": `, "")).join(" ")
      is_replaced = with_means.has(first) or with_means.has(second)
      expected = if is_replaced { "Annex-1/1 Annex-1/2" } else { "1 Annex-1/1 Annex-1/2 Annex-2/1" }
      expect (first, second, found) == (first, second, expected)
      expect term_links(lines, "9") == [`uses "Fee": 1`, `uses "Fee": Annex-2/1`]
    }
  }
}

test "a term has means in a clause that also defines it otherwise, with other marks" {
  both: List<Str> = ["\"Set‑Off\" includes tax.", `"Set-Off" means 7.`]
  text = each(both.join(" "), both.reversed().join(" "))
  lines: List<Str> = [
    `1 "Set-Off" means 5.`,
    "Annex-1/1 In this Annex, {text}",
    "Annex-1/9 Set-Off",
  ]
  expect term_links(lines, "Annex-1/9").size == 1
}
