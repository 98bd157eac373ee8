// The numbers that a text cites, with ".." before the end of a range.
fn cited(text: Str, setting: Setting = Setting {}) -> Text {
  find(text, setting).citations
    .map(it => if it.range_start is not none { "..{it.number}" } else { "{it.number}" })
    .join(" ")
}

test "a reference is a keyword and a number" {
  keyword = each("clause ", "Section ", "ARTICLE ", "sub-clause ", "paragraph ", "§", "§ ")
  expect cited("Subject to {keyword}4.2(b).") == "4.2(b)"
}

test "an abbreviation is read just as its keyword is, in any case" {
  short = each("Sec", "cl", "para", "Art")
  forms: List<Str> = [
    "# 4.2(b).",
    "#4",
    "# (a) above",
    "# 3 to # 5",
    "#s 3; 4; and 5",
    "# 4; 3 copies",
    "# 4 of Schedule 1",
    "#s 2 and 7 of the Companies Act",
  ]
  for form in forms {
    text = form.replace("#s", "{short}s.").replace("#", "{short}.")
    expected = cited(form.replace("#s", "§§").replace("#", "§"))
    for typed in [
      text,
      text.lower_ascii().replace("schedule", "Schedule").replace("companies act", "Companies Act"),
    ] {
      expect (typed, cited(typed)) == (typed, expected)
    }
  }

  expect cited("{short.upper_ascii()}S. 4 AND 5") == "4 5"
  expect cited("{short} 4, {short} . 4, and sp{short}. 4") == ""
}

test "each Roman numeral up to XXXIX is a number, after Article or Section" {
  keyword = each("Article", "SECTIONS", "articles", "Art.", "Secs.")
  ones: List<Str> = ["", "I", "II", "III", "IV", "V", "VI", "VII", "VIII", "IX"]
  for n in 1..=39 {
    numeral = "X".repeat(n / 10) + ones[n % 10]
    for form in ["#.", "#.2(a) and (b)", "II to #", "II (Fees), # and 7", "II to Article #"] {
      text = "{keyword} {form.replace("#", numeral)}"
      expect (text, cited(text)) == (text, cited("§§{form.replace("II", "2").replace("#", "{n}")}"))
    }

    for ending in other_documents { expect cited("{keyword} I and {numeral} {ending}") == "" }
  }
}

test "nothing else is a Roman numeral" {
  numeral = each("iv", "Iv", "XL", "IIII", "VV", "IIX", "XXXX", "IVA", "V2", "In", "Véto")
  expect cited("Article {numeral}") == ""
  expect cited("{each("clause", "paragraph", "§", "cl.")} IV") == ""
}

test "a list in digits doesn't go on with the pronoun I" {
  expect cited("Under Sections 4 and V, and under Section 6, I agree.") == "4 5 6"
}

test "other numbers aren't references" {
  expect cited("Pay 4.2 percent at intersection 5 within 30 days of this clause.") == ""
}

test "lists and ranges" {
  expect cited("clauses 3, 5, and 7 to 9") == "3 5 7 ..9"
  expect cited("§§ 3–5 and/or 8") == "3 ..5 8"
  expect cited("clause 4, 5 or 6 applies") == "4 5 6"
  expect cited("clause 4.1 or 4.2, and section 6") == "4.1 4.2 6"
  expect cited("clause 4.2(a), (c) to (e)") == "4.2(a) 4.2(c) ..4.2(e)"
}

const separators: List<Str> = [
  ",", ", ", " and ", ", and ", " or ", ", or ", " and/or ", ", and/or ", " & ", "; ", "; and ",
  "; or ", " above and ", " below, ", " hereof or ",
]

const range_marks: List<Str> = [
  " to ",
  " through ",
  " through to ",
  " to and including ",
  " through and including ",
  "-",
  " - ",
  "\u{2010}",
  "\u{2011}",
  "–",
  " – ",
  "—",
  " — ",
  " to clause ",
  " through sub-clause ",
  "–§",
]

// That begins a list of its own.
fn keyword_is_said_again(joiner: Str) -> Bool { joiner.contains("clause") or joiner.contains("§") }

test "every number of a list is found, however they're joined and in either case" (
  picks: List<(u8, u8)>,
) {
  var text = "See clauses ", expected = List<Text>()
  for at, (how, form) in picks {
    if at > 0 { text.add(separators[Int(how) % separators.size]) }
    text.add("{at}.1")
    expected.push("{at}.1")
    if how % 2 == 0 { text.add(" (Fees)") }
    if range_marks.get(Int(form) % 32) is some(mark) {
      text.add("{mark}{at}.5")
      expected.push("..{at}.5")
      if form > 128 { text.add(" inclusive") }

      if keyword_is_said_again(mark) { break }
    }
  }

  for typed in [text, text.upper_ascii()] {
    expect (typed, cited(typed)) == (typed, expected.join(" "))
  }
}

test "a break in the sentence doesn't go on with a reference to one clause, or with an item" {
  pause = each("; ", "; and ", "—", " — ", " above, ", " below or ")
  expect cited("under clause 4{pause}3 copies") == "4"
  expect cited("(a) under clauses 3 and 4(a){pause}(b) by law") == "3 4(a)"
}

test "a number may leave out the start that it shares with the one before, at any level" {
  styles: List<(Str, Str)> = [
    ("(a)", "(c)"),
    ("(i)", "(iv)"),
    ("(A)", "(B)"),
    ("(II)", "(V)"),
    ("(1)", "(12)"),
  ]
  levels = [each(styles), each(styles), each(styles)]
  if Set.of(levels.map(it => copy it.0)).size < levels.size { return }
  for shared in 0..levels.size {
    first = "4.2" + levels.map(it => it.0).join("")
    start = "4.2" + levels[..shared].map(it => it.0).join("")
    for depth in shared + 1..=levels.size {
      rest = levels[shared..depth].map(it => it.1).join("")
      expect cited("clauses {first} and {rest}") == "{first} {start}{rest}"
    }
  }
}

test "items alone make the same lists and ranges as they do after a number" {
  keyword = each("paragraphs ", "SUB-CLAUSES ", "§§")
  for joiner in separators + range_marks {
    for (first, next) in [
      ("(a)", "(c)"),
      ("(b)(i)", "(iv)"),
      ("(b)(i)", "(c)(2)"),
      ("(A)", "(B)"),
    ] {
      if keyword_is_said_again(joiner) { continue }
      list = "{first} (Fees){joiner}{next}"
      expect (list, cited(keyword + list)) == (list, cited("{keyword}7{list}").replace("7", ""))
    }
  }

  expect cited("paragraph (a) to paragraph (c), and clauses (d) and 5") == "(a) ..(c) (d) 5"
}

test "items alone are ignored if they're of anything but this" {
  list = each("(a)", "(a) and (b)", "(a) (Fees) to (c) inclusive")
  for ending in ["of the Lease", "of Schedule 1", "OF IT", "of thistles", "GDPR"] {
    expect (ending, cited("paragraphs {list} {ending}")) == (ending, "")
  }

  for ending in ["of this Agreement", "OF THIS CLAUSE", "above", "offer", "hereof"] {
    expect (ending, cited("paragraphs {list} {ending}").starts_with("(a)")) == (ending, true)
  }

  expect cited("paragraph (a) of clause 4") == "4"
}

test "a word in parentheses or a plural's (s) isn't an item alone" {
  expect cited(each("this clause (below)", "THIS SECTION (TERM)", "the clause(s)", "§ (Fees)"))
    == ""
  label = each("(s)", "(ab)", "(aaa)", "(xxxviii)", "(XLI)", "(12A)")
  expect cited("paragraph {label}") == label and cited("paragraph(a)") == "(a)"
}

test "an (i) may be a letter" {
  expect cited("clauses 4(h), (i) and (j)") == "4(h) 4(i) 4(j)"
  expect cited("clauses 4(h)(A), (i)(ii) and (j)") == "4(h)(A) 4(i)(ii) 4(j)"
  expect cited("clauses 4(uu)(i) and (vv)") == "4(uu)(i) 4(vv)"
}

test "a caption doesn't end a list, or hide a reference" {
  expect cited("clauses 4 (Fees) and 5 (Term)") == "4 5"
  expect cited("clause 4 (except clause 4.2)") == "4 4.2"
  expect cited("clauses 4 (except clause 4.2) and 5") == "4 4.2 5"
  expect cited("clauses 4 (see clauses 5(a) and 6") == "4 5(a) 6"
}

test "a quantity after a reference isn't part of it" {
  expect cited("cut the time in clause 4 to 30 days") == "4"
  expect cited("under clauses 4 and 5, 30 days' notice is due") == "4 5"
  expect cited("raise the rate in clause 4.1 to 2.5%, or the cap in clause 5 to 10,000") == "4.1 5"
}

test "no date, amount or period is taken for a clause" (day: u8, month: u8, amount: u32) {
  names = "January February March April May June July August September October November December"
  name = names.words().list()[Int(month) % 12]
  count = Int(day) % 31 + 1
  sum = (Int(amount) + 1000).with_commas()
  for words in ["{count} {name}", "{count}th {name}", sum, "{count} days", "{count}-day terms"] {
    for joiner in [" to ", ", ", " and ", " or ", "; ", " - "] {
      text = "Under clauses 3 and 4{joiner}{words}, clauses 5 and 6 may apply."
      expect (text, cited(text)) == (text, "3 4 5 6")
    }
  }
}

test "a list that only looks like a date or an amount is still a list" {
  expect cited("SECTIONS 4 AND 5 MAY APPLY") == "4 5"
  expect cited("sections 99,100,101 and 102, 103") == "99 100 101 102 103"
  expect cited("sections 99.1 to 99.5,100.1") == "99.1 ..99.5 100.1"
}

test "a section of a statute isn't one of ours" {
  expect cited("sections 1159 and 1162 of the Companies Act 2006, and clause 3") == "3"
  expect cited("section 1 of the Contracts (Rights of Third Parties) Act") == ""
  expect cited("Article 28 (Processor) of the GDPR") == ""
  expect cited("clause 3 of this Agreement, or clause 4 of the Agreement and the Act") == "3 4"
}

// The numbers after a keyword, and what they cite if they're ours.
const lists: List<(Str, Str)> = [
  ("2", "2"),
  ("2.1(a) and (b)", "2.1(a) 2.1(b)"),
  ("2 to 5", "2 ..5"),
  ("2 (Rates), 3 and 7 (Tax)", "2 3 7"),
  ("2(Rates) or 7", "2 7"),
  ("2 (Rates (Europe)) (as amended)", "2"),
]

const other_documents: List<Str> = [
  "of Schedule 1",
  "of Annex A",
  "of the Appendix",
  "of Exhibit C",
  "of Attachment 2",
  "of Part B of Schedule 1",
  "of part 2 (Fees) of the Schedule",
  "of the Escrow Agreement",
  "of the Main Works Contract",
  "of the Non-Disclosure Agreement",
  "of the Shareholders’ Agreement",
  "of the Sale and Purchase Agreement",
  "of the Contract Hire Agreement",
  "GDPR",
  "UK GDPR",
  "of the UK GDPR",
  "of the Companies Act 2006",
  "of the Sarbanes-Oxley Act",
  "of the Employers’ Liability (Compulsory Insurance) Act 1969",
  "of the Children's Online Privacy Protection Act",
  "of the Unfair Contract Terms Act 1977",
  "of the Copyright, Designs and Patents Act 1988",
  "of the Health and Safety at Work etc. Act 1974",
  "of the Americans with Disabilities Act",
  "of the Landlord & Tenant Act",
  "of the 1998 Act",
]

const this_contract: List<Str> = [
  "above",
  "of this Agreement",
  "of this Services Agreement",
  "of the Agreement",
  "of the Contract",
  "of this Schedule",
  "of Part B",
  "of Part B of this Agreement",
  "of Scheduled Maintenance",
  "of the Force Majeure Event",
  "of the Total Contract Price",
  "of the Breach of Contract",
  "of the Agreement and Escrow Agreement",
  "of the Event. Each Agreement",
  "of the Event and the Escrow Agreement",
  "of the escrow Agreement",
  "of the Terms. Each Act",
  "of the Terms, the Bribery Act",
  "of the Agreement, Bribery Act",
  "of the Contract and Bribery Act",
  "of the Terms for Bribery Act",
  "of the Supplier's Source Code",
  "of the Fire, Flood and Act of God",
  "of Part 2 and Regulation",
  "and Schedule 1",
  "and the GDPR",
  "UK law",
  "and 11 U.S.C. § 365",
]

test "the words after a list say whether all of it is ours, and affect no other reference" {
  for (list, ours) in lists {
    for ending in other_documents + this_contract {
      expected = if this_contract.has(ending) { "8 {ours} 9" } else { "8 9" }
      for next in [". See", " and", ", or", " (Law) applies, as does"] {
        text = "Under clause 8 and paragraphs {list} {ending}{next} clause 9."
        expect (text, cited(text)) == (text, expected)
      }
    }
  }
}

test "a § or a Sec. is ours unless it directly follows the name of a United States code" {
  (list, ours) = each(lists)
  sign = each("§", "§ ", "§§ ", "Sec. ", "secs. ")
  code = each("11 U.S.C. ", "48 C.F.R. ", "11 U.S.C.")
  expect cited("Under clause 8, {code}{sign}{list} and § 9") == "8 9"
  expect cited("Under {code} as amended, {sign}{list}") == ours
}

test "a reference inside the caption of another document's clause is still ours" {
  expect cited("paragraph 2 (as varied by clause 4) of Schedule 1") == "4"
}

test "each citation is where it says, in order" (picks: List<u8>) {
  pieces: List<Str> = [
    "clauses ", "§", "4", ".2", "(a)", " (é)", " and ", ", ", "-", " (", ")", " ",
  ]
  text = picks.map(pick => pieces[Int(pick) % pieces.size]).join("")
  var end = 0
  for citation in find(text).citations {
    expect end <= citation.start
    expect citation.number.text().ends_with(text[citation.start..citation.end])
    end = citation.end
  }
}

test "no two citations overlap, in any of the shorter forms" (picks: List<u8>) {
  pieces: List<Str> = [
    "Articles ", "cl", "para.", "§", "IV", "I", "4", ".", "(a)", "(sec)", " to ", ", ", " (", ")",
    " ", " of ", "é",
  ]
  text = picks.map(pick => pieces[Int(pick) % pieces.size]).join("")
  var end = 0
  for citation in find_all(text) {
    expect end <= citation.start < citation.end <= text.size
    end = citation.end
  }
}

// ## Wording

test "a reference's keyword isn't wording, nor is calling it this Agreement's" {
  keyword = each("Section ", "sub-clause ", "SUB\u{2011}PARAGRAPH ", "cl.", "§§ ", "Articles ")
  owner = each("", " of this Agreement", " OF THE CONTRACT", " of this Sub-Licence Agreement")
  expect find("See {keyword}7 (Tax) or 8{owner}, too.").wording == "See \n (Tax) or \n, too."
  expect find("See clause 7 to {keyword}8{owner}.").wording == "See \n to \n."
}

test "all of a reference to another document is wording" {
  text = "See clause 7 {each(other_documents)}."
  expect find(text).wording == text
}

test "the wording has a mark for each citation, whatever the text" (picks: List<u8>) {
  pieces: List<Str> = [
    "Article ", "sub-", "cl", "para.", "§", "IV", "4", ".", "(a)", " to ", ", ", " (", ")", " ",
    " of this ", " of the ", "Agreement", "é",
  ]
  found = find(picks.map(pick => pieces[Int(pick) % pieces.size]).join(""))
  expect found.wording.count("\n") == found.citations.size
}

// ## Schedules

const in_body = Setting { kinds: [:annex, :appendix, :attachment, :exhibit, :schedule] }

test "a schedule is its kind, in any case or plural, and a label" {
  kind = each(Kind.all)
  label = each("2", "B", "IV")
  for word in [kind.title, kind.plural, kind.name, kind.plural.upper_ascii()] {
    text = "See {word} {label}, and {word} {label}'s end."
    expect cited(text, in_body) == "{kind.title}-{label} {kind.title}-{label}"
    expect find(text, Setting { kinds: Kind.all.filter(it => it != kind) })
      == Found { citations: [], wording: text }
  }
}

test "a schedule with no label, or one that can't be published, isn't followed" {
  label = each("", "a meeting", "(a)", "2A", "2.1", "A-1", "AB", "XL", "U.S.", "Aé")
  expect cited("See the Schedule {label}, and paragraph 4 of the schedule {label}.", in_body) == ""
}

test "schedules make lists and ranges as clauses do" {
  for joiner in separators + range_marks {
    if keyword_is_said_again(joiner) { continue }
    for list in ["2 (Fees){joiner}5", "2{joiner}30 days", "2{joiner}I"] {
      found = cited("Schedules {list}", in_body).replace("Schedule-", "")
      expect (list, found) == (list, cited("Sections {list}"))
    }
  }

  expect cited("Annex A to Annex C, and Appendixes I and II", in_body)
    == "Annex-A ..Annex-C Appendix-I Appendix-II"
}

test "no range runs from a schedule to a clause or another kind" {
  expect cited("clause 3 to Schedule 2 to Annex 4 to clause 5", in_body) == "3 Schedule-2 Annex-4 5"
}

test "a schedule of or to a statute or another agreement isn't ours" {
  word = each("of", "to")
  for name in [
    "the Companies Act",
    "the Escrow Agreement",
    "the Contract Hire Agreement",
    "Regulation 5",
  ] {
    expect (name, cited("Schedules 1 and 2 (Fees) {word} {name}", in_body)) == (name, "")
  }

  for name in ["this Services Agreement", "the Agreement", "the Supplier"] {
    expect (name, cited("Schedule 1 {word} {name}", in_body)) == (name, "Schedule-1")
  }
}

// What a text in the body cites, with "S" for "Schedule-" and "P" for "Part-".
fn briefly(text: Str) -> Text {
  cited(text, in_body).replace("Schedule-", "S").replace("Part-", "P")
}

test "a part or a paragraph is named before or after its schedule, with any captions" {
  (form, expected) = each(
    ("Part B# of Schedule 2#", "S2/PB"),
    ("Schedule 2#, Part B#", "S2/PB"),
    ("paragraph 4.1(a)# of the Schedule 2#", "S2/4.1(a)"),
    ("Article IV# of Schedule 2# to this Agreement", "S2/4"),
    ("Schedule 2#, sub-paragraph 4# of this Agreement", "S2/4"),
    ("§ 4# of Part IV# of Schedule 2#", "S2/PIV/4"),
    ("Schedule 2#, Part 1#, para. 4#", "S2/P1/4"),
    ("Schedule 2#, paragraph 4# of Part B#", "S2/PB/4"),
    ("Part B#, paragraph 4# of Schedule 2#", "S2/PB/4"),
    ("Part B# of Schedule 2#, paragraph 4#", "S2/PB/4"),
  )
  plain = "See {form.replace("#", "")}, too."
  for text in [plain, "See {form.replace("#", " (Rates)")}, too."] {
    expect (briefly(text), briefly(text.replace("Part", "parts").replace("Schedule", "SCHEDULE")))
      == (expected, expected)
    expect find(text) == Found { citations: [], wording: text }
  }

  expect find(plain, in_body).wording == "See \n, too."
}

test "a comma between two references doesn't make one of them" {
  expect briefly("Schedule 1, paragraph 4 of Schedule 2, paragraph 5") == "S1 S2/4 5"
  expect briefly("Schedule 1, Part A of Schedule 2, Part B of Schedule 3") == "S1 S2/PA S3/PB"
  expect briefly("Subject to Schedule 2, clause 4 applies.") == "S2 4"
  expect briefly("Subject to paragraph 4, Schedule 2 applies.") == "4 S2"
  expect briefly("Schedule 2, paragraph (a), and paragraph (b) of Schedule 3") == "S2 (a) S3"
}

test "any level may be a list or a range" {
  expect briefly("paragraphs 1 (Tax), 3(a) and (b) of Schedule 2") == "S2/1 S2/3(a) S2/3(b)"
  expect briefly("Schedule 2, Parts A to C inclusive") == "S2/PA ..S2/PC"
  expect briefly("paragraph 4 of Parts A and B of Schedule 2") == "S2/PA/4 S2/PB/4"
  expect briefly("paragraphs 1 and 2 of Schedules 3 and 4") == "S3/1 S4/1 S3/2 S4/2"
  expect briefly("paragraphs 1 to 2 of Schedules 3 to 5") == "S3/1 ..S5/2"
}

test "lists at several levels cite whole schedules if they make too many numbers" {
  expect find("§§ 1,2,3,4,5 of Annexes 1,2,3,4,5", in_body).citations.size == 25
  text = "Parts 1,2,3,4,5,6,7,8,9,10,11,12,13 of Schedules 1 and 2"
  expect briefly(text) == "S1 S2"
  expect find(text, in_body).wording == "Parts 1,2,3,4,5,6,7,8,9,10,11,12,13\n and \n"
}

test "a range that says its keyword again stays in one place" {
  text = each(
    "paragraph 2 to paragraph 5 of Schedule 1",
    "Schedule 1, paragraph 2 to paragraph 5",
    "paragraph 2 of Schedule 1 to section 5 of Schedule 1",
    "Schedule 1, paragraph 2 to Schedule 1, paragraph 5",
  )
  expect (briefly(text), find(text, in_body).wording) == ("S1/2 ..S1/5", "\n to \n")
  expect briefly("Part A to Part C of Schedule 2") == "S2/PA ..S2/PC"
  expect briefly("clause 2 to paragraph 5 of Schedule 1") == "2 S1/5"
  expect briefly("paragraph 2 of Schedule 1 to paragraph 5") == "S1/2 5"
  expect briefly("paragraph 2 of Schedule 1 to paragraph 5 of Schedule 3") == "S1/2 S3/5"
  expect cited("paragraph 2 to paragraph 5 of Schedule 1") == "2"
}

test "a part or a paragraph of another document's schedule isn't ours" {
  form = each("Part 1 of Schedule 2", "§ 4 of Part A of Schedule 2", "Schedule 2, paragraph 4")
  text = "{form} {each("of", "to")} the {each("Companies Act", "Escrow Agreement")}"
  expect find(text, in_body) == Found { citations: [], wording: text }
}

test "in the body, a part of no schedule is only words" {
  expect find("See Part B.", in_body) == Found { citations: [], wording: "See Part B." }
  expect briefly("Part A, Part B and Part D of Schedule 2") == "S2/PA S2/PB S2/PD"
  expect briefly("Section 1 to cl. 3 of Part B") == "1 ..3"
  expect find("§ 1 of Part A to § 3 of Part B", in_body).wording == "\nPart A to \nPart B"
  expect briefly("clause 4 of Part B, and Part C, paragraph 5") == "4 5"
  expect find("clause 4 of Part B", in_body).wording != find("clause 4 of Part C", in_body).wording
}

// ## Where a list ends

test "an inclusive changes nothing that's cited, or whose it is, with or without commas" {
  ranges: List<Str> = [
    "Sections 3 through 5",
    "paragraphs 1 and 3(a) to (c) (Fees)",
    "paragraphs (a) to (c)",
    "Articles III to V",
    "paragraph 3 to paragraph 5",
    "Schedules 3 to 5",
    "Schedule 2, Parts A to C",
    "Parts A-C",
  ]
  endings = (other_documents + this_contract).map(it => " {it}")
    + separators.flat_map(it => ["{it}7", "{it}VII", "{it}(e)"])
    + [" to the Companies Act", " to this Agreement", ", paragraph 4", " to 30 days", ".", ""]
  setting = each(Setting {}, in_body, Setting { ..in_body, is_in_schedule: true })
  for range in ranges {
    for ending in endings {
      expected = cited(range + ending, setting)
      closed = if ending.starts_with(" ") { ",{ending}" } else { copy ending }
      for word in [" inclusive", ", inclusive", ", INCLUSIVE"] {
        for text in [range + word + ending, range + word + closed] {
          expect (text, cited(text, setting)) == (text, expected)
        }
      }
    }
  }
}

test "an inclusive is only part of a range" {
  word = each(" inclusive", ", inclusive", ", inclusive,")
  expect briefly("the fee in clause 5{word} of Schedule 2 costs") == "5 S2"
  expect briefly("clause 3 and clause 5{word} of Schedule 2 costs") == "3 5 S2"
  expect briefly("Annex 3 to clause 5{word} of Schedule 2 costs") == "Annex-3 5 S2"
}

test "an inclusive of after a range says whose the range is, even after a comma" {
  expect briefly("Paragraphs (a) to (c), inclusive of VAT") == ""
  expect briefly("Paragraphs (a) to (c) above, inclusive of VAT") == "(a) ..(c)"
  expect briefly("clauses 3 to 5, inclusive of Schedule 2") == "S2/3 ..S2/5"
}

test "per or working only ends a plural keyword's list if it's plainly an amount" {
  (one, many, first, last) = each(
    ("clause", "clauses", "4.1", "4.2"),
    ("§", "§§", "3", "4"),
    ("Article", "Articles", "III", "IV"),
    ("para.", "paras.", "(a)", "(b)"),
    ("Schedule", "Schedules", "1", "2"),
    ("Appendix", "APPENDICES", "A", "B"),
  )
  others: List<Str> = [
    " per month",
    " per user",
    " per centre",
    " per",
    " per day",
    " working with us",
    " working",
    " working week",
    " working daylight shifts",
    " working, days later",
  ]
  amounts: List<Str> = [
    " per cent",
    " per cent.",
    " per-cent",
    " per cents",
    " percent",
    " working day",
    " working days'",
    " Working Hours",
    " working hour",
    "-working-day",
    "\u{2011}working\u{2011}hours",
    " days",
  ]
  for joiner in [" and ", ", ", " or ", " to "] {
    list = first + joiner + last
    for ending in (others + amounts).flat_map(it => [copy it, it.upper_ascii()]) {
      is_amount = not others.has(ending.lower_ascii())
      whole = "{many} {if is_amount { first } else { list }}"
      expect (ending, briefly("{many} {list}{ending}")) == (ending, briefly(whole))
      expect (ending, briefly("{one} {list}{ending}")) == (ending, briefly("{one} {first}"))
    }
  }
}
