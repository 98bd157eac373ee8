// The numbers that a text cites, with ".." before the end of a range.
fn cited(text: Str) -> Text {
  find(text)
    .map(it => if it.range_start is not none { "..{it.number}" } else { "{it.number}" })
    .join(" ")
}

test "a reference is a keyword and a number" {
  keyword = each("clause ", "Section ", "ARTICLE ", "sub-clause ", "paragraph ", "§", "§ ")
  expect cited("Subject to {keyword}4.2(b).") == "4.2(b)"
}

test "other numbers aren't references" {
  expect cited("Pay 4.2 percent at intersection 5 within 30 days of this clause.") == ""
}

test "lists and ranges" {
  expect cited("clauses 3, 5, and 7 to 9") == "3 5 7 ..9"
  expect cited("§§ 3–5 and/or 8") == "3 ..5 8"
  expect cited("clause 4, 5 or 6 applies") == "4 5 6"
  expect cited("clause 4.1 or 4.2, and section 6") == "4.1 4.2 6"
  expect cited("clause 4.2(a), (c) to (e)") == "4.2(a) 4.2(c) ..4.2(e)"
}

test "a caption doesn't end a list, or hide a reference" {
  expect cited("clauses 4 (Fees) and 5 (Term)") == "4 5"
  expect cited("clause 4 (except clause 4.2)") == "4 4.2"
  expect cited("clauses 4 (except clause 4.2) and 5") == "4 4.2 5"
  expect cited("clauses 4 (see clauses 5(a) and 6") == "4 5(a) 6"
}

test "a quantity after a reference isn't part of it" {
  expect cited("cut the time in clause 4 to 30 days") == "4"
  expect cited("under clauses 4 and 5, 30 days' notice is due") == "4 5"
  expect cited("raise the rate in clause 4.1 to 2.5%, or the cap in clause 5 to 10,000") == "4.1 5"
}

test "a section of a statute isn't one of ours" {
  expect cited("sections 1159 and 1162 of the Companies Act 2006, and clause 3") == "3"
  expect cited("section 1 of the Contracts (Rights of Third Parties) Act") == ""
  expect cited("Article 28 (Processor) of the GDPR") == ""
  expect cited("clause 3 of this Agreement, or clause 4 of the Agreement and the Act") == "3 4"
}

test "each citation is where it says, in order" (picks: List<u8>) {
  pieces: List<Str> = [
    "clauses ", "§", "4", ".2", "(a)", " (é)", " and ", ", ", "-", " (", ")", " ",
  ]
  text = picks.map(pick => pieces[Int(pick) % pieces.size]).join("")
  var end = 0
  for citation in find(text) {
    expect end <= citation.start
    expect citation.number.text().ends_with(text[citation.start..citation.end])
    end = citation.end
  }
}
