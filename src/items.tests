import ./samples { broken_in_last, cited_from_4j, links_of_last }

test "a citation may name an item inside a clause's text" {
  lines: List<Str> = ["1 Pay (a) fees and (b) tax.", "2 See clause 1(b), (c) or 1.1."]
  expect links_of_last(lines) == ["cites 1(b): 1(b)"]
  expect broken_in_last(lines) == ["1(c)", "1.1"]
}

test "an item's label counts wherever it's written, unless it's joined to a word or a number" {
  label = each("(b)", "you—(b)", "pay:(a)(b)", "rent;(b) tax", "(b), or", "((b) tax)", "(b)tax")
  expect links_of_last(["1 {label}", "2 See clause 1(b)."]) == ["cites 1(b): 1(b)"]
  expect broken_in_last([
    "1 {each("Plan(b)", "See 7(b)", "See 7(a)(b)", "b) or (b")}",
    "2 See clause 1(b).",
  ]) == ["1(b)"]
}

test "no reference gives a clause an item that it doesn't have" {
  ending = each("", ".", ", in full", "; or", ") too")
  for joiner in [", ", " and ", " or ", " to ", "-", ", (d) and "] {
    for label in ["(c)", "(c)(i)"] {
      cited = "clause 7(a){joiner}{label}"
      for text in [
        "Pay as {cited} say.",
        "Under {cited} pay (a) rent and (b) tax.",
        "Pay (a) rent and (b) tax under {cited}{ending}",
      ] {
        expect (text, broken_in_last(["1 {text}", "2 See clause 1(c) and clause 1(i)."]))
          == (text, ["1(c)", "1(i)"])
      }
    }
  }
}

test "a label that may go on with either a reference or the clause's own list is an item" {
  expect broken_in_last([
    "1 You may (a) sue under clause 7(a), or (b) leave.",
    "2 See clause 1(b).",
  ]) == []
}

test "a reference's own label is never an item that an item alone finds" {
  text = each(
    "Subject to paragraph (b) above.",
    "Do (i) this, subject to paragraphs (a) and (b) above.",
    "Do (i) this under paragraph (b) of the Lease, and paragraph (b) above.",
    "Do (i) this under clause 1(a) or (b) as varied, and paragraph (b).",
    "See clause 7(a) and (b) of the Escrow Agreement, and paragraph (b).",
  )
  expect links_of_last(["1(a) A", "1(b) B", "1(c) {text}"]).last() == "cites (b): 1(b)"
  expect links_of_last(["1(b) B", "1(c) {text}", "1(c)(ii) See paragraph (b)."])
    == ["cites (b): 1(b)"]
}

test "the label of an item alone isn't an item for a full reference either" {
  text = each("See paragraph (b) above.", "Do (a) this, if paragraphs (a) and (b) of it apply.")
  expect broken_in_last(["1 {text}", "2 See clause 1(b)."]) == ["1(b)"]
}

fn in_words(count: Int) -> Text {
  ones = "zero one two three four five six seven eight nine ten eleven twelve thirteen fourteen"
  small = "{ones} fifteen sixteen seventeen eighteen nineteen".words().map(it => copy it)
  tens = "twenty thirty forty fifty sixty seventy eighty ninety".words().map(it => copy it)
  for (size, name) in [(1_000, "thousand"), (100, "hundred")] {
    if count < size { continue }
    rest = if count % size == 0 { "" } else { " and {in_words(count % size)}" }
    return "{in_words(count / size)} {name}{rest}"
  }

  if count < 20 { return small[count] }
  tens[count / 10 - 2] + if count % 10 == 0 { "" } else { "-{small[count % 10]}" }
}

test "digits that repeat a number in words are never an item" {
  for count in List.filled_by(125, i => i) + [365, 1_000, 90_000] {
    words = in_words(count)
    for typed in [words, words.upper_ascii(), words.replace("-", "\u{2011}")] {
      text =
        "Under subsection ({count}), give {typed} ({count}) days, as clause 4(j)({count}) says."
      expect (text, cited_from_4j(text, ["4({count}) A"])) == (text, "4({count}) !4(j)({count})")
    }
  }
}

test "any other label is an item, though a number in words is near it" {
  (text, label) = each(
    ("Pay someone (1) now", "(1)"),
    ("Pay one: (1) rent", "(1)"),
    ("First (1) pay", "(1)"),
    ("Pay one (a) now", "(a)"),
    ("Give one (1) day to (1) pay", "(1)"),
    ("(1) Give one (1) day", "(1)"),
  )
  expect cited_from_4j("{text}, under paragraph {label}.", ["4{label} A"]) == "4(j)"
}
