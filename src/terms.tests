import ./definitions { defined_in }

fn uses(terms: [Text], text: Str) -> List<Text> {
  glossary = Glossary(copy terms)
  used_in(text, [glossary]).map(it => copy it.term)
}

test "a term is matched as whole words, in its own case" {
  expect uses(["Fee"], "Feedback on the fee, or on a Coffee") == []
  expect uses(["Fee"], "(the Fee).") == ["Fee"]
}

test "a term may be plural, singular, possessive or in capitals" {
  expect uses(["Party"], each("both Parties", "a Party’s", "NO PARTY IS LIABLE")) == ["Party"]
  expect uses(["Services"], "each Service") == ["Services"]
  expect uses(["Statement of Work"], "all Statements of Work") == ["Statement of Work"]
  expect uses(["day"], "Days are long") == ["day"]
  expect uses(["Service", "Services"], "the Services") == ["Services"]
}

const nouns: List<(Str, Str)> = [
  ("Service", "Services"),
  ("Loss", "Losses"),
  ("Tax", "Taxes"),
  ("Breach", "Breaches"),
  ("Warranty", "Warranties"),
]

// Terms with a # for the word that may be plural or singular.
fn shapes() -> List<Text> {
  forms: List<Str> = [
    "# % Title",
    "Key # % Title",
    "Notice % #",
    "# % Title of Goods",
    "Notice of # % Title",
  ]
  words: List<Str> = ["at", "by", "for", "in", "of", "on", "to"]
  longer = forms.flat_map(form => words.map(word => form.replace("%", word)))
  longer.filter(it => it != "Notice of # of Title") + ["#", "Key #"]
}

test "either number of a term finds it, in capitals too, unless that's a term of its own" {
  (one, many) = each(nouns)
  for shape in shapes() {
    both = [shape.replace("#", one), shape.replace("#", many)]
    for term in both {
      for text in [term, term.upper_ascii()] {
        for defined in both { expect uses([defined], text) == [defined] }
        expect uses(both, text) == [term] and uses(both.reversed(), text) == [term]
      }
    }
  }
}

test "a term with (s) is found by either number, in capitals too" {
  (one, many) = each(nouns)
  for shape in shapes() {
    term = shape.replace("#", "{one}(s)")
    expect defined_in("“{term}” means this.") == [term]
    for text in [term, shape.replace("#", one), shape.replace("#", many)] {
      expect (text, uses([term], text), uses([term], text.upper_ascii())) == (text, [term], [term])
    }
  }

  expect uses(["Change in Law(s)"], "Changes in Law") == ["Change in Law(s)"]
  expect uses(["Product (s)"], each("Product", "Products")) == ["Product (s)"]
}

test "no other word of a term may be plural, and no other word is its singular" {
  expect uses(
    ["Change {each("with", "into", "In", "and")} Law"],
    "Changes with Law, Changes into Law, Changes In Law, Changes and Law",
  ) == []
  expect uses(["Key Change in Law"], "Keys Change in Law") == []
  expect uses(["Loss(s)", "(s)"], "Los Angeles, and the Buyer's") == []
}

test "the longest term wins, whichever number each is written in" {
  (one, many) = each(nouns)
  words = [copy one, copy many, "{one}(s)"]
  for shape in shapes().filter(it => it != "#") {
    for (long, short) in words.flat_map(long => words.map(short => (copy long, copy short))) {
      terms: List<Text> = [shape.replace("#", long), short, "Title", "Key", "Notice"]
      for text in [shape.replace("#", one), shape.replace("#", many)] {
        expect (text, uses(terms, text)) == (text, terms[..1].map(it => copy it))
      }
    }
  }
}

test "the longest term wins, wherever it starts" {
  terms: List<Text> = ["Sales", "Net Sales", "Sales Price Index", "Net"]
  expect uses(terms, "the Net Sales") == ["Net Sales"]
  expect uses(terms, "the Net Sales Price Index") == ["Net", "Sales Price Index"]
  expect uses(terms, "Net Sales and Sales") == ["Net Sales", "Sales"]
  expect uses(terms, "the Sales Price") == ["Sales"]
}

test "of two terms that are as long, the one that starts first wins" {
  expect uses(["Tax Due", "Net Tax"], "Net Tax Due") == ["Net Tax"]
}

test "a term that's defined is found in a text that's just that term" (picks: List<u8>) {
  pieces: List<Str> = [
    "\"", "“", "”", "Fee", "é", "s", " means", " ", "(", ")", " or ", "-", "the ",
  ]
  for term in defined_in(picks.map(pick => pieces[Int(pick) % pieces.size]).join("")) {
    expect uses([term], term) == [term]
  }
}
