import ./definitions { defined_in }
import ./uses { main_terms }

fn terms_in(terms: [Text], text: Str) -> List<Text> {
  glossary = Glossary(terms.map(name => Term { name, has_means: true }))
  main_terms(text, [Vocabulary { common: glossary }])
}

test "a term is matched as whole words, in its own case" {
  expect terms_in(["Fee"], "Feedback on the fee, or on a Coffee") == []
  expect terms_in(["Fee"], "(the Fee).") == ["Fee"]
}

test "a term may be plural, singular, possessive or in capitals" {
  expect terms_in(["Party"], each("both Parties", "a Party’s", "NO PARTY IS LIABLE")) == ["Party"]
  expect terms_in(["Services"], "each Service") == ["Services"]
  expect terms_in(["Statement of Work"], "all Statements of Work") == ["Statement of Work"]
  expect terms_in(["day"], "Days are long") == ["day"]
  expect terms_in(["Service", "Services"], "the Services") == ["Services"]
}

const nouns: List<(Str, Str)> = [
  ("Service", "Services"),
  ("Loss", "Losses"),
  ("Tax", "Taxes"),
  ("Breach", "Breaches"),
  ("Warranty", "Warranties"),
]

// Terms with a # for the word that may be plural or singular.
fn shapes() -> List<Text> {
  forms: List<Str> = [
    "# % Title",
    "Key # % Title",
    "Notice % #",
    "# % Title of Goods",
    "Notice of # % Title",
  ]
  words: List<Str> = ["at", "by", "for", "in", "of", "on", "to"]
  longer = forms.flat_map(form => words.map(word => form.replace("%", word)))
  longer.filter(it => it != "Notice of # of Title") + ["#", "Key #"]
}

test "either number of a term finds it, in capitals too, unless that's a term of its own" {
  (one, many) = each(nouns)
  for shape in shapes() {
    both = [shape.replace("#", one), shape.replace("#", many)]
    for term in both {
      for text in [term, term.upper_ascii()] {
        for defined in both { expect terms_in([defined], text) == [defined] }
        expect terms_in(both, text) == [term] and terms_in(both.reversed(), text) == [term]
      }
    }
  }
}

test "a term with (s) is found by either number, in capitals too" {
  (one, many) = each(nouns)
  for shape in shapes() {
    term = shape.replace("#", "{one}(s)")
    expect defined_in("“{term}” means this.") == [term]
    for text in [term, shape.replace("#", one), shape.replace("#", many)] {
      expect (text, terms_in([term], text), terms_in([term], text.upper_ascii()))
        == (text, [term], [term])
    }
  }

  expect terms_in(["Change in Law(s)"], "Changes in Law") == ["Change in Law(s)"]
  expect terms_in(["Product (s)"], each("Product", "Products")) == ["Product (s)"]
}

test "no other word of a term may be plural, and no other word is its singular" {
  expect terms_in(
    ["Change {each("with", "into", "In", "and")} Law"],
    "Changes with Law, Changes into Law, Changes In Law, Changes and Law",
  ) == []
  expect terms_in(["Key Change in Law"], "Keys Change in Law") == []
  expect terms_in(["Loss(s)", "(s)"], "Los Angeles, and the Buyer's") == []
}

test "the longest term wins, whichever number each is written in" {
  (one, many) = each(nouns)
  words = [copy one, copy many, "{one}(s)"]
  for shape in shapes().filter(it => it != "#") {
    for (long, short) in words.flat_map(long => words.map(short => (copy long, copy short))) {
      terms: List<Text> = [shape.replace("#", long), short, "Title", "Key", "Notice"]
      for text in [shape.replace("#", one), shape.replace("#", many)] {
        expect (text, terms_in(terms, text)) == (text, terms[..1].map(it => copy it))
      }
    }
  }
}

test "the longest term wins, wherever it starts" {
  terms: List<Text> = ["Sales", "Net Sales", "Sales Price Index", "Net"]
  expect terms_in(terms, "the Net Sales") == ["Net Sales"]
  expect terms_in(terms, "the Net Sales Price Index") == ["Net", "Sales Price Index"]
  expect terms_in(terms, "Net Sales and Sales") == ["Net Sales", "Sales"]
  expect terms_in(terms, "the Sales Price") == ["Sales"]
}

test "of two terms that are as long, the one that starts first wins" {
  expect terms_in(["Tax Due", "Net Tax"], "Net Tax Due") == ["Net Tax"]
}

test "a term that's defined is found in a text that's just that term" (picks: List<u8>) {
  pieces: List<Str> = [
    "\"", "“", "”", "Fee", "é", "s", " means", " ", "(", ")", " or ", "-", "the ",
  ]
  for term in defined_in(picks.map(pick => pieces[Int(pick) % pieces.size]).join("")) {
    expect terms_in([term], term) == [term]
  }
}
