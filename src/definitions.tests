import random

pub fn defined_in(text: Str) -> List<Text> { find(text).keys() }

test "the usual ways to define a term" {
  text = each(
    `"Business Day" means a weekday.`,
    `In this Agreement “Business Day” shall mean a weekday.`,
    `"Business Day" has the meaning given in clause 4.`,
    `"Business Day": a weekday.`,
    `Work is done on weekdays (each a "Business Day").`,
    `A ‘Business Day’ means a weekday.`,
    `"Business Day", in relation to a party, means a weekday.`,
    `Business Day means a weekday.`,
  )
  expect defined_in(text) == ["Business Day"]
}

test "a clause may define several terms" {
  expect defined_in(`"Fee" or "Charge" means money, and "day" means a weekday.`)
    == ["Fee", "Charge", "day"]
  expect defined_in(`We two (each a "Party", and together the "Parties")`) == ["Party", "Parties"]
  expect defined_in(`We two (each a "Party," and the "Parties.")`) == ["Party", "Parties"]
  expect defined_in(`The Buyer's tools (the 'Buyer's Kit' or 'Kit')`) == ["Buyer's Kit", "Kit"]
}

const names: List<Text> = [
  "Fee",
  "Buyer’s Kit",
  "Owners' Risk",
  "Tier 1 Support",
  "Phase 2",
  "Terms and Conditions",
  "Change in Law",
  "Set-Off",
  "R&D Costs",
]

test "any number of terms may share a definition" {
  phrase = each(
    "mean",
    "shall mean",
    "will mean",
    "include",
    "refer to",
    "are defined",
    "have the meanings",
    "have the same meanings",
    "shall have the same meaning",
    "SHALL MEAN",
  )
  for count in 1..=names.size {
    for (comma, last) in [(", ", " and "), (", ", ", or "), (", ", ", "), (" or ", " or ")] {
      quoted = names[..count].map(name => "“{name}”")
      list = if count == 1 {
        quoted[0]
      } else {
        quoted[..count - 1].join(comma) + last + quoted[count - 1]
      }

      expect defined_in("On goods marked “Fragile” the words {list} {phrase} this.")
        == names[..count]
    }
  }
}

test "a term that begins its clause needs no quotation marks" {
  name = each(names)
  expect defined_in("{name} {each("means", "shall mean")} this.") == [name]
  expect defined_in(each("Clause 4 means this.", "Buyer's means are few.", "30 means 30.")) == []
}

// Each name in each kind of quotation marks.
fn quoted_names() -> List<(Text, Text)> {
  forms: List<Str> = [`"#"`, "“#”", "‘#’"]
  plain = names.filter(name => not name.contains("' "))  // That would close a single quotation.
  plain.flat_map(name => forms.map(form => (copy name, form.replace("#", name))))
}

test "a capitalized term is defined by what it's called" {
  phrase = each("hereinafter called", "known as", "referred to as", "REFERRED TO AS")
  other = each("recalled", "to as", "such as")
  article = each("", "the ", "a ", "an ", "THE ")
  for (name, quoted) in quoted_names() {
    expect defined_in("Acme, {phrase} {article}{quoted}, sells “Goods”.") == [name]
    expect defined_in("Acme, {phrase} {article}“seller”.") == []
    expect defined_in("Acme, {phrase} {article}only {quoted}.") == []
    expect defined_in("Acme, {other} {article}{quoted}.") == []
  }
}

test "a capitalized term is defined by a means that's up to twelve words later" (seed: u64) {
  words: List<Str> = [
    "of", "party's", "Owners’", "third-party", "(if any),", "4.2(b)", "means of", "– here", "mean",
  ]
  var rng = random.new(seed), between = " in", count = 1
  (name, quoted) = rng.choice(quoted_names()) else panic("there are names")
  phrases: List<Str> = ["means", "shall mean", "MEANS:"]
  phrase = phrases[rng.below(phrases.size)]
  while count < 15 {
    text = "An {quoted}{between} {phrase} this."
    expect (text, defined_in(text).has(name)) == (text, count <= 12)
    for stop in [". It", "; it", " “x”", " ‘x’", ` "`] {
      expect not defined_in("An {quoted}{between}{stop} {phrase} this.").has(name)
    }

    expect defined_in("An {quoted}{between} means of transport.") == []
    expect defined_in("An “item”{between} {phrase} this.") == []
    word = words[rng.below(words.size)]
    between.add(" {word}")
    count += word.words().filter(it => it != "–").size
  }
}

test "a full stop counts though it's inside the quotation marks" {
  expect defined_in(`It's marked "Fragile." That means glass.`) == []
}

test "the less that marks a term out, the fewer forms of means define it" {
  (means, after_quotation, later_on, after_unquoted) = each(
    ("means", true, true, true),
    ("shall mean", true, true, true),
    ("MEANS", true, true, false),
    ("shall MEAN", true, true, false),
    ("mean", true, false, false),
    ("will mean", true, false, false),
    ("means of", true, false, false),
    ("shall", false, false, false),
  )
  expect defined_in("A “Fee” {means} this.").has("Fee") == after_quotation
  expect defined_in("A “Fee” of a party {means} this.").has("Fee") == later_on
  expect defined_in("Fee {means} this.").has("Fee") == after_unquoted
}

test "terms may share a later means" {
  expect defined_in(`A "Parent" or "Owner" of a party means this.`) == ["Parent", "Owner"]
}

test "a mention of a definition defines nothing by being in parentheses" {
  phrase = each("definition of", "meaning of", "Definitions of", "MEANING OF THE")
  for (name, quoted) in quoted_names() {
    expect defined_in("Pay (see the {phrase} {quoted}).") == []
    expect defined_in("Pay (see the {phrase} “Tax”, “Rate” and {quoted}).") == []
    expect defined_in("Pay (within the {phrase} “Tax”, the {quoted}).") == [name]
    expect defined_in("Pay (the {phrase} {quoted} includes tax).") == [name]
  }
}

const articles: List<Text> = ["the ", "The ", "THE ", "this ", "This ", "an ", "An ", "AN ", "a "]

// Words that decide whether a quotation next to them is a definition, a mention or neither.
const surroundings: List<Text> = [
  " ",
  ", ",
  " and ",
  ", or ",
  " (",
  ") ",
  ". ",
  " means this; ",
  " of a party means it ",
  " have the meanings ",
  ": ",
  " called ",
  " known as ",
  " (see the definitions of ",
  " (within the meaning of ",
]

// The last two are just short enough to be a term, and just too long.
const quotable: List<Text> =
  names + ["A Shares", "An Post", "Big ".repeat(15) + "Fee", "Big ".repeat(16) + "Fee"]

// A # marks the place for an article outside the quotation marks, and a @ the place inside.
fn any_quotation(edit rng: random.Rng, among: [Text]) -> Text {
  forms: List<Str> = [`#"@%"`, "#“@%”", "#‘@%’", "#'@%'", "#“@%,”"]
  name = rng.choice(among) else panic("there are names")
  forms[rng.below(forms.size)].replace("%", name)
}

fn any_definitions(edit rng: random.Rng) -> Text {
  var text = ""
  for at in 0..4 {
    if at > 0 or rng.below(4) > 0 { text.add(surroundings[rng.below(surroundings.size)]) }
    text.add(any_quotation(edit rng, quotable))
  }

  text + surroundings[rng.below(surroundings.size)]
}

// Puts an article, or sometimes none, at each place that has this mark.
fn with_articles(text: Str, mark: Str, seed: u64) -> Text {
  var rng = random.new(seed), written = ""
  for at, piece in text.split_text(mark).list() {
    if at > 0 {
      written.add(articles.get(rng.below(articles.size + 3)) else "")
    }

    written.add(piece.replace("#", "").replace("@", ""))
  }

  written
}

test "a capitalized term's quotation is read as if its article weren't there" (seed: u64) {
  var rng = random.new(seed)
  for _ in 0..20 {
    text = any_definitions(edit rng)
    inside = with_articles(text, "@", seed)
    expect (inside, defined_in(inside))
      == (inside, defined_in(text.replace("#", "").replace("@", "")))
  }
}

test "the same terms are defined, whichever side of the marks their articles are on" (seed: u64) {
  forms: List<Str> = [
    "% mean this.",
    "Here % have the meanings in the Act.",
    "Here % of a party means this.",
    "We agree (%).",
    "We agree, and are called %.",
    "Pay (see the definitions of %).",
    "Pay (the meaning of % includes tax).",
    "Mark it %.",
  ]

  // A phrase that's too long, or that its apostrophe would close, cuts a list short. What's left
  // may then be one of the next test's exceptions.
  whole = quotable.filter(name => not name.starts_with("Big ") and not name.contains("' "))
  var rng = random.new(seed), list = any_quotation(edit rng, whole)
  more = rng.below(4)
  for at in 1..=more {
    joins: List<Str> = if at < more { [", ", " and "] } else { [" and ", ", or "] }
    list.add(joins[rng.below(2)] + any_quotation(edit rng, whole))
  }

  for text in forms.map(form => form.replace("%", list)) {
    outside = with_articles(text, "#", seed)
    expect (outside, defined_in(outside)) == (outside, defined_in(with_articles(text, "@", seed)))
  }
}

// These are the two places where it matters which side an article is on. If `The "Supplier" shall
// deliver.` were a definition, it would hide that the real one had been deleted. And if a comma
// alone put `the "Fee"` in a list of mentions, the users of that definition wouldn't be told.
test "an article outside the marks doesn't begin a definition, or make a list with just a comma" {
  expect defined_in(`"The Goods" are bolts.`) == ["Goods"]
  expect defined_in(`The "Goods" are insured.`) == []
  expect defined_in(`Pay (see the definitions of "Tax", "the Fee").`) == []
  expect defined_in(`Pay (within the meaning of "Tax", the "Fee").`) == ["Fee"]
  expect defined_in(`We (within the meaning of "Ally", a "Peer" and together the "Group") agree.`)
    == ["Peer", "Group"]
  expect defined_in("For goods marked “Fragile”{each(",", "")} the “Fee” means 5.") == ["Fee"]
}

test "only what's quoted is defined, whichever quotation marks are mixed" (seed: u64) {
  var rng = random.new(seed)
  for _ in 0..20 {
    text = with_articles(any_definitions(edit rng), "@", seed)
    strays = defined_in(text).filter(term => not quotable.any(name => name.contains(term)))
    expect (text, strays) == (text, [])
  }
}

test "any other quotation keeps its first word" {
  term = each(
    "A Shares",
    "the goods",
    "The 2020 Plan",
    "the eBook",
    "An-Najah Site",
    "These Terms",
    "Theatre Lease",
    "Over the Counter",
    "The",
  )
  expect defined_in("“{term}” means this.") == [term]
}

test "a term that has no quotation marks keeps its article" {
  expect defined_in("The Goods means bolts.") == ["The Goods"]
}

test "quotations that differ only in their article define one term" {
  expect defined_in(`We two (each "a Bank", and either "the Bank" or "Bank")`) == ["Bank"]
}

test "a quotation isn't a definition" {
  text = each(
    `Goods are marked "Fragile" and sold (if at all) "As Is".`,
    `It's sold (as people say, "as is").`,
    `This means war.`,
    `Any means of transport will do.`,
    `"" means nothing.`,
    `Pay us (for O'Brien Works and Owners' Risk).`,
    `Pay us (for O’Brien Works and Owners’ Risk).`,
  )
  expect defined_in(text) == []
}
