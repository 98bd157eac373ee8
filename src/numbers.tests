import ./samples

fn number(text: Str) -> Number { parse(text) else panic("not a number") }

test "a number reads back as it was written" {
  text = each("4", "4.2", "4.02", "12A", "4.2(b)", "4(b)(iii)(A)(2)", "999999.1")
  expect number(text).text() == text
}

test "anything else isn't a number" {
  expect parse(each("", "a", "4.", ".4", "4..2", "4()", "4(a", "(a)", "4 ", "1234567", "4é"))
    is none
  expect parse("1" + ".1".repeat(11)) is not none
  expect parse("1" + ".1".repeat(12)) is none
}

test "a number in a sentence ends before a full stop or a caption" {
  expect scan("4.2. Then")?.text() == "4.2"
  expect scan("4(Fees)")?.text() == "4"
  expect scan("4(b), and")?.text() == "4(b)"
  expect scan("30days") is none
}

test "numbers sort in the order of a contract" {
  in_order = "1 1(a) 1(a)(i) 1(a)(iv) 1(a)(viii) 1(a)(ix) 1(a)(x) 1(b) 1.2 1.10 1A 2 2(9) 2(10) 10"
  keys = in_order.words().map(text => number(text).key)
  for i in 1..keys.size { expect keys[i - 1] < keys[i] }
  expect number("4.02").key == number("4.2").key
}

test "every run of labels is in order, in either case" {
  ones: List<Str> = ["", "i", "ii", "iii", "iv", "v", "vi", "vii", "viii", "ix"]
  labels = each(
    List.filled_by(39, i => "x".repeat((i + 1) / 10) + ones[(i + 1) % 10]),
    "abcdefghijklmnopqrstuvwxyz".char_list().map(c => "{c}"),
    samples.letters(26 * 6).filter(label => label is not "ii" | "iii" | "xx" | "xxx"),
    "h i ii iii iv j v ix w x xx xxx y z za aa".words().map(label => copy label),
    List.filled_by(120, i => "{i + 1}"),
  )
  for run in [labels, labels.map(label => label.upper_ascii())] {
    keys = run.map(label => number("4({label})").key)
    for i in 1..keys.size { expect keys[i - 1] < keys[i] }
  }
}

test "a clause covers its sub-clauses, and not a number that only begins the same" {
  for text in ["4", "4.1", "4(a)", "4.1(a)"] { expect number("4").covers(number(text)) }
  for text in ["41", "4A", "5", "14"] { expect not number("4").covers(number(text)) }
  expect not number("4.1").covers(number("4.10"))
  expect not number("4(i)").covers(number("4(ii)"))
}

test "a sub-clause moves with its parent" {
  expect number("4.02(a)").moved(number("4.2"), number("7"))?.text() == "7(a)"
  expect number("4.2(a)").parent()?.text() == "4.2"
  expect number("4").parent() is none
  expect number("4.2(a)").ancestors() == [number("4.2"), number("4")]
  expect number("4.2(a)").ancestor_keys().join("|") == "{number("4.2").key}|{number("4").key}"
}

test "no text makes the reader panic" (text: Text) { _ = scan("4" + text) }

// ## Schedules

test "a schedule, a part or a paragraph reads back as it was written" {
  label = each("2", "02", "999999", "B", "I", "XXXIX")
  below = each("", "/4.1(a)", "/Part-{label}", "/Part-{label}/12A")
  text = "{each(Kind.all).title}-{label}{below}"
  expect number(text).text() == text
}

test "nothing else is one" {
  label = each("", "b", "iv", "AB", "XL", "IIII", "2A", "2.1", "2(a)", "-2", "1234567", "É")
  expect parse("Annex-{label}") is none and parse("Annex-1/Part-{label}/4") is none
  others = """
    Rider-1 annex-1 Annexes-1 Annex Part-A Part-A/4 4/5 4/Part-A Annex-1/ Annex-1//4 Annex-1/(a)
    Annex-1/part-A Annex-1/4/5 Annex-1/4/Part-A Annex-1/Part-A/ Annex-1/Part-A/Part-B Annex-1/Annex-2
    """
  for text in others.words() { expect (text, parse(text)) == (text, none) }
}

test "schedules come after the body, by kind and label, with their own paragraphs first" {
  in_order = """
    999999 Annex-IV Annex-V Annex-IX Annex-X Appendix-1 Attachment-1 Exhibit-Z Schedule-2
    Schedule-2/9 Schedule-2/9(a) Schedule-2/10 Schedule-2/Part-2 Schedule-2/Part-2/1
    Schedule-2/Part-10 Schedule-2/Part-A Schedule-2/Part-VIII Schedule-2/Part-IX Schedule-10
    Schedule-A Schedule-I Schedule-II
    """
  keys = in_order.words().map(text => number(text).key)
  for i in 1..keys.size { expect keys[i - 1] < keys[i] }
}

test "a number covers just what has it before a slash, a point or an item" {
  all = """
    2 2.2 Annex-2 Annex-2/2 Schedule-2 Schedule-22 Schedule-I Schedule-II Schedule-II/2 Schedule-2/2
    Schedule-2/2.2 Schedule-2/2(a) Schedule-2/22 Schedule-2/Part-2 Schedule-2/Part-2/2
    Schedule-2/Part-22 Schedule-22/2
    """
  for outer in all.words() {
    for inner in all.words() {
      is_within = inner == outer or ["/", ".", "("].any(mark => inner.starts_with(outer + mark))
      expect (outer, inner, number(outer).covers(number(inner))) == (outer, inner, is_within)
    }
  }
}

test "a clause of any depth moves into a part, and out again" {
  deep = "7" + ".1".repeat(11)
  inside = number("Annex-B/Part-1/{deep}")
  expect number(deep).moved(number("7"), number("Annex-B/Part-1/7")) == inside
  expect inside.moved(number("Annex-B/Part-1/7"), number("7")) == number(deep)
  expect parse("{inside}.1") is none
}
