import random
import ./numbers { Kind }
import ./outline
import ./refusal { Refusal }
import ./samples { broken_in_last, cited_from_4j, contract, links_of_last, outline_of, read_clause }

test "a citation covers a clause's sub-clauses, even if it has no heading" {
  expect links_of_last(["1 Fees", "1.1 Pay.", "2.1 Stay.", "10 See clause 1 and clause 2."])
    == ["cites 1: 1 1.1", "cites 2: 2.1"]
}

test "a range covers what's between its ends" {
  expect links_of_last(["1 A", "2 B", "3 C", "4 D", "4.1 E", "5 See clauses 2 to 4."])
    == ["cites 2: 2", "cites 2 to 4: 2 3 4 4.1"]

  lines: List<Str> = ["1 A", "2 B", "9 See clauses 3 to 1."]
  expect links_of_last(lines) == ["cites 3 to 1: 1 2"] and broken_in_last(lines) == ["3"]
}

test "a range of capital Roman numerals has (IX) in it" {
  expect links_of_last(["4(VIII) A", "4(IX) B", "4(X) C", "5 See clauses 4(VIII) to (X)."]).last()
    == "cites 4(VIII) to 4(X): 4(VIII) 4(IX) 4(X)"
}

test "a range in a list that runs on past (z) has just what's between its ends" (
  first: u8,
  last: u8,
  is_upper: Bool,
  is_relative: Bool,
) {
  labels = samples.letters(78).map(it => if is_upper { "({it.upper_ascii()})" } else { "({it})" })
  between = labels[min(first % 78, last % 78)..=max(first % 78, last % 78)]
  ends = [between[0], between[between.size - 1]]
  start = if is_relative { "" } else { "1" }
  lines =
    labels.map(it => "1{it} Text {it.size}.") + ["1.9 See clauses {start}{ends.join(" to ")}."]
  read = outline_of(lines.map(line => line[..]))
  found = read.readings[78].links[1].targets.map(at => copy read.clauses[at].number.parts[1])

  // If both ends could be Roman numerals, they are.
  is_roman =
    ends.all(it => it.lower_ascii() is "(i)" | "(ii)" | "(iii)" | "(v)" | "(x)" | "(xx)" | "(xxx)")
  expect is_roman or found.sorted() == between.sorted()
}

test "(ii) is only a letter to a range if the list has (hh), and an end isn't a Roman numeral" {
  lines: List<Str> = ["1(i) A", "1(ii) B", "1(iii) C", "1(z) D", "1(jj) E"]
  expect links_of_last(lines + ["2 See clauses 1(z) to (jj)."]).last()
    == "cites 1(z) to 1(jj): 1(z) 1(jj)"
  expect links_of_last(lines + ["1(hh) F", "2 See clauses 1(i) to (iii)."]).last()
    == "cites 1(i) to 1(iii): 1(i) 1(ii) 1(iii)"
}

test "a range of items alone is under the nearest number that has both ends" {
  list: List<Str> = ["1(h) H", "1(i) I", "1(j) J", "1(k) K", "1(m)(i) One"]
  expect links_of_last(list + ["1(m)(ii) See paragraphs (i) to (k)."])
    == ["cites (i): 1(i)", "cites (i) to (k): 1(i) 1(j) 1(k)"]
  expect links_of_last(list + ["1(n) Do (h) this under paragraph (h) to paragraph (j)."]).last()
    == "cites (h) to (j): 1(h) 1(i) 1(j)"
}

test "a range of items alone keeps what's left of it, though its ends are missing" {
  (range, missing) = each(("(a) to (c)", "(a)"), ("(b) to (d)", "(d)"), ("(a) to (d)", "(a) (d)"))
  lines: List<Str> = ["1(b) B", "1(c) C", "1(e) E", "1(f)(i) See paragraphs {range}."]
  expect links_of_last(lines).last() == "cites {range}: 1(b) 1(c)"
  expect broken_in_last(lines).join(" ") == missing
}

test "items alone that are above are never below, in the citing clause or under it" {
  (list, siblings, missing) = each(
    ("paragraph (a)", "4(a)", "!(a)"),
    ("paragraph (a) (Fees)", "4(a)", "!(a)"),
    ("paragraphs (a) and (c)", "4(a) 4(c)", "!(a) !(c)"),
    ("paragraphs (a) to (c) inclusive", "4(a) 4(b) 4(c)", "!(a) !(c)"),
    ("paragraphs (a) to (c), inclusive", "4(a) 4(b) 4(c)", "!(a) !(c)"),
    ("paragraph (a) to paragraph (c)", "4(a) 4(b) 4(c)", "!(a) !(c)"),
    ("paragraph (a)(i)", "4(a)", "!(a)(i)"),
    ("paragraph (j)(a)", "!(j)(a)", "!(j)(a)"),
  )
  above = "{list}{each(" above", " ABOVE", ", above")}"
  items = "do (a) this (i) now, (b) that or (c) more"
  outer: List<Str> = ["4(a) A (i) a", "4(b) B", "4(c) C"]
  inner: List<Str> = ["4(j)(a) D (i) d", "4(j)(b) E", "4(j)(c) F"]
  for below in [copy inner, []] {
    for later in ["", items] {
      text = "Under {above}, {later}."
      expect (text, cited_from_4j(text, outer + below)) == (text, siblings)
      expect (text, cited_from_4j(text, below)) == (text, missing)
    }

    expect cited_from_4j("Here {items}, but under {above} {items}.", outer + below) == "4(j)"
  }

  for other in ["", " below", " aboveground", " and the above"] {
    expect cited_from_4j("Under {list}{other}, {items}.", outer) == "4(j)"
    expect cited_from_4j("Under {list}{other}.", outer + inner).starts_with("4(j)(a)")
  }
}

test "one clause may cite a label both above and below, or before and after its own item" {
  outer: List<Str> = ["4(a) A", "4(b) B"]
  expect cited_from_4j("See paragraph (a) above and paragraph (a):", outer + ["4(j)(a) C"])
    == "4(a) 4(j)(a)"
  expect cited_from_4j(
    "See paragraph (a) above, and (a) pay, if paragraph (a) above applies.",
    outer,
  ) == "4(a) 4(j)"
  expect cited_from_4j("Do (a) this under paragraphs (a) to (b) above, and (b) that.", outer)
    == "4(a) 4(b)"
  expect cited_from_4j("See paragraphs (a) above to 5, and (a) pay.", outer + ["5 C"])
    == "4(a) 4(b) 4(j) 5"
}

test "an item alone may be cited from the deepest clause" {
  deep = "1" + ".1".repeat(10)
  expect links_of_last(["{deep}(a) A", "{deep}(b) See paragraph (a)."]) == ["cites (a): {deep}(a)"]
}

// ## Schedules

const parts: List<Str> = [
  "1 Body",
  "Annex-1/1 Other kind",
  "Schedule-1/1 Own",
  "Schedule-1/Part-A/1 A",
  "Schedule-1/Part-A/2 B",
  "Schedule-1/Part-B/1.1 C",
  "Schedule-1/Part-B/3 D",
  "Schedule-1/Part-C/4 E",
  "Schedule-2/1 F",
  "Schedule-2/Part-B/2 G",
  "Schedule-3/1 H",
]

// What a clause after all of those relies on, with "S" for "Schedule-" and "P" for "Part-".
fn links_beside_parts(text: Str) -> List<Text> {
  links_of_last(parts + ["Schedule-Z {text}"])
    .map(it => it.replace("Schedule-", "S").replace("Part-", "P"))
}

test "a paragraph is found in every part of its schedule, unless a part is named" {
  expect links_beside_parts("paragraph 1 of Schedule 1") == ["cites S1/1: S1/1 S1/PA/1 S1/PB/1.1"]
  expect links_beside_parts("paragraph 1.1 of Schedule 1") == ["cites S1/1.1: S1/PB/1.1"]
  expect links_beside_parts("Schedule 1, Part A, paragraph 1") == ["cites S1/PA/1: S1/PA/1"]
  expect links_beside_parts("Part B of Schedule 1") == ["cites S1/PB: S1/PB/1.1 S1/PB/3"]
}

test "a range of paragraphs has just those numbers, in every part" {
  expect links_beside_parts("paragraphs 2 to 4 of Schedule 1").last()
    == "cites S1/2 to S1/4: S1/PA/2 S1/PB/3 S1/PC/4"
  expect links_beside_parts("paragraphs 3 to 2 of Part B of Schedule 1").last()
    == "cites S1/PB/3 to S1/PB/2: S1/PB/3"
}

test "a range of parts or schedules has just what's named in each" {
  expect links_beside_parts("paragraph 1 of Schedules 1 to 3").last()
    == "cites S1/1 to S3/1: S1/1 S1/PA/1 S1/PB/1.1 S2/1 S3/1"
  expect links_beside_parts("Part B of Schedules 1 to 3").last()
    == "cites S1/PB to S3/PB: S1/PB/1.1 S1/PB/3 S2/PB/2"
  expect links_beside_parts("paragraphs 2 to 3 of Parts A to C of Schedule 1").last()
    == "cites S1/PA/2 to S1/PC/3: S1/PA/2 S1/PB/3"
}

test "a missing schedule, part or paragraph is broken, whatever else has its number" {
  (text, missing) = each(
    ("Schedule 4", "Schedule-4"),
    ("Part A of Schedule 2", "Schedule-2/Part-A"),
    ("paragraph 3 of Schedule 2", "Schedule-2/3"),
    ("paragraph 1 of Part B of Schedule 2", "Schedule-2/Part-B/1"),
    ("paragraph 2 of Schedules 1 to 3", "Schedule-3/2"),
    ("clause 2", "2"),
  )
  expect broken_in_last(parts + ["Schedule-Z {text}"]) == [missing]
}

test "the parts in which an item isn't found count towards the limit on dependencies" {
  lines = List.filled_by(4, i => "Annex-1/Part-{i}/4 Text {i}.") + ["9 See § 4(a) of Annex 1."]
  version = contract(lines.map(line => line[..])).clauses
  _ = outline.of(version, Kind.all, limit: 3)
  expect outline.of(version, Kind.all, limit: 2) fails Refusal { code: :too_large, .. }
}

// The references of a paragraph that's put among those, as lines name them.
fn names_from(citing: Str, text: Str) -> Text {
  names = read_clause(parts + ["{citing} {text}"], citing).citations().map(it => "{it.reason}")
  names.join(", ").replace("cites ", "").replace("Schedule-", "S").replace("Part-", "P")
}

test "inside a schedule, the keyword and the words after a number say whose it is" {
  (text, in_part, outside_parts) = each(
    ("paragraph 1", "S1/PA/1", "S1/1"),
    ("sub-paragraph 1, subparagraph 2 and PARA. 3", "S1/PA/1, S1/PA/2, S1/3", "S1/1, S1/2, S1/3"),
    ("paragraphs 1 to 2", "S1/PA/1, S1/PA/1 to S1/PA/2", "S1/1, S1/1 to S1/2"),
    ("paragraph 2 to paragraph 4", "S1/2, S1/2 to S1/4", "S1/2, S1/2 to S1/4"),
    ("clause 1, Article I and § 1", "1, 1, 1", "1, 1, 1"),
    ("clause 1 to paragraph 2", "1, S1/PA/2", "1, S1/2"),
    ("paragraph 1 of this Agreement, and para. 1 of the Contract", "1, 1", "1, 1"),
    ("paragraph 1 of this Schedule, and clause 1 of this annex", "S1/1, S1/1", "S1/1, S1/1"),
    ("paragraph 1 of this Parts Supply Agreement", "1", "1"),
    ("paragraph 1 of this Annex A Agreement", "Annex-A/1", "Annex-A/1"),
    ("Section 3 of this Part", "S1/PA/3", "S1/3"),
    ("clause 1 of this Schedule 1, and clause 3 of this Part B", "S1/1, S1/PB/3", "S1/1, S1/PB/3"),
    ("Part B and Part B of Schedule 2", "S1/PB, S2/PB", "S1/PB, S2/PB"),
    ("clause 3 of Part B of this Schedule", "S1/PB/3", "S1/PB/3"),
    ("Part B, paragraph 3", "S1/PB/3", "S1/PB/3"),
    ("Part B, paragraph 1 of this Agreement", "S1/PB, 1", "S1/PB, 1"),
    ("Schedule 2, paragraph 1 of this Schedule", "S2, S1/1", "S2, S1/1"),
    ("Part 1 of the Companies Act, and paragraph 1 of the Schedule", "", ""),
    ("paragraph (a) of this Schedule", "(a)", "(a)"),
  )
  expect names_from("Schedule-1/Part-A/9", text) == in_part
  expect names_from("Schedule-1/9", text) == outside_parts
}

test "an item alone is never found outside its schedule" {
  lines: List<Str> = ["4(a) Body", "Annex-1/4(a) Other"]
  expect broken_in_last(lines + ["Annex-2/4(b) See paragraph (a)."]) == ["(a)"]
  expect links_of_last(lines + ["Annex-1/4(b) See clause (a)."]) == ["cites (a): Annex-1/4(a)"]
}

test "whatever a text is made of, it has a link for each mark in its wording" (seed: u64) {
  var rng = random.new(seed), text = "See"
  keywords: List<Str> = ["Schedule ", "Annexes ", "Part ", "paragraph ", "sub-clause ", "§"]
  labels: List<Str> = ["1", "2", "B", "1.1", "1(a)", "(a)", "I", "1 to 3", "1 and 2", "2-(b)", ""]
  joiners: List<Str> = [
    " of ",
    " of ",
    " of this ",
    " of the ",
    ", ",
    ", ",
    " to ",
    " to ",
    " and ",
    " (",
    ") of ",
    " of this Agreement, ",
    " to the Act ",
  ]
  for _ in 0..8 {
    for pieces in [joiners, keywords, labels] { text.add(pieces[rng.below(pieces.size)]) }
  }

  citing = ["2", "Schedule-1/9", "Schedule-1/Part-A/9"][rng.below(3)]
  for reading in outline_of(parts + ["{citing} {text}"]).readings {
    expect (text, reading.wording.count("\n"))
      == (text, reading.links.count(it => it.reason is :cites(_)))
  }
}
