// Reads runs: a keyword and the list of numbers that follows it, as in "Sections 3, 5 and 7 to 9".
part of citations

const keywords: List<Text> = [
  "§", "article", "clause", "paragraph", "part", "section", "subclause", "subparagraph",
  "subsection",
]

const abbreviations: List<Text> = ["art", "cl", "para", "sec"]  // which need a full stop

const units: List<Text> = [
  "%", "percent", "hour", "day", "week", "month", "year", "business", "calendar",
]

// May is left out, since in another case it's a verb.
const months: List<Text> = [
  "january", "february", "march", "april", "june", "july", "august", "september", "october",
  "november", "december",
]

const digits = ascii_set_where(c => c.is_digit())
const keyword_prefixes: List<Text> = ["§", "sub-", "sub\u{2010}", "sub\u{2011}"]

const max_unit_size = 32
const max_joiner_size = 32
const max_caption_size = 100

// `name` is in lower case and singular. `start` takes in a "sub-", and `end` is where a number may
// begin. It `is_said_again` if it's the second in "clause 3 to clause 5".
data Keyword {
  name: Text,
  kind: Kind?,
  is_plural: Bool,
  start: Size,
  end: Size,
  is_said_again: Bool = false,
}

fn Keyword.level(self) -> Level {
  if @kind is not none { :schedule } else if @name == "part" { :part } else { :clause }
}

fn Keyword.is_paragraph(self) -> Bool { @name is "para" | "paragraph" | "subparagraph" }

// A keyword and the numbers that follow it. `end` is after the last one's captions.
data Run { keyword: Keyword, list: List<Citation>, end: Size }

// The words between two numbers. They're `loose` if they may as well be a break in the sentence.
data Joiner { size: Size, is_range: Bool, is_loose: Bool }

// A longer spelling comes before one that it begins with.
const list_joiners: List<Text> = [
  ", and/or ", ", and ", ", or ", ", ", ",", " and/or ", " and ", " or ", " & ", "; and ", "; or ",
  "; ",
]

const range_joiners: List<Text> = [
  " to and including ",
  " to ",
  " through and including ",
  " through to ",
  " through ",
  " - ",
  " – ",
  " — ",
  "-",
  "\u{2010}",
  "\u{2011}",
  "–",
  "—",
]

const asides: List<Text> = [" above", " below", " hereof"]

fn read_runs(text: Str) -> List<Run> {
  var runs = List<Run>(), awaited = Set<Repeat>()
  for token in tokens.split(text) {
    var keyword = read_keyword(text, token) else continue
    keyword.is_said_again = awaited.has(keyword.as_repeat(keyword.start))
    list = read_list(text, keyword)
    end = end_of(text, list.last() else continue, keyword)
    if keyword.awaited_repeat(text, end) is some(repeat) { awaited.add(repeat) }
    runs.push(Run { keyword, list, end })
  }

  runs
}

// Makes a range of this citation and the one before it.
fn end_range(edit list: List<Citation>, at: Size) {
  list[at - 1].range_end = list[at].number
  list[at].range_start = list[at - 1].number
}

fn read_keyword(text: Str, token: Token) -> Keyword? {
  word = token.text.lower_ascii()
  kind = kind_named(word)
  name = kind?.name else word.trim_suffix("s")
  rest = text[token.end..]
  is_short = rest.starts_with(".") and abbreviations.has(name)
  if not (is_short or keywords.has(name) or kind is not none) { return none }
  if rest.first_bytes(3).equals_no_case_ascii("(s)") { return none }
  before = text[..token.start]
  prefix = keyword_prefixes.first_where(it => before.last_bytes(it.size).equals_no_case_ascii(it))
  Keyword {
    name,
    kind,
    is_plural: word.ends_with("s") or text[..token.end].ends_with("§§"),
    start: token.start - (prefix?.size else 0),
    end: text.bytes.skip(if is_short { token.end + 1 } else { token.end }, " "),
  }
}

fn kind_named(word: Str) -> Kind? {
  if word.equals_no_case_ascii("appendixes") { return Kind.appendix }
  Kind.all.first_where(
    it => word.equals_no_case_ascii(it.title) or word.equals_no_case_ascii(it.plural)
  )
}

fn read_number(text: Str, start: Size, keyword: Keyword) -> Citation? {
  if keyword.level() is not :clause {
    (number, size) = try numbers.scan_heading(keyword.kind?.title else "Part", text[start..])
    return Citation { number, start, end: start + size }
  }

  if numbers.scan(text[start..]) is some(number) {
    return Citation { number, start, end: start + number.text().size }
  }

  if keyword.name is not "article" | "art" | "section" | "sec" { return none }
  (number, size) = try numbers.scan_roman(text[start..])
  Citation { number, start, end: start + size }
}

// Reads the "(a)" of "paragraph (a)".
fn read_relative(text: Str, keyword: Keyword) -> Citation? {
  if keyword.level() is not :clause { return none }
  start = keyword.end
  number = try numbers.scan_relative(text[start..])
  if not numbers.is_in_a_sequence(number.parts[0]) { return none }
  Citation { number, start, end: start + number.text().size }
}

// Reads the "(b)" of "4.2(a) and (b)", which stands for 4.2(b).
fn read_sibling(text: Str, start: Size, previous: Number) -> Citation? {
  rest = text[start..].first_bytes(max_caption_size)
  left_out = try previous.start_shared_with(rest)
  whole = left_out + rest
  number = try (numbers.scan(whole) else numbers.scan_relative(whole))
  Citation { number, start, end: start + number.text().size - left_out.size }
}

fn read_joiner(rest: Str) -> Joiner? {
  opening = rest.first_bytes(max_joiner_size).lower_ascii()
  aside = asides.first_where(it => opening.starts_with(it))?.size else 0
  words = opening[aside..]
  mark = range_joiners.first_where(it => words.starts_with(it))
  spelling = try (mark else list_joiners.first_where(it => words.starts_with(it)))
  Joiner {
    size: aside + spelling.size,
    is_range: mark is not none,
    is_loose: aside > 0 or spelling.has(';') or spelling.contains("—"),
  }
}

// Reads the numbers that follow a keyword.
fn read_list(text: Str, keyword: Keyword) -> List<Citation> {
  first = read_number(text, keyword.end, keyword) else read_relative(text, keyword) else return []
  var list: List<Citation> = [first]
  loop {
    previous = list[list.size - 1]
    at = end_of(text, previous, keyword)
    joiner = read_joiner(text[at..]) else return list
    from = at + joiner.size
    next = read_number(text, from, keyword)
      else read_sibling(text, from, previous.number)
      else return list
    if joiner.is_loose and (not keyword.is_plural or text[from] == '(') { return list }
    if is_quantity(text[next.end..], keyword) or begins_with_a_code(text[next.end..]) {
      return list
    }

    if begins_thousands(text, next) { return list }
    if text[from..next.end] == "I" and text[keyword.end].is_digit() { return list }  // the pronoun
    list.push(next)
    if joiner.is_range { end_range(edit list, list.size - 1) }
  }
}

// Where a citation ends, with its captions and a range's "inclusive".
fn end_of(text: Str, citation: Citation, keyword: Keyword) -> Size {
  end = skip_captions(text, citation.end)
  ends_range =
    citation.range_start is not none or (keyword.is_said_again and citation.start == keyword.end)
  if not ends_range { return end }
  rest = after_words(text[end..].trim_prefix(","), " inclusive") else return end

  // A comma after it is left if it's all that joins the range to what follows, as in ", 7".
  next = rest.trim_prefix(",")
  goes_on = read_joiner(next) is not none
    or after_words(next, " of ") is not none
    or names_another_document(next)
  text.size - if goes_on { next.size } else { rest.size }
}

// Whether the words after a number make it an amount or a date, as in "cut the time in clause 4 to
// 30 days". A plural keyword calls for a list, as in "Schedules 1 and 2 per month".
fn is_quantity(rest: Str, keyword: Keyword) -> Bool {
  typed = tokens.with_plain_marks(rest.first_bytes(max_unit_size))
  words = tokens.split(typed.trim_prefix("-"))
  first = words.first()?.text else return false
  second = words[1..].first_where(it => it.text != "-")?.text else ""
  match unit_name(first) {
    "per" => not keyword.is_plural or unit_name(second) == "cent"
    "working" => not keyword.is_plural or unit_name(second) is "day" | "hour"
    name => units.has(name) or months.has(first.lower_ascii()) or first == "May"
  }
}

fn unit_name(word: Str) -> Text { word.lower_ascii().trim_suffix("s") }

// Whether this is the 2 of " 2,500". In a list such as "1,2,500", no space comes before it.
fn begins_thousands(text: Str, citation: Citation) -> Bool {
  group = text[citation.end..].strip_prefix(",") else return false
  could_begin = citation.number.parts.size == 1 and text[citation.start - 1] == ' '
  group.starts_with("000") or (could_begin and group.bytes.skip(0, digits) == 3)
}

// Steps over the " (Fees)" of "clause 4 (Fees)", and any more like it.
fn skip_captions(text: Str, start: Size) -> Size {
  var at = start
  while caption_size(text[at..]) is some(size) { at += size }
  at
}

fn caption_size(rest: Str) -> Size? {
  if not rest.trim_prefix(" ").starts_with("(") { return none }
  var depth = 0
  for at, byte in rest.first_bytes(max_caption_size).bytes {
    if byte == '(' { depth += 1 }
    if byte == ')' { depth -= 1 }
    if byte == ')' and depth == 0 { return at + 1 }
  }

  none
}
