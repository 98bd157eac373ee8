// Finds numbered references in a clause's text, such as "clause 4.2" or "Sections 3, 5 and 7 to 9".
import ./numbers { Number }
import ./tokens

const keywords: List<Text> = [
  "§", "article", "clause", "paragraph", "section", "subclause", "subparagraph", "subsection",
]

const statutes: List<Text> = ["Act", "Code", "Directive", "GDPR", "Regulation", "Regulations"]

const units: List<Text> = [
  "%", "percent", "per", "hour", "day", "week", "month", "year", "business", "calendar", "working",
]

const max_unit_size = 16
const max_caption_size = 100
const max_title_size = 200

// `start` and `end` are where the number is written. If it's the end of a range, `range_start` is
// the other end.
pub data Citation { number: Number, start: Size, end: Size, range_start: Number? = none }

type Joiner = comma | conjunction | range

// A longer spelling comes before one that it begins with.
const joiners: List<(Text, Joiner)> = [
  (", and ", :conjunction),
  (", or ", :conjunction),
  (", ", :comma),
  (",", :comma),
  (" and/or ", :conjunction),
  (" and ", :conjunction),
  (" or ", :conjunction),
  (" & ", :conjunction),
  (" to ", :range),
  (" through ", :range),
  (" - ", :range),
  (" – ", :range),
  ("-", :range),
  ("–", :range),
]

// Returns the references to this contract's clauses, in the order that they're written.
pub fn find(text: Str) -> List<Citation> {
  var found = List<Citation>()
  for token in tokens.split(text) {
    word = token.text.lower_ascii()
    if not keywords.has(word.trim_suffix("s")) { continue }
    list = read_list(text, text.bytes.skip(token.end, " "))
    end = list.last()?.end else continue
    if not names_a_statute(text[skip_caption(text, end)..]) { found.append(list) }
  }

  // A caption in the middle of a list may begin a list of its own, which may run on into the first.
  found.sort_by(citation => citation.start)
  found.dedup_by(citation => citation.start)
  found
}

fn read_number(text: Str, start: Size) -> Citation? {
  number = try numbers.scan(text[start..])
  Citation { number, start, end: start + number.text().size }
}

// Reads the "(b)" of "4.2(a) and (b)", which stands for 4.2(b).
fn read_sibling(text: Str, start: Size, previous: Number) -> Citation? {
  if not previous.text().ends_with(")") or not text[start..].starts_with("(") { return none }
  parent = (try previous.parent()).text()
  number = try numbers.scan(parent + text[start..].first_bytes(max_caption_size))
  size = number.text().size - parent.size
  if size == 0 { none } else { Citation { number, start, end: start + size } }
}

// Reads the numbers that follow a keyword.
fn read_list(text: Str, start: Size) -> List<Citation> {
  var latest = read_number(text, start) else return []
  var list = List<Citation>()
  loop {
    list.push(latest)
    at = skip_caption(text, latest.end)
    (spelling, joiner) = joiners.first_where(it => text[at..].starts_with(it.0)) else return list
    next = at + spelling.size
    previous = latest.number
    latest = read_number(text, next) else read_sibling(text, next, previous) else return list
    if joiner is :range { latest.range_start = previous }
    if is_quantity(text[latest.end..]) { return list }
  }
}

// Whether the words after a number make it an amount, as in "cut the time in clause 4 to 30 days".
fn is_quantity(rest: Str) -> Bool {
  next = tokens.split(rest.first_bytes(max_unit_size)).first() else return false
  units.has(next.text.lower_ascii().trim_suffix("s")) or rest.starts_with(",000")
}

// Steps over the " (Fees)" of "clause 4 (Fees)".
fn skip_caption(text: Str, at: Size) -> Size {
  rest = text[at..].first_bytes(max_caption_size).strip_prefix(" (") else return at
  (caption, after) = rest.cut(')')
  if after is none { at } else { at + caption.size + 3 }
}

// Whether the words after a number are like " of the Companies Act".
fn names_a_statute(rest: Str) -> Bool {
  title = rest.strip_prefix(" of ") else return false
  for token in tokens.split(title.trim_prefix("the ").first_bytes(max_title_size)) {
    if statutes.has(token.text) { return true }
    if token.text is "Agreement" | "Contract" { return false }
    if not tokens.is_capitalized(token.text) and token.text is not "and" | "of" | "(" | ")" {
      return false
    }
  }

  false
}
