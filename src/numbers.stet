// Clause numbers, such as 4, 4.2, 12A and 4.2(b)(iii). A reference may also have a relative one,
// such as (b)(iii), which no clause has. In a schedule, a number begins with headings, as
// Schedule-2 and Schedule-2/Part-B/4 do.
import ./tokens

const max_parts = 12  // besides the headings
pub const max_depth = max_parts + 2
const max_digits = 6
const max_label_size = 6
const longest_roman_numeral = "xxxviii"  // of those below 40
const digits = ascii_set_where(c => c.is_digit())
const letters_and_digits = ascii_set_where(c => c.is_digit() or c.is_letter())
const roman_ones: List<Text> = ["", "I", "II", "III", "IV", "V", "VI", "VII", "VIII", "IX"]
const roman_marks = ascii_set("(ivxIVX)")

// The kinds of schedule. Their titles are in alphabetical order, which their keys rely on.
pub table Kind | title: Str   | plural: Str {
  annex        | "Annex"      | "Annexes"
  appendix     | "Appendix"   | "Appendices"
  attachment   | "Attachment" | "Attachments"
  exhibit      | "Exhibit"    | "Exhibits"
  schedule     | "Schedule"   | "Schedules"
}

// What a number names. A schedule's paragraph is a clause.
pub type Level = schedule | part | clause

// Numbers are in the contract's order when their keys are, and two with the same key are the same
// number, as 4.2 and 4.02 are. A clause's key begins the key of each of its sub-clauses.
pub type Number {
  pub readonly parts: List<Text>,  // as written: "Schedule-2", "Part-B", "4", ".2" and "(b)"
  pub readonly key: Text,
}

pub Number is Shown {
  fn text(self) -> Text {
    var text = ""
    for at, part in @parts {
      if at > 0 and is_heading(@parts[at - 1]) { text.push('/') }
      text.add(part)
    }

    text
  }
}

fn is_heading(part: Str) -> Bool { part.get(0) is some(first) and first.is_letter() }

fn depth_below_headings(parts: [Text]) -> Int { parts.count(part => not is_heading(part)) }

// Returns none if there are too many parts.
fn from_parts(take parts: List<Text>) -> Number? {
  if depth_below_headings(parts) > max_parts { return none }
  key = parts.map(part => "{part_key(part)} ").join("")
  Number { parts, key }
}

// A heading's key begins with a capital, so it comes after any clause's beside it.
fn part_key(part: Str) -> Text {
  if not is_heading(part) { return label_key(part) }
  (title, label) = part.cut('-')
  "{title}-{label_key(label else panic("a heading has a label")).trim_prefix("(")}"
}

fn label_key(part: Str) -> Text {
  label = part.trim_prefix(".").trim_prefix("(").trim_suffix(")")
  opening = if part.starts_with("(") { "(" } else { "" }
  digit_count = label.bytes.skip(0, digits)
  if digit_count > 0 {
    return "{opening}{"0".repeat(max_digits - digit_count)}{label}"
  }

  if is_repeated_letter(label) and not is_also_roman(label) { return key_after_z(label) }

  // Roman numerals below 40 are already in alphabetical order, apart from those that end in ix.
  if label.strip_suffix("ix") is some(tens) { return "({tens}viii~" }
  if label.strip_suffix("IX") is some(tens) { return "({tens}VIII~" }
  "({label}"
}

fn is_repeated_letter(label: Str) -> Bool {
  label.size > 1 and label[0].is_letter() and label.bytes.all(c => c == label[0])
}

fn is_also_roman(label: Str) -> Bool {
  label is "ii" | "iii" | "xx" | "xxx" | "II" | "III" | "XX" | "XXX"
}

// Doubled letters come after (z), and tripled ones after those.
fn key_after_z(label: Str) -> Text {
  "({if label[0] is 'a'..='z' { "z" } else { "Z" }}~{label.size}{label[..1]}"
}

// The letters and digits that a text begins with.
fn first_label(text: Str) -> Str { text[..text.bytes.skip(0, letters_and_digits)] }

// Digits, and up to two letters after them.
fn is_numeral(label: Str) -> Bool {
  digit_count = label.bytes.skip(0, digits)
  letters = label.bytes[digit_count..]
  1 <= digit_count <= max_digits and letters.size <= 2 and letters.all(c => c.is_letter())
}

// Letters of one case, so that the caption in "clause 4(Fees)" isn't taken for a part.
fn is_lettering(label: Str) -> Bool {
  (1 <= label.size <= max_label_size or label.equals_no_case_ascii(longest_roman_numeral))
    and (label.bytes.all(c => c is 'a'..='z') or label.bytes.all(c => c is 'A'..='Z'))
}

// The part, such as ".2" or "(b)", that a text begins with.
fn first_part(text: Str) -> Str? {
  if text.strip_prefix(".") is some(rest) {
    label = first_label(rest)
    return if is_numeral(label) { text[..label.size + 1] } else { none }
  }

  rest = try text.strip_prefix("(")
  label = first_label(rest)
  is_part = (is_numeral(label) or is_lettering(label)) and rest[label.size..].starts_with(")")
  if is_part { text[..label.size + 2] } else { none }
}

// Reads the number that a text begins with.
pub fn scan(text: Str) -> Number? {
  first = first_label(text)
  if not is_numeral(first) { return none }
  with_later_parts(first, text[first.size..])
}

// The value of a Roman numeral from I to XXXIX.
fn roman_value(numeral: Str) -> Int? {
  tens = numeral.bytes.skip(0, "X")
  value = 10 * tens + try roman_ones.find(numeral[tens..])
  if value is 1..=39 { value } else { none }
}

// Reads a number that begins with a Roman numeral, and says how much text it took.
pub fn scan_roman(text: Str) -> (Number, Size)? {
  numeral = first_label(text)
  value = try roman_value(numeral)
  rest = text[numeral.size..]
  if tokens.is_word(rest) { return none }
  number = try with_later_parts("{value}", rest)
  (number, numeral.size + number.parts[1..].sum(part => part.size))
}

// Reads the relative number that a text begins with.
pub fn scan_relative(text: Str) -> Number? {
  if not text.starts_with("(") { return none }
  first = try first_part(text)
  with_later_parts(first, text[first.size..])
}

fn with_later_parts(first: Str, text: Str) -> Number? {
  var parts: List<Text> = [first], rest = text
  while parts.size <= max_parts and first_part(rest) is some(part) {
    parts.push(part)
    rest = rest[part.size..]
  }

  from_parts(parts)
}

// Reads a text that's a number and nothing else.
pub fn parse(text: Str) -> Number? {
  (first, rest) = text.cut('/')
  kind = Kind.all.first_where(it => first.starts_with(it.title)) else return parse_clause(text)
  schedule = try parse_heading(kind.title, first)
  (second, last) = (rest else return schedule).cut('/')
  part = parse_heading("Part", second) else return (try parse_clause(try rest)).inside(schedule)
  (try parse_clause(last else return part.inside(schedule))).inside(part.inside(schedule))
}

fn parse_clause(text: Str) -> Number? {
  number = try scan(text)
  if number.text() == text { number } else { none }
}

fn parse_heading(title: Str, text: Str) -> Number? {
  heading(title, try text.strip_prefix("{title}-"))
}

// Reads the label that a text begins with, and says how much text it took. The 2 of "2.1" and the A
// of "A-1" or "A.B." are the start of something else.
pub fn scan_heading(title: Str, text: Str) -> (Number, Size)? {
  label = first_label(text)
  number = try heading(title, label)
  rest = text[label.size..]
  goes_on = match rest.bytes {
    ['.', next, ..] => next.is_digit() or (label[0].is_letter() and next.is_letter())
    ['-', next, ..] => label[0].is_letter() and next.is_digit()
    else => tokens.is_word(rest)
  }

  if goes_on { none } else { (number, label.size) }
}

fn heading(title: Str, label: Str) -> Number? {
  is_whole_number = is_numeral(label) and label.bytes.all(c => c.is_digit())
  is_letter = label.size == 1 and label[0] is 'A'..='Z'
  if is_whole_number or is_letter or roman_value(label) is not none {
    from_parts(["{title}-{label}"])
  } else {
    none
  }
}

pub fn Number.level(self) -> Level {
  last = @parts[@parts.size - 1]
  if not is_heading(last) { :clause } else if last.starts_with("Part-") { :part } else { :schedule }
}

pub fn Number.kind(self) -> Kind? { Kind.all.first_where(it => @key.starts_with(it.title)) }

pub fn Number.is_in_schedule(self) -> Bool { is_heading(@key) }

pub const no_schedule: Str = ""

// The key of the schedule that it's in, or `no_schedule` in the body.
pub fn Number.schedule_key(self) -> Str {
  if @is_in_schedule() { @key.cut(' ').0 } else { no_schedule }
}

// A number's schedule, its part, and what's below those, each as a number of its own.
pub data Levels { schedule: Number?, part: Number?, clause: Number? }

pub fn Number.levels(self) -> Levels {
  headings = @parts.count(part => is_heading(part))
  Levels {
    schedule: @slice(0, min(headings, 1)),
    part: @slice(1, headings),
    clause: @slice(headings, @parts.size),
  }
}

// The 4 of 4.2(b).
pub fn Number.first_part(self) -> Number { @slice(0, 1) else panic("a number has a part") }

fn Number.slice(self, start: Int, end: Int) -> Number? {
  if start >= end { return none }
  key = @key.words().list()[start..end].join(" ") + " "
  Number { parts: copy @parts[start..end], key }
}

// This clause of a schedule or a part, or this part of a schedule.
pub fn Number.inside(self, outer: Number) -> Number {
  Number { parts: outer.parts + @parts, key: outer.key + @key }
}

// Whether `other` is this clause, or one of its sub-clauses at any depth.
pub fn Number.covers(self, other: Number) -> Bool { other.key.starts_with(@key) }

pub fn Number.parent(self) -> Number? {
  if @parts.size <= 1 { return none }
  Number { parts: copy @parts[..@parts.size - 1], key: @key.trim_end().cut_last(' ').0 + " " }
}

// Its parent, that one's parent, and so on.
pub fn Number.ancestors(self) -> List<Number> {
  var found = List<Number>()
  while (found.last() else self).parent() is some(parent) { found.push(parent) }
  found
}

// The keys of its ancestors, which are much quicker to find than they are.
pub fn Number.ancestor_keys(self) -> List<Str> {
  var found = List<Str>()
  for end in reverse 1..@key.size {
    if @key[end - 1] == ' ' { found.push(@key[..end]) }
  }

  found
}

// The number that this clause gets when `from`, which covers it, is renumbered as `to`. It's none
// if that would have too many parts.
pub fn Number.moved(self, from: Number, to: Number) -> Number? {
  require from.covers(self) and from.level() == to.level()

  from_parts(to.parts + @parts[from.parts.size..])
}

// ## Shortened numbers

pub fn Number.is_relative(self) -> Bool { @key.starts_with("(") }

// What this relative number stands for under `base`. It's none if that would have too many parts.
pub fn Number.under(self, base: Number) -> Number? {
  if depth_below_headings(base.parts) + @parts.size > max_parts { none } else { @inside(base) }
}

type Script = numeric | lower_case | upper_case

fn script_of(item: Str) -> Script {
  if item[1].is_digit() {
    :numeric
  } else if item[1] is 'a'..='z' {
    :lower_case
  } else {
    :upper_case
  }
}

// Whether an item's letters could be a place in a list, unlike those of "(below)".
pub fn is_in_a_sequence(item: Str) -> Bool {
  label = item[1..item.size - 1].lower_ascii()
  label.size <= 2
    or label[0].is_digit()
    or is_repeated_letter(label)
    or label.bytes.all(c => c is 'i' | 'v' | 'x' | 'l')
}

fn looks_roman(item: Str) -> Bool {
  label = item.trim_prefix("(").trim_suffix(")")
  item.trim_chars(roman_marks).is_empty()
    and (is_also_roman(label) or not is_repeated_letter(label))
}

// If a text begins with an item such as "(b)", returns the start of this number that it leaves out.
// It takes the place of an item in its own style, so that after 4(a)(i) it leaves out just the 4.
pub fn Number.start_shared_with(self, text: Str) -> Text? {
  if not text.starts_with("(") { return none }
  item = try first_part(text)
  first = @parts.find_last_where(it => it[0] != '(').map(at => at + 1) else 0
  items = @parts[first..]
  if items.is_empty() { return none }
  script = script_of(item)
  level = items.find_last_where(
    it => script_of(it) == script and looks_roman(it) == looks_roman(item)
  )
    else items.find_where(it => script_of(it) == script)  // (i), (v) and (x) are letters too.
    else (items.size - 1)
  @parts[..first + level].join("")
}

// ## Lists that run on to (ii)

// A key in which (ii) is a doubled letter if it has an (hh) beside it, and likewise (xx), (iii) and
// (xxx). `is_in_use` says whether a key is that of a clause, or of one's ancestor.
pub fn key_as_lettered(key: Str, is_in_use: fn(Str) -> Bool) -> Text {
  var lettered = "", start = 0
  for part in key.words() {
    label = part.trim_prefix("(")
    is_letters = is_also_roman(label) and is_in_use("{key[..start]}{key_before(label)} ")
    if is_letters { lettered.add(key_after_z(label)) } else { lettered.add(part) }
    lettered.push(' ')
    start += part.size + 1
  }

  lettered
}

fn key_before(label: Str) -> Text { key_after_z("{Char(label[0] - 1)}".repeat(label.size)) }

// Whether a range's ends both have a Roman numeral where they first differ.
pub fn is_roman_range(first: Number, last: Number) -> Bool {
  for at, part in first.parts {
    other = last.parts.get(at) else break
    if part != other { return looks_roman(part) and looks_roman(other) }
  }

  false
}
