// Finds where terms are defined, and where they're used.
import unicode
import ./citations
import ./overlaps { Match }
import ./tokens { Token }

const max_term_tokens = 16
const max_phrase_tokens = 5

const defining_phrases: List<Text> = [
  ":",
  "means",
  "mean",
  "shall mean",
  "will mean",
  "includes",
  "include",
  "shall include",
  "refers to",
  "refer to",
  "is defined",
  "are defined",
  "has the meaning",
  "have the meaning",
  "shall have the meaning",
  "has the same meaning",
  "have the same meaning",
  "shall have the same meaning",
]

const punctuation = ascii_set(",.: ")  // which some styles put inside the quotation marks
const pronouns: List<Text> = ["It", "That", "This", "Which"]

// ## Definitions

// A phrase in quotation marks, which are the tokens `start` and the one before `end`.
data Quotation { term: Text, start: Size, end: Size, is_label: Bool }

// Returns the terms that a clause defines.
pub fn defined_in(text: Str) -> List<Text> {
  words = tokens.split(text)
  var found = List<Text>(), defined = Set<Size>()

  // In `"Fee", "Rate" or "Charge" means`, each is defined because the next one is.
  for it in reverse quotations(text, words) {
    if begins_with_defining_phrase(words[it.end..]) or defined.has(next_in_list(words, it.end)) {
      defined.add(it.start)
    }

    if it.is_label or defined.has(it.start) { found.push(it.term) }
  }

  if unquoted_term(text, words) is some(term) { found.push(term) }
  Set.of(found.reversed()).keys()
}

fn quotations(text: Str, words: [Token]) -> List<Quotation> {
  var found = List<Quotation>(), open_parentheses = 0
  for at, word in words {
    if word.text == "(" { open_parentheses += 1 }
    if word.text == ")" and open_parentheses > 0 { open_parentheses -= 1 }
    if is_apostrophe(words, at) { continue }
    size = quoted_size(words[at..]) else continue
    term = text[words[at + 1].start..words[at + size].end].trim_chars(punctuation)
    if term.is_empty() { continue }

    // A name in parentheses, as in (the "Supplier"), or at a clause's start needs no "means".
    is_label = (open_parentheses > 0 or at == 0) and tokens.is_capitalized(term)
    found.push(Quotation { term, start: at, end: at + size + 2, is_label })
  }

  found
}

// Whether this token is joined to the word before it, as in "O'Brien", and so opens no quotation.
fn is_apostrophe(words: [Token], at: Size) -> Bool {
  previous = words.get(at - 1) else return false
  words[at].text == "'" and previous.end == words[at].start and tokens.is_word(previous.text)
}

// If these tokens begin with a short phrase in quotation marks, returns how many are inside them.
fn quoted_size(words: [Token]) -> Size? {
  [opening, first, ..] = words else return none
  is_double = opening.text is "\"" | "“"
  if not (is_double or opening.text is "'" | "‘") or opening.end != first.start { return none }
  for at in 1..min(words.size, max_term_tokens + 2) {
    is_closing = if is_double { words[at].text is "\"" | "”" } else { is_single_quote(words[at..]) }
    if is_closing {
      return if at > 1 and words[at - 1].end == words[at].start { at - 1 } else { none }
    }
  }

  none
}

// Whether these tokens begin with a closing quotation mark, and not the apostrophe of "Buyer's".
fn is_single_quote(words: [Token]) -> Bool { words[0].text == "'" and words.get(1)?.text != "s" }

// Steps over a comma, an "and" or an "or".
fn next_in_list(words: [Token], start: Size) -> Size {
  var at = start
  if words.get(at)?.text == "," { at += 1 }
  if words.get(at)?.text is some("and" | "or") { at += 1 }
  at
}

fn begins_with_defining_phrase(words: [Token]) -> Bool {
  typed = words.first_items(max_phrase_tokens).map(word => "{word.text} ").join("")
  opening = typed.lower_ascii().replace("meanings", "meaning")
  defining_phrases.any(phrase => opening.strip_prefix(phrase)?.starts_with(" ") else false)
}

// The term in a clause that begins like `Business Day means`.
fn unquoted_term(text: Str, words: [Token]) -> Text? {
  size = try words.first_items(max_term_tokens + 1).find_where(word => not is_in_title(word.text))
  next = words.get(size + 1)?.text
  is_defined = (words[size].text == "means" and next != "of")
    or (words[size].text == "shall" and next == "mean")
  if not is_defined or not tokens.is_capitalized(words[0].text) or pronouns.has(words[0].text) {
    return none
  }

  term = text[..words[size - 1].end]
  if is_name(words[size - 1].text) and citations.find(term).is_empty() { term } else { none }
}

fn is_name(word: Str) -> Bool { tokens.is_capitalized(word) or word[0].is_digit() }

fn is_in_title(word: Str) -> Bool {
  is_name(word) or word is "of" | "and" | "in" | "-" | "&" | "'" | "s"
}

// ## Uses

// A way of writing a term.
data Spelling { term: Size, length: Size }

// The keys are tokens with a space after each.
pub type Glossary { spellings: Map<Text, Spelling> = Map(), beginnings: Set<Text> = Set() }

// Adds terms, and numbers them from `first`. A spelling that's already here keeps its term, and a
// term as it's defined, or in capitals, comes before another's plural.
pub fn Glossary.add(edit self, terms: [Text], first: Size = 0) {
  for at, term in terms { @add_spelling(term, first + at) }
  for at, term in terms { @add_spelling(unicode.upper(term), first + at) }
  for at, term in terms {
    for spelling in other_spellings(term) { @add_spelling(spelling, first + at) }
  }
}

pub fn Glossary.new() -> Glossary { Glossary {} }

fn Glossary.add_spelling(edit self, spelling: Str, term: Size) {
  var key = ""
  for token in tokens.split(spelling) {
    key.add("{token.text} ")
    @beginnings.add(key)
  }

  if not @spellings.has(key) {
    @spellings[key] = Spelling { term, length: spelling.char_count() }
  }
}

// A term's plural or singular, and how each is written to begin a sentence or in capitals.
fn other_spellings(term: Str) -> List<Text> {
  var forms = plurals_and_singulars(term)
  if term.cut_text(" of ") is (head, some(rest)) {
    forms.extend(plurals_and_singulars(head).map(form => "{form} of {rest}"))
  }

  [capitalize(term)] + forms.flat_map(form => [form, capitalize(form), unicode.upper(form)])
}

fn plurals_and_singulars(words: Str) -> List<Text> {
  var forms = List<Text>()
  for (singular, plural) in [("", "s"), ("s", "ses"), ("x", "xes"), ("h", "hes"), ("y", "ies")] {
    if words.strip_suffix(singular) is some(stem) { forms.push(stem + plural) }
    if words.strip_suffix(plural) is some(stem) and stem != "" { forms.push(stem + singular) }
  }

  forms
}

fn capitalize(text: Str) -> Text {
  first = unicode.first_graphemes(text, 1)
  unicode.upper(first) + text[first.size..]
}

// Returns the numbers of the terms that a text uses, each once.
pub fn Glossary.used_in(self, text: Str) -> List<Size> {
  words = tokens.split(text)
  var found = List<Match>(), key = ""
  for start in 0..words.size {
    key.clear()
    for end in start + 1..=words.size {
      key.add(words[end - 1].text)
      key.push(' ')
      if not @beginnings.has(key) { break }
      if @spellings.get(key) is some(it) {
        found.push(Match { term: it.term, start, end, length: it.length })
      }
    }
  }

  var used = overlaps.keep_longest(found, words.size).map(it => it.term).sorted()
  used.dedup()
  used
}
