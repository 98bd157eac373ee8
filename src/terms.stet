// Finds where defined terms are used.
import unicode
import ./overlaps { Match }
import ./tokens { Token }

// A term may be plural or singular on the word before one of these, as in "Changes in Law".
const prepositions: List<Text> = [" at ", " by ", " for ", " in ", " of ", " on ", " to "]

// Of a singular, and of its plural.
const endings: List<(Text, Text)> = [
  ("", "s"),
  ("s", "ses"),
  ("x", "xes"),
  ("h", "hes"),
  ("y", "ies"),
]

const ending_letters = ascii_set("eisyEISY")

// If terms share a spelling, it goes to the one whose form is first here.
type Form = as_defined | in_capitals | other

// A way of writing a term. Its other number is its plural or its singular.
data Spelling { term: Size, length: Size, form: Form, is_other_number: Bool }

// The keys are tokens with a space after each. Those of `beginnings` are just stems, so that a
// term's many plurals and singulars share them. They only say how far a search is worth going on.
pub type Glossary {
  terms: List<Text> = [],
  spellings: Map<Text, Spelling> = Map(),
  beginnings: Set<Text> = Set(),
}

pub fn Glossary.new(take terms: List<Text>) -> Glossary {
  // Two terms may share a plural, and which one gets it mustn't depend on the clauses' order.
  terms.sort()
  var glossary = Glossary {}
  for at, term in terms { glossary.add_spelling(term, at, :as_defined) }
  for at, term in terms { glossary.add_spelling(unicode.upper(term), at, :in_capitals) }
  for at, term in terms {
    glossary.add_spelling(capitalize(term), at, :other)
    for spelling in other_numbers(term) {
      glossary.add_spelling(spelling, at, :other, is_other_number: true)
    }
  }

  glossary.terms = terms
  glossary
}

fn Glossary.add_spelling(
  edit self,
  spelling: Str,
  term: Size,
  form: Form,
  is_other_number: Bool = false,
) {
  var key = "", beginning = ""
  for token in tokens.split(spelling) {
    add_token(edit key, edit beginning, token)
    if not @beginnings.has(beginning) { @beginnings.add(beginning) }
  }

  if not @spellings.has(key) {
    @spellings[key] = Spelling { term, length: spelling.char_count(), form, is_other_number }
  }
}

fn add_token(edit key: Text, edit beginning: Text, token: Token) {
  key.add(token.text)
  key.push(' ')
  beginning.add(token.text.trim_end_chars(ending_letters))
  beginning.push(' ')
}

// A term's plural or singular, and how each is written to begin a sentence or in capitals.
fn other_numbers(term: Str) -> List<Text> {
  var forms = plurals_and_singulars(term)
  for preposition in prepositions {
    (head, some(rest)) = (before_optional_s(term) else term).cut_text(preposition) else continue
    forms.extend(plurals_and_singulars(head).map(form => "{form}{preposition}{rest}"))
  }

  forms.flat_map(form => [form, capitalize(form), unicode.upper(form)])
}

fn plurals_and_singulars(words: Str) -> List<Text> {
  if before_optional_s(words) is some(singular) { return [copy singular] + plurals(singular) }
  plurals(words) + singulars(words)
}

// The "Product" of "Product(s)".
fn before_optional_s(words: Str) -> Str? {
  stem = (try words.strip_suffix("(s)")).trim_end()
  if stem == "" { none } else { stem }
}

fn plurals(words: Str) -> List<Text> {
  endings.filter_map(((singular, plural)) => words.strip_suffix(singular).map(it => it + plural))
}

fn singulars(words: Str) -> List<Text> {
  endings.filter_map(((singular, plural)) => {
    if words.strip_suffix(plural) is some(stem) and stem != "" { stem + singular } else { none }
  })
}

fn capitalize(text: Str) -> Text {
  first = unicode.first_graphemes(text, 1)
  unicode.upper(first) + text[first.size..]
}

// `rivals` are the terms of another glossary that this one took a spelling from.
pub data Use { term: Text, times: Size, rivals: List<Rival> }
pub data Rival { term: Text, is_other_number: Bool }

// Returns the terms that a text uses, each once and in order. The `former` glossaries only give the
// spellings that the others lack.
pub fn used_in(text: Str, glossaries: [read Glossary], former: [read Glossary] = []) -> List<Use> {
  words = tokens.split(text)
  all = glossaries + former
  var found = List<Match>(), names = List<Str>(), rivals = Map<Size, Entry>()
  var key = "", beginning = ""
  for start in 0..words.size {
    key.clear()
    beginning.clear()
    for end in start + 1..=words.size {
      add_token(edit key, edit beginning, words[end - 1])
      if not all.any(it => it.beginnings.has(beginning)) { break }
      if (look_up(glossaries, key) else look_up(former, key)) is some((best, rival)) {
        if rival is some(it) { rivals[names.size] = it }
        found.push(Match { term: names.size, start, end, length: best.spelling.length })
        names.push(best.name)
      }
    }
  }

  used = overlaps.keep_longest(found, words.size).map(it => it.term).sorted_by(at => names[at])
  used.chunks_by(at => names[at]).map(same => Use {
    term: names[same[0]],
    times: same.size,
    rivals: same.filter_map(at => rivals.get(at)
      .map(it => Rival { term: it.name, is_other_number: it.spelling.is_other_number })),
  })
}

data Entry { name: Str, spelling: Spelling }

// Returns what one glossary of all their terms would give, and any other term that lost to that.
fn look_up(glossaries: [read Glossary], key: Str) -> (Entry, Entry?)? {
  from glossaries

  var best: Entry? = none, rival: Entry? = none
  for glossary in glossaries {
    spelling = glossary.spellings.get(key) else continue
    entry = Entry { name: glossary.terms[spelling.term], spelling }
    if best is some(it) and (Int(it.spelling.form), it.name) <= (Int(spelling.form), entry.name) {
      if it.name != entry.name { rival = entry }
    } else {
      rival = replace(edit best, entry)
    }
  }

  (try best, rival)
}
