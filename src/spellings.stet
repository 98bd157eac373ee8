// Knows each way of writing a defined term: in capitals, plural or singular. uses.stet decides
// which terms those are uses of.
import unicode
import ./tokens { Token }

// A term may be plural or singular on the word before one of these, as in "Changes in Law".
const prepositions: List<Text> = [" at ", " by ", " for ", " in ", " of ", " on ", " to "]

// Of a singular, and of its plural.
const endings: List<(Text, Text)> = [
  ("", "s"),
  ("s", "ses"),
  ("x", "xes"),
  ("h", "hes"),
  ("y", "ies"),
]

const ending_letters = ascii_set("eisyEISY")

// A term, and whether one of the definitions in its glossary has "means" or "mean".
pub data Term { name: Text, has_means: Bool }

pub type Form = as_defined | in_capitals | other

// A way of writing a term. Its other number is its plural or its singular.
data Spelling { term: Size, length: Size, form: Form, is_other_number: Bool }

// Some tokens in a row, with a space after each. `beginning` has just their stems, so that a term's
// many plurals and singulars share it. That only says how far a search is worth going on.
pub type Phrase { key: Text = "", beginning: Text = "" }

pub fn Phrase.new() -> Phrase { Phrase {} }

pub fn Phrase.add(edit self, token: Token) {
  @key.add(token.text)
  @key.push(' ')
  @beginning.add(token.text.trim_end_chars(ending_letters))
  @beginning.push(' ')
}

pub fn Phrase.clear(edit self) {
  @key.clear()
  @beginning.clear()
}

// The terms of one scope, and their spellings.
pub type Glossary {
  terms: List<Term> = [],
  spellings: Map<Text, Spelling> = Map(),
  beginnings: Set<Text> = Set(),
}

// A spelling goes to the first term that's added with it, so they're added in `Entry.rank`'s order.
pub fn Glossary.new(take terms: List<Term>) -> Glossary {
  terms.sort_by(term => term.name[..])
  var glossary = Glossary {}
  for at, term in terms { glossary.add_spelling(term.name, at, :as_defined) }
  for at, term in terms {
    glossary.add_spelling(unicode.upper(term.name), at, :in_capitals)
  }

  for at, term in terms {
    glossary.add_spelling(capitalize(term.name), at, :other)
    for spelling in other_numbers(term.name) {
      glossary.add_spelling(spelling, at, :other, is_other_number: true)
    }
  }

  glossary.terms = terms
  glossary
}

fn Glossary.add_spelling(
  edit self,
  spelling: Str,
  term: Size,
  form: Form,
  is_other_number: Bool = false,
) {
  var phrase = Phrase()
  for token in tokens.split(spelling) {
    phrase.add(token)
    if not @beginnings.has(phrase.beginning) { @beginnings.add(phrase.beginning) }
  }

  if not @spellings.has(phrase.key) {
    @spellings[phrase.key] = Spelling { term, length: spelling.char_count(), form, is_other_number }
  }
}

// Whether a spelling may be this phrase, or begin with it.
pub fn Glossary.may_have(self, phrase: Phrase) -> Bool { @beginnings.has(phrase.beginning) }

// A term, and how a phrase spells it. `length` is in characters.
pub data Entry { term: read Term, length: Size, form: Form, is_other_number: Bool }

// Of two terms that share a spelling, the lower rank is the closer match. It mustn't depend on the
// clauses' order.
pub fn Entry.rank(self) -> (Int, Str) { (Int(@form), @term.name) }

// The closest match of all the terms that are spelled so.
pub fn Glossary.look_up(self, phrase: Phrase) -> Entry? {
  from self

  Spelling { term, length, form, is_other_number } = try @spellings.get(phrase.key)
  Entry { term: @terms[term], length, form, is_other_number }
}

// The terms that count for a clause: the whole contract's, and those local to its schedule.
pub data Vocabulary { common: read Glossary?, local: read Glossary? = none }

pub fn Vocabulary.may_have(self, phrase: Phrase) -> Bool {
  (@common is some(common) and common.may_have(phrase))
    or (@local is some(local) and local.may_have(phrase))
}

// ## Plurals and singulars

// A term's plural or singular, and how each is written to begin a sentence or in capitals.
fn other_numbers(term: Str) -> List<Text> {
  var forms = plurals_and_singulars(term)
  for preposition in prepositions {
    (head, some(rest)) = (before_optional_s(term) else term).cut_text(preposition) else continue
    forms.extend(plurals_and_singulars(head).map(form => "{form}{preposition}{rest}"))
  }

  forms.flat_map(form => [form, capitalize(form), unicode.upper(form)])
}

fn plurals_and_singulars(words: Str) -> List<Text> {
  if before_optional_s(words) is some(singular) { return [copy singular] + plurals(singular) }
  plurals(words) + singulars(words)
}

// The "Product" of "Product(s)".
fn before_optional_s(words: Str) -> Str? {
  stem = (try words.strip_suffix("(s)")).trim_end()
  if stem == "" { none } else { stem }
}

fn plurals(words: Str) -> List<Text> {
  endings.filter_map(((singular, plural)) => words.strip_suffix(singular).map(it => it + plural))
}

fn singulars(words: Str) -> List<Text> {
  endings.filter_map(((singular, plural)) => {
    if words.strip_suffix(plural) is some(stem) and stem != "" { stem + singular } else { none }
  })
}

fn capitalize(text: Str) -> Text {
  first = unicode.first_graphemes(text, 1)
  unicode.upper(first) + text[first.size..]
}
