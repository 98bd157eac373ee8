// Finds the items that are written inside a clause's text, as in "Pay (a) fees and (b) tax".
// Clauses are named here by their positions.
import ./citations
import ./clauses { Clause }
import ./tokens

// The words that a number may end in.
const number_words: List<Text> = [
  "zero", "one", "two", "three", "four", "five", "six", "seven", "eight", "nine", "ten", "eleven",
  "twelve", "thirteen", "fourteen", "fifteen", "sixteen", "seventeen", "eighteen", "nineteen",
  "twenty", "thirty", "forty", "fifty", "sixty", "seventy", "eighty", "ninety", "dozen", "hundred",
  "thousand", "million", "billion",
]

const max_number_word_size = 16  // with a space after it, and a character before

// In "(a) sue under clause 4(a), or (b) leave", the (b) may go on with either list.
pub type Certainty = certain | doubtful

// An item's label in a clause's text, and where it's first written with that certainty.
data Label { certainty: Certainty, start: Size }

// One version's items, by their clause and their label.
pub type Index { labels: Map<(Size, Text), Label> }

pub fn Index.new(clauses: [Clause]) -> Index {
  var labels = Map<(Size, Text), Label>()
  for at, clause in clauses {
    for name, label in labels_in(clause.text) { labels[(at, name)] = label }
  }

  Index { labels }
}

// Whether a clause's text has each of these labels, at least as certain as `needed`, and before any
// offset that's given.
pub fn Index.has(self, at: Size, labels: [Text], needed: Certainty, before: Size? = none) -> Bool {
  labels.all(label => {
    @labels.get((at, label)) is some(it)
      and (it.certainty is :certain or needed is :doubtful)
      and (before is not some(end) or it.start < end)
  })
}

// The labels such as "(b)" in a text, but not one that's joined to a word or a number, as those in
// "day(s)" and "4(b)(i)" are, that's only cited, as in "clause 4(a) and (b)", or that's the figure
// in "one (1)".
fn labels_in(text: Str) -> Map<Text, Label> {
  if not text.has('(') { return Map() }
  cited = citations.find_all(text)
  var found = Map<Text, Label>(), is_joined = false, start = 0
  for at, piece in text.split('(').list() {
    (label, rest) = piece.cut(')')
    if at > 0
        and rest is some(words)
        and not is_joined
        and not is_figure(label, text[..start - 1]) {
      if cited.get(cited.partition_point(it => it.end < start)) is some(it) and it.start < start {
        may_be_both =
          not it.number.is_relative() and not found.is_empty() and words.starts_with(" ")
        if may_be_both {
          _ = found.get_or_insert("({label})", Label { certainty: :doubtful, start })
        }
      } else if found.get("({label})")?.certainty != :certain {
        found["({label})"] = Label { certainty: :certain, start }
      }
    }

    start += piece.size + 1
    if rest != "" {
      is_joined = piece.chars.last() is some(c) and tokens.is_word_char(c)
    }
  }

  found
}

// Whether a label is digits, and the text before its parenthesis ends in a number in words.
fn is_figure(label: Str, before: Str) -> Bool {
  label.bytes.all(c => c.is_digit())
    and tokens.split(before.last_bytes(max_number_word_size)).last() is some(word)
    and number_words.has(word.text.lower_ascii())
}
