// Splits a clause's text into words and single marks, and reads the words that a text begins with.
import unicode

// `start` and `end` are byte offsets in the clause's text. In `text`, an apostrophe or a hyphen is
// always the plain one, so that nothing that reads tokens can tell how it was typed.
pub data Token { text: Str, start: Size, end: Size }

pub fn is_word_char(c: Char) -> Bool { unicode.is_letter(c) or unicode.is_digit(c) }

table plain_mark(token: Str) -> Str {
  "’"                      => "'"
  "\u{2010}" or "\u{2011}" => "-"
  else                     => token
}

// A text with plain apostrophes and hyphens.
pub fn with_plain_marks(text: Str) -> Text {
  if text.bytes.is_ascii() { return text }
  var plain = ""
  for (at, c) in unicode.char_indices(text) { plain.add(plain_mark(text[at..at + c.utf8_size()])) }
  plain
}

pub fn split(text: Str) -> List<Token> {
  var found = List<Token>(), start = 0
  while start < text.size {
    if text[start] == ' ' {
      start += 1
      continue
    }

    rest = text[start..]
    (word, _) = unicode.split_prefix_where(rest, is_word_char)
    first = rest.chars.first() else panic("some text is left")
    end = start + if word.is_empty() { first.utf8_size() } else { word.size }
    found.push(Token { text: plain_mark(text[start..end]), start, end })
    start = end
  }

  found
}

pub fn is_word(token: Str) -> Bool { token.chars.first() is some(c) and is_word_char(c) }

pub fn is_capitalized(word: Str) -> Bool { word.chars.first() is some(c) and unicode.is_upper(c) }

// What follows these words, if a text begins with them in any case.
pub fn after_words(text: Str, words: Str) -> Str? {
  if text.first_bytes(words.size).equals_no_case_ascii(words) { text[words.size..] } else { none }
}

pub fn first_word(text: Str) -> Str { unicode.split_prefix_where(text, is_word_char).0 }

pub fn begins_with_word(text: Str, word: Str) -> Bool {
  text.starts_with(word) and not is_word(text[word.size..])
}

expect split("The Café’s fee: £1.50").map(token => token.text)
  == ["The", "Café", "'", "s", "fee", ":", "£", "1", ".", "50"]
