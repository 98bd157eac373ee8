// Splits a clause's text into words and single marks.
import unicode

// `start` and `end` are byte offsets in the clause's text.
pub data Token { text: Str, start: Size, end: Size }

fn is_word_char(c: Char) -> Bool { unicode.is_letter(c) or unicode.is_digit(c) }

pub fn split(text: Str) -> List<Token> {
  var found = List<Token>(), start = 0
  while start < text.size {
    rest = text[start..]
    (word, _) = unicode.split_prefix_where(rest, is_word_char)
    first = rest.chars.first() else panic("some text is left")
    end = start + if word.is_empty() { first.utf8_size() } else { word.size }
    if first != ' ' { found.push(Token { text: text[start..end], start, end }) }
    start = end
  }

  found
}

pub fn is_capitalized(word: Str) -> Bool { word.chars.first() is some(c) and unicode.is_upper(c) }

expect split("The Café’s fee: £1.50").map(token => token.text)
  == ["The", "Café", "’", "s", "fee", ":", "£", "1", ".", "50"]
