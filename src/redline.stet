// Shows changed words, as in `within [-thirty-]{+sixty+} days`.
import diff

const context_words = 8

// Shows every changed word, and shortens each long run of unchanged ones to its ends.
pub fn changed_words(before: Str, after: Str) -> Text {
  segments = diff.words(before, after)
  var shown = ""
  for at, segment in segments {
    text = escape(segment.text)
    shown.add(match segment.kind {
      :removed => "[-{text}-]"
      :added => "\{+{text}+}"
      :same | :collapsed => shorten(text, keeps_start: at > 0, keeps_end: at < segments.size - 1)
    })
  }

  shown
}

// Enough of a text to know it by.
pub fn opening_words(text: Str) -> Text {
  // It may be asked for a million times, so it reads just enough words to know if there are more.
  var end = 0
  for _ in 0..context_words + 3 {
    end = min(end + text.bytes[end..].find_or_end(' ') + 1, text.size)
  }

  shorten(escape(text[..end]), keeps_start: true, keeps_end: false)
}

// Without this, a clause could have text that passes for a mark.
fn escape(text: Str) -> Text {
  var escaped = text.replace("\\", "\\\\")
  for mark in ["[", "]", "\{", "}"] { escaped = escaped.replace(mark, "\\" + mark) }
  escaped
}

fn shorten(text: Str, keeps_start: Bool, keeps_end: Bool) -> Text {
  words = text.split(' ').list()

  // The word at an end that's kept is the rest of a changed one, or else is empty.
  start = words.first_items(if keeps_start { context_words + 1 } else { 0 })
  end = words.last_items(if keeps_end { context_words + 1 } else { 0 })
  if words.size <= start.size + end.size + 1 { text } else { (start + ["…"] + end).join(" ") }
}

expect changed_words("Pay in thirty days.", "Pay in sixty days.")
  == "Pay in [-thirty-]\{+sixty+} days."

expect changed_words("", "New.") == `{+New.+}`
expect changed_words("Old.", "") == "[-Old.-]"
expect changed_words(`a [-b-] \`, `a [-b-] \ {+c+}`) == `a \[-b-\] \\{+ \{+c+\}+}`

test "unchanged words that are far from a change are left out" {
  far = List.filled_by(20, i => "{i + 1}").join(" ")
  expect changed_words("{far} a {far} b {far}", "{far} x {far} y {far}")
    == `… 13 14 15 16 17 18 19 20 [-a-]{+x+} 1 2 3 4 5 6 7 8 … 13 14 15 16 17 18 19 20 `
      + `[-b-]{+y+} 1 2 3 4 5 6 7 8 …`
  expect opening_words(far) == "1 2 3 4 5 6 7 8 9 …"
}

test "opening words are cut short from the eleventh on" {
  words = List.filled_by(each(1..15), i => "{i + 1}é")
  expect opening_words(words.join(" "))
    == if words.size <= 10 { words.join(" ") } else { words[..9].join(" ") + " …" }
}
