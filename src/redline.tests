import random { Rng }

// Words that could pass for marks are among them.
const vocabulary: List<Text> = ["pay", "rent", "now,", "30", "[-", "-]", `{+x+}`, `\`, "café"]

fn any_text(edit rng: Rng, word_count: Int) -> Text {
  var words = List<Str>()
  for _ in 0..word_count { words.push(vocabulary[rng.below(vocabulary.size)]) }
  words.join(" ")
}

// Reads changed words as a client would, and returns the old text and the new one.
fn read_back(shown: Str) -> (Text, Text) {
  var before = "", after = "", rest = shown, is_removed = false, is_added = false
  while rest.chars.first() is some(first) {
    if rest.starts_with("[-") or rest.starts_with("-]") {
      is_removed = first == '['
      rest = rest[2..]
    } else if rest.starts_with(`{+`) or rest.starts_with(`+}`) {
      is_added = first != '+'
      rest = rest[2..]
    } else {
      if first == '\\' { rest = rest[1..] }
      c = rest.chars.first() else panic("a backslash comes before a character")
      if not is_added { before.push_char(c) }
      if not is_removed { after.push_char(c) }
      rest = rest[c.utf8_size()..]
    }
  }

  (before, after)
}

// Whether a text is these pieces in order, with anything between them.
fn is_shortened_to(text: Str, shortened: Str) -> Bool {
  pieces = shortened.split_text("…").map(piece => piece.trim())
  var rest = text
  for piece in pieces { rest = rest.cut_text(piece).1 else return false }
  text.starts_with(pieces[0]) and text.ends_with(pieces[pieces.size - 1])
}

test "the changed words of a short clause give back both of its texts" (seed: u64) {
  var rng = random.new(seed)
  before = any_text(edit rng, rng.below(context_words))
  after = any_text(edit rng, rng.below(context_words))

  // A notice shows the opening words of a text that's the same.
  shown = if before == after { opening_words(after) } else { changed_words(before, after) }
  expect read_back(shown) == (before, after)
}

test "in a long clause, only words that are in both texts are left out" (seed: u64) {
  var rng = random.new(seed), before = "start", after = "start"
  for _ in 0..3 {
    same = any_text(edit rng, rng.below(40) + 1)
    before.add(" {same} {any_text(edit rng, rng.below(3) + 1)}")
    after.add(" {same} {any_text(edit rng, rng.below(30) + 1)}")
  }

  (shown_before, shown_after) = read_back(changed_words(before, after))
  expect is_shortened_to(before, shown_before) and is_shortened_to(after, shown_after)
  expect before.size - shown_before.size == after.size - shown_after.size
}
