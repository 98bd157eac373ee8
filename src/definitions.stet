// Finds the terms that a clause's text defines. scopes.stet says where each definition counts.
import ./citations
import ./tokens { Token }

const max_term_tokens = 16
const max_phrase_tokens = 5
const max_words_before_means = 12

// Where a "means" is. Directly after a quotation, any form of it defines a term. Elsewhere, "mean",
// "will mean" and "means of" are too often ordinary words, so only "means" and "shall mean" do.
// With no quotation marks, only capitals show where the term ends, so those have to be in lower
// case.
table Position    | takes_any_form: Bool | takes_any_case: Bool {
  after_quotation | true                 | true
  later_on        | false                | true
  after_unquoted  | false                | false
}

const other_defining_phrases: List<Text> = [
  ":",
  "includes",
  "include",
  "shall include",
  "refers to",
  "refer to",
  "is defined",
  "are defined",
  "has the meaning",
  "have the meaning",
  "shall have the meaning",
  "has the same meaning",
  "have the same meaning",
  "shall have the same meaning",
]

const naming_phrases: List<Text> = ["called", "known as", "referred to as"]

const mentioning_phrases: List<Text> = [
  "definition of", "definitions of", "meaning of", "meanings of",
]

const punctuation = ascii_set(",.: ")  // which some styles put inside the quotation marks
const pronouns: List<Text> = ["It", "That", "This", "Which"]

// A phrase in quotation marks, which are the tokens `start` and the one before `end`.
data Quotation { term: Text, start: Size, end: Size, is_label: Bool }

// Whether a term is defined with "means" or "mean", or in any other way.
pub type Manner = with_means | otherwise

// Returns the terms that a clause defines, in order. One is `with_means` if it ever is.
pub fn find(text: Str) -> Map<Text, Manner> {
  words = tokens.split(text)
  var found = List<(Text, Manner)>(), defined = Map<Size, Manner>()

  // In `"Fee", "Rate" or "Charge" means`, each is defined because the next one is.
  for it in reverse quotations(text, words) {
    if (manner_after(words, it) else defined.get(next_in_list(words, it.end))) is some(manner) {
      defined[it.start] = manner
      found.push((it.term, manner))
    } else if it.is_label {
      found.push((it.term, :otherwise))
    }
  }

  if unquoted_term(text, words) is some(term) { found.push((term, :with_means)) }
  var manners = Map<Text, Manner>()
  for (term, manner) in reverse found {
    if manners.get(term) is not some(:with_means) { manners[term] = manner }
  }

  manners
}

// How the words after a quotation define it, if they do.
fn manner_after(words: [Token], quotation: Quotation) -> Manner? {
  rest = words[quotation.end..]
  if begins_with_means(rest, :after_quotation) { return :with_means }
  if later_means(words, quotation) is some(at) {
    return if leads_to_means(words[quotation.end..at]) { :with_means } else { :otherwise }
  }

  if begins_with_one_of(rest, other_defining_phrases) { :otherwise } else { none }
}

fn begins_with_means(words: [Token], position: Position) -> Bool {
  first = words.first()?.text else return false
  next = words.get(1)?.text else ""
  if position.reads(first, "means") {
    return position.takes_any_form or not position.reads(next, "of")
  }

  if position.reads(first, "mean") { return position.takes_any_form }
  position.reads(next, "mean")
    and (position.reads(first, "shall")
      or (position.takes_any_form and position.reads(first, "will")))
}

fn Position.reads(self, typed: Str, word: Str) -> Bool {
  if @takes_any_case { typed.equals_no_case_ascii(word) } else { typed == word }
}

// Whether a "means" is a quotation's own, given the tokens between them. It isn't in `(other than
// the "Fee") means`, or in `"Fee" includes tax paid by any means`.
fn leads_to_means(between: [Token]) -> Bool {
  if between is [only] and only.text == ":" { return true }
  var depth = 0
  for at, word in between {
    if word.text == "(" { depth += 1 }
    if word.text == ")" { depth -= 1 }
    if depth < 0 or (depth == 0 and begins_with_one_of(between[at..], other_defining_phrases)) {
      return false
    }
  }

  depth == 0
}

fn quotations(text: Str, words: [Token]) -> List<Quotation> {
  var found = List<Quotation>(), open_parentheses = 0, next_mention = -1
  for at, word in words {
    if word.text == "(" { open_parentheses += 1 }
    if word.text == ")" and open_parentheses > 0 { open_parentheses -= 1 }
    if is_apostrophe(words, at) { continue }
    size = quoted_size(words[at..]) else continue
    first = at + 1 + leading_articles(words[at + 1..])
    term = text[words[first].start..words[at + size].end].trim_chars(punctuation)
    if term.is_empty() { continue }

    end = at + size + 2
    is_mention = at == next_mention or ends_in_one_of(words[..at], mentioning_phrases)
    if is_mention { next_mention = next_in_list(words, end) }

    // As in (the "Supplier"), or at a clause's start, or after "known as".
    needs_no_means = (open_parentheses > 0 and not is_mention)
      or at == 0
      or ends_in_one_of(words[..at], naming_phrases)
    found.push(Quotation {
      term,
      start: at,
      end,
      is_label: needs_no_means and tokens.is_capitalized(term),
    })
  }

  found
}

// How many articles these tokens begin with, each before a capitalized word. "the An Post" has two.
fn leading_articles(words: [Token]) -> Size {
  var count = 0
  while words[count..] is [word, next, ..]
      and is_article(word.text)
      and tokens.is_capitalized(next.text) {
    count += 1
  }

  count
}

// A capital A may be a name, as in "A Shares".
fn is_article(word: Str) -> Bool { word == "a" or word.lower_ascii() is "the" | "this" | "an" }

// Whether these tokens end in one of the phrases, and then perhaps an article.
fn ends_in_one_of(words: [Token], phrases: [Text]) -> Bool {
  var last = words.last_items(max_phrase_tokens).map(word => word.text.lower_ascii())
  if last.last() is some(word) and is_article(word) { _ = last.pop() }
  ending = " {last.join(" ")}"
  phrases.any(phrase => ending.strip_suffix(phrase)?.ends_with(" ") else false)
}

// Where the "means" is, if a quotation goes on like `"Affiliate" of a party means`.
fn later_means(words: [Token], quotation: Quotation) -> Size? {
  has_full_stop = words[quotation.end - 2].text == "."  // Some styles put it inside the marks.
  if has_full_stop or not tokens.is_capitalized(quotation.term) { return none }
  var count = 0, is_in_word = false
  for at in quotation.end..words.size {
    if begins_with_means(words[at..], :later_on) { return at }
    if is_full_stop(words[at..]) or words[at].text == ";" or is_quotation_mark(words, at) { break }

    // Only a space ends a word, so "third-party" and "4.2(b)" are one each.
    if words[at - 1].end < words[at].start { is_in_word = false }
    if not is_in_word and tokens.is_word(words[at].text) {
      is_in_word = true
      count += 1
    }

    if count > max_words_before_means { break }
  }

  none
}

// Whether these tokens begin with a full stop, and not the point of "4.2".
fn is_full_stop(words: [Token]) -> Bool {
  is_point = words.get(1) is some(next) and next.start == words[0].end and next.text[0].is_digit()
  words[0].text == "." and not is_point
}

fn is_quotation_mark(words: [Token], at: Size) -> Bool {
  words[at].text is "\"" | "“" | "”" | "‘"
    or (not is_apostrophe(words, at) and quoted_size(words[at..]) is not none)
}

// Whether this token is joined to the word before it, as in "O'Brien", and so opens no quotation.
fn is_apostrophe(words: [Token], at: Size) -> Bool {
  previous = words.get(at - 1) else return false
  words[at].text == "'" and previous.end == words[at].start and tokens.is_word(previous.text)
}

// If these tokens begin with a short phrase in quotation marks, returns how many are inside them.
fn quoted_size(words: [Token]) -> Size? {
  [opening, first, ..] = words else return none
  is_double = opening.text is "\"" | "“"
  if not (is_double or opening.text is "'" | "‘") or opening.end != first.start { return none }
  for at in 1..min(words.size, leading_articles(words[1..]) + max_term_tokens + 2) {
    // In `"Tax", “Fee”`, the mark that closes Tax opens nothing.
    if opening.text == "\"" and words[at].text == "“" { return none }
    is_closing = if is_double { words[at].text is "\"" | "”" } else { is_single_quote(words[at..]) }
    if is_closing {
      return if at > 1 and words[at - 1].end == words[at].start { at - 1 } else { none }
    }
  }

  none
}

// Whether these tokens begin with a closing quotation mark, and not the apostrophe of "Buyer's".
fn is_single_quote(words: [Token]) -> Bool { words[0].text == "'" and words.get(1)?.text != "s" }

// Where a list's next quotation would open. An article may come before it, but not if that leaves
// just a comma before the last, as in `For goods marked "Fragile", the "Fee" means`.
fn next_in_list(words: [Token], start: Size) -> Size {
  at = after_separator(words, start)
  size = size_with_article(words[at..]) else return at
  rest = words[after_separator(words, at + size)..]
  goes_on = quoted_size(rest) is not none or size_with_article(rest) is not none
  if goes_on or words[at - 1].text is "and" | "or" { at + 1 } else { at }
}

// If these tokens begin like `the "Fee"`, returns how many that is.
fn size_with_article(words: [Token]) -> Size? {
  [article, _, first, ..] = words else return none
  if not is_article(article.text) or not tokens.is_capitalized(first.text) { return none }
  quoted_size(words[1..]).map(size => size + 3)
}

// Steps over a comma, an "and" or an "or".
fn after_separator(words: [Token], start: Size) -> Size {
  var at = start
  if words.get(at)?.text == "," { at += 1 }
  if words.get(at)?.text is some("and" | "or") { at += 1 }
  at
}

fn begins_with_one_of(words: [Token], phrases: [Text]) -> Bool {
  typed = words.first_items(max_phrase_tokens).map(word => "{word.text} ").join("")
  opening = typed.lower_ascii().replace("meanings", "meaning")
  phrases.any(phrase => opening.strip_prefix(phrase)?.starts_with(" ") else false)
}

// The term in a clause that begins like `Business Day means`.
fn unquoted_term(text: Str, words: [Token]) -> Text? {
  size = try words.first_items(max_term_tokens + 1).find_where(word => not is_in_title(word.text))
  is_defined = begins_with_means(words[size..], :after_unquoted)
  if not is_defined or not tokens.is_capitalized(words[0].text) or pronouns.has(words[0].text) {
    return none
  }

  term = text[..words[size - 1].end]
  if is_name(words[size - 1].text) and citations.find(term).citations.is_empty() {
    term
  } else {
    none
  }
}

fn is_name(word: Str) -> Bool { tokens.is_capitalized(word) or word[0].is_digit() }

fn is_in_title(word: Str) -> Bool {
  is_name(word) or word is "of" | "and" | "in" | "-" | "&" | "'" | "s"
}
