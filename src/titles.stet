// Recognizes the titles of statutes and agreements. One reader goes through a title's words, and
// each kind of title has a rule for what a word is to it.
import ./tokens { Token, begins_with_word, is_capitalized }

const max_title_size = 200
const statutes: List<Text> = ["Act", "Code", "Directive", "GDPR", "Regulation", "Regulations"]
const closing_marks = ascii_set(",.;:)")
const title_marks = ascii_set(",()")

// What a word is to a title that has come as far as it.
type Role = inside | last | outside

// The position of a title's last word, if these words begin with one.
fn read_title<T>(words: [T], role: fn(Size) -> Role) -> Size? {
  for at in 0..words.size {
    match role(at) {
      :inside => {}
      :last => return at
      :outside => break
    }
  }

  none
}

// Whether a text begins with the name of a statute or another agreement.
pub fn is_another_document(name: Str) -> Bool {
  if name.strip_prefix("the ") is some(title) {
    words = title.first_bytes(max_title_size).split(' ').list()
    if read_title(words, at => in_another_agreement(words, at)) is not none { return true }
    if read_title(words, at => in_an_act(words, at)) is not none { return true }
  }

  pieces = tokens.split(name.trim_prefix("the ").first_bytes(max_title_size))
  read_title(pieces, at => in_a_statute(pieces[at].text)) is not none
}

// How long the "Services Agreement" of "this Services Agreement" is. The title can't have a token
// that `begins_a_reference`, as the "Annex" of "this Annex A Agreement" does.
pub fn own_title_size(text: Str, begins_a_reference: fn(Token) -> Bool) -> Size? {
  pieces = tokens.split(text.first_bytes(max_title_size))
  last = try read_title(pieces, at => match in_this_agreement(pieces[at].text) {
    :inside if begins_a_reference(pieces[at]) => :outside
    role => role
  })

  pieces[last].end
}

pub fn is_agreement(word: Str) -> Bool { word.lower_ascii() is "agreement" | "contract" }

// ## The kinds of title

// As in "this Sub-Licence Agreement". The "this" has already said whose it is, so it's the only
// title whose last word may be in any case.
fn in_this_agreement(token: Str) -> Role {
  if is_agreement(token) { return :last }
  if is_capitalized(token) or token == "-" { :inside } else { :outside }
}

// As in "the Escrow Agreement", and not "the Agreement" or "the Total Contract Price".
fn in_another_agreement(words: [Str], at: Size) -> Role {
  word = words[at]
  is_closed = word.trim_end_chars(closing_marks) != word
  is_last = is_closed or not is_capitalized(words.get(at + 1) else "")
  if is_last and (begins_with_word(word, "Agreement") or begins_with_word(word, "Contract")) {
    return if at > 0 and is_capitalized(words[at - 1]) { :last } else { :outside }
  }

  is_in_title = is_capitalized(word) or (at > 0 and word is "and" | "of" | "&")
  if is_in_title and not is_closed { :inside } else { :outside }
}

// As in "the Bankruptcy Code" or "Regulation 5".
fn in_a_statute(token: Str) -> Role {
  if statutes.has(token) { return :last }
  if token is "Agreement" | "Contract" { return :outside }
  if is_capitalized(token) or token is "and" | "of" | "(" | ")" { :inside } else { :outside }
}

// As in "the Copyright, Designs and Patents Act". Only an Act's title may have so much in it, since
// "Code" also ends phrases such as "the Supplier's Source Code".
fn in_an_act(words: [Str], at: Size) -> Role {
  word = words[at]
  next = words.get(at + 1) else ""
  if begins_with_word(word, "Act") {
    is_act_of_god = next == "of" and begins_with_word(words.get(at + 2) else "", "God")
    return if is_act_of_god { :outside } else { :last }
  }

  if word is "and" | "at" | "of" | "with" | "&" | "etc." { return :inside }
  name = word.trim_chars(title_marks)
  is_ours = name == "Agreement" or (name == "Contract" and next != "Terms")
  is_closed = name.trim_end_chars(closing_marks) != name
  is_in_title = is_capitalized(name) or name.to_u64() is not none
  if is_in_title and not is_ours and not is_closed { :inside } else { :outside }
}
