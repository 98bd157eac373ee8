// Parses requests. README.md describes them.
import unicode
import ./edits { Step }
import ./numbers { Number }
import ./refusal { Refusal }

pub const max_clause_size = 32 << 10
const max_name_size = 64

pub type Request =
  | read(contract: Text)
  | publish(contract: Text, version: Int, steps: List<Step>)
  | watch(contract: Text, number: Number)
  | unwatch(contract: Text, number: Number)
  | list_watches(contract: Text)
  | listen
  | acknowledge(notice: Int)

// A connection's first line has to be this. Returns the token.
pub fn parse_login(line: [u8]) -> Text fails Refusal {
  if line.utf8()?.words().list() is some(["LOGIN", token]) { return token }
  fail Refusal(:denied, "begin with LOGIN and your token")
}

// Whether this line begins an edit, whose steps follow on lines of their own.
pub fn begins_edit(line: [u8]) -> Bool { line.words().first() == "EDIT" }

// `body` is the lines between an EDIT and its COMMIT.
pub fn parse(line: [u8], body: [List<u8>]) -> Request fails Refusal {
  match line.utf8_lossy().words().list() {
    ["READ", contract] => :read(parse_name(contract))
    ["EDIT", contract, version] => {
      :publish(parse_name(contract), parse_count(version), parse_steps(body))
    }
    ["WATCH", contract, number] => :watch(parse_name(contract), parse_number(number))
    ["UNWATCH", contract, number] => :unwatch(parse_name(contract), parse_number(number))
    ["WATCHES", contract] => :list_watches(parse_name(contract))
    ["LISTEN"] => :listen
    ["ACK", notice] => :acknowledge(parse_count(notice))
    ["READ" | "EDIT" | "WATCH" | "UNWATCH" | "WATCHES" | "LISTEN" | "ACK", ..] => {
      fail Refusal(:bad, "that's the wrong number of arguments")
    }
    else => fail Refusal(:unknown, "there's no such command")
  }
}

fn parse_steps(body: [List<u8>]) -> List<Step> {
  if body.is_empty() { fail Refusal(:bad, "an edit needs at least one step") }
  var steps = List<Step>()
  for at, line in body {
    steps.push(parse_step(line) catch e { fail Refusal(e.code, "step {at + 1}: {e.detail}") })
  }

  steps
}

fn parse_step(line: [u8]) -> Step {
  words = unicode.words(line.utf8() else fail Refusal(:bad, "text has to be UTF-8"))
  match words {
    ["PUT", number, _, ..] => :put(parse_number(number), parse_text(words[2..]))
    ["DELETE", number] => :delete(parse_number(number))
    ["MOVE", from, to] => parse_move(parse_number(from), parse_number(to))
    else => fail Refusal(:bad, "a step is PUT number text, DELETE number or MOVE number number")
  }
}

fn parse_move(from: Number, to: Number) -> Step {
  if from.level() == to.level() { return :move(from, to) }
  fail Refusal(:bad, "a schedule moves to a schedule, a part to a part, and a clause to a clause")
}

// Texts that look the same have to be the same, or a use of a defined term could be hidden.
fn parse_text(words: [Str]) -> Text {
  text = unicode.nfc(words.join(" "))
  if text.size > max_clause_size {
    fail Refusal(:too_large, "a clause may have {max_clause_size} bytes of text")
  }

  for c in text.chars {
    if c.is_unsafe_to_print() or unicode.is_default_ignorable(c) {
      fail Refusal(:bad, "text can't have the invisible character U+{Int(c).hex(4).upper_ascii()}")
    }
  }

  text
}

fn parse_number(word: Str) -> Number {
  numbers.parse(word) else fail Refusal(
    :bad,
    "a clause's number looks like 4, 4.2(b), Schedule-2 or Annex-A/Part-1/4",
  )
}

fn parse_count(word: Str) -> Int {
  if word.to_int() is some(count) and count >= 0 { return count }
  fail Refusal(:bad, "that needs a whole number")
}

fn parse_name(word: Str) -> Text {
  is_plain = word.bytes.all(c => c is 'a'..='z' | '0'..='9' | '-' | '_' | '.')
  if is_plain and word.size <= max_name_size { return word }
  fail Refusal(:bad, "a contract's name is up to {max_name_size} of a-z, 0-9, '-', '_' and '.'")
}
