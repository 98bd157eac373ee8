// Short ways for tests to write contracts and edits.
import ./changes { Comparison }
import ./clauses
import ./edits { Contract, Step }
import ./numbers { Number }
import ./outline

pub fn number(text: Str) -> Number { numbers.parse(text) else panic("not a number") }

pub fn put(at: Str, text: Str) -> Step { :put(number(at), text) }

pub fn delete(at: Str) -> Step { :delete(number(at)) }

pub fn move(from: Str, to: Str) -> Step { :move(number(from), number(to)) }

// Each line is a clause's number and its text.
pub fn contract(lines: [Str]) -> Contract {
  edits.apply(Contract {}, lines.map(line => put(line.cut(' ').0, line.cut(' ').1 else "")))
}

pub fn compare(before: Contract, steps: [Step]) -> Comparison {
  after = edits.apply(before, steps)
  kinds = clauses.kinds_in(before.clauses, after.clauses)
  changes.compare(outline.of(before.clauses, kinds), outline.of(after.clauses, kinds))
}

// The labels of a list that runs on past z: a to z, aa to zz, aaa and so on.
pub fn letters(count: Int) -> List<Text> {
  List.filled_by(count, i => "abcdefghijklmnopqrstuvwxyz"[i % 26..i % 26 + 1].repeat(i / 26 + 1))
}
