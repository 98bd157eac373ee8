// Short ways for tests to write contracts and edits, and to see what a clause relies on.
import ./changes { Comparison }
import ./clauses
import ./edits { Contract, Step }
import ./numbers { Kind, Number }
import ./outline { Link, Outline }

pub fn number(text: Str) -> Number { numbers.parse(text) else panic("not a number") }

pub fn put(at: Str, text: Str) -> Step { :put(number(at), text) }

pub fn delete(at: Str) -> Step { :delete(number(at)) }

pub fn move(from: Str, to: Str) -> Step { :move(number(from), number(to)) }

// Each line is a clause's number and its text.
pub fn contract(lines: [Str]) -> Contract {
  edits.apply(Contract {}, lines.map(line => put(line.cut(' ').0, line.cut(' ').1 else "")))
}

pub fn compare(before: Contract, steps: [Step]) -> Comparison {
  after = edits.apply(before, steps)
  kinds = clauses.kinds_in(before.clauses, after.clauses)
  changes.compare(outline.of(before.clauses, kinds), outline.of(after.clauses, kinds))
}

// The labels of a list that runs on past z: a to z, aa to zz, aaa and so on.
pub fn letters(count: Int) -> List<Text> {
  List.filled_by(count, i => "abcdefghijklmnopqrstuvwxyz"[i % 26..i % 26 + 1].repeat(i / 26 + 1))
}

// ## What a clause relies on

pub fn outline_of(lines: [Str]) -> Outline { outline.of(contract(lines).clauses, Kind.all) }

// One clause of a contract, as the broker reads it.
pub data ReadClause { version: Outline, at: Size }

pub fn read_clause(lines: [Str], wanted: Str) -> ReadClause {
  version = outline_of(lines)
  at = version.clauses.find_where(it => it.number.text() == wanted) else panic("it was put")
  ReadClause { version, at }
}

pub fn ReadClause.links(self) -> [Link] { @version.readings[@at].links }

pub fn ReadClause.citations(self) -> List<Link> { @links().filter(it => it.reason is :cites(_)) }

pub fn ReadClause.broken(self) -> List<Text> {
  @version.readings[@at].broken.map(it => copy it.name)
}

pub fn ReadClause.number_at(self, position: Size) -> Text {
  @version.clauses[position].number.text()
}

// The terms that a clause uses, each with the clauses that it leads to.
pub fn term_links(lines: [Str], number: Str) -> List<Text> {
  user = read_clause(lines, number)
  targets = user.links().filter(it => it.reason is :uses_term(_)).flat_map(it => it.targets)
  targets.map(at => "{user.version.reason(user.at, at)}: {user.number_at(at)}")
}

fn read_last(lines: [Str]) -> ReadClause {
  ReadClause { version: outline_of(lines), at: lines.size - 1 }
}

// What the last of these clauses relies on, as "reason: numbers".
pub fn links_of_last(lines: [Str]) -> List<Text> {
  last = read_last(lines)
  last.links().filter(link => not link.targets.is_empty()).map(link => {
    numbers = link.targets.map(at => last.number_at(at))
    "{link.reason}: {numbers.join(" ")}{link.item?.label else ""}"
  })
}

pub fn broken_in_last(lines: [Str]) -> List<Text> { read_last(lines).broken() }

// What 4(j) cites if it has this text, beside these clauses. A missing number has a "!".
pub fn cited_from_4j(text: Str, others: [Str]) -> Text {
  clause = read_clause(others + ["4(j) {text}"], "4(j)")
  cited = Set.of(clause.citations().flat_map(it => it.targets)).keys()
  (cited.map(at => clause.number_at(at)) + clause.broken().map(name => "!{name}")).join(" ")
}
