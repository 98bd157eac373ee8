// A contract's clauses. Every list of them is in the order of their numbers.
import ./numbers { Kind, Number }

// A clause keeps its id when it's renumbered or reworded, and no other clause ever gets it.
pub type ClauseId = distinct Int

pub data Clause { id: ClauseId, number: Number, text: Text }

// The positions from `start` up to `end`, which isn't included.
pub data Span { start: Size, end: Size } where start <= end

pub fn Span.is_empty(self) -> Bool { @start == @end }

// Both spans, and all that's between them.
pub fn Span.joined(self, other: Span) -> Span {
  Span { start: min(@start, other.start), end: max(@end, other.end) }
}

pub fn Span.positions(self) -> List<Size> { List.filled_by(@end - @start, i => Size(@start + i)) }

pub fn are_in_order(clauses: [Clause]) -> Bool {
  every i in 1..clauses.size { clauses[i - 1].number.key <= clauses[i].number.key }
}

// Where a clause and its sub-clauses are. If there are none, it's where they would go.
pub fn span_of(clauses: [Clause], number: Number) -> Span {
  claim result.end <= clauses.size
  claim if are_in_order(clauses) {
    every at, clause in clauses {
      number.covers(clause.number) == (result.start <= at < result.end)
    }
  }

  prove if are_in_order(clauses) {
    every j in 0..clauses.size {
      every i in 0..j { clauses[i].number.key <= clauses[j].number.key }
    }
  }

  // The clauses that it covers are together, so bisection finds them all.
  prove every a in clauses {
    every b in clauses {
      if number.covers(b.number) {
        number.key <= b.number.key
          and (not (number.key <= a.number.key <= b.number.key) or number.covers(a.number))
      }
    }
  } by {
    // A clause's key is a prefix of the keys that it covers.
    prefixes_are_together(number.key, a.number.key, b.number.key)
  }

  start = clauses.partition_point(clause => clause.number.key < number.key)
  count = clauses[start..].partition_point(clause => number.covers(clause.number))
  Span { start, end: start + count }
}

// The keys that begin with a prefix come straight after it, with no others among them.
proof fn prefixes_are_together(prefix: Str, a: Str, b: Str) {
  require b.starts_with(prefix)

  claim prefix <= b
  claim if prefix <= a <= b { a.starts_with(prefix) }
}

// The position of the clause that has exactly this number.
pub fn find(clauses: [Clause], number: Number) -> Size? {
  at = span_of(clauses, number).start
  if clauses.get(at)?.number.key == number.key { at } else { none }
}

// The kinds of schedule that either version of an edit has.
pub fn kinds_in(before: [Clause], after: [Clause]) -> List<Kind> {
  Kind.all.filter(kind => has_kind(before, kind) or has_kind(after, kind))
}

fn has_kind(version: [Clause], kind: Kind) -> Bool { version.any(it => it.number.kind() == kind) }

// A clause's parent is the nearest of the clauses that it's a sub-clause of.
pub data Parentage { id: ClauseId, parent: ClauseId? }

pub fn parentages(version: [Clause]) -> List<Parentage> {
  claim result.size == version.size
    and every at in 0..version.size { result[at].id == version[at].id }

  var found = List<Parentage>(), above = List<Size>()
  for at, clause in version {
    while above.last() is some(it) and not version[it].number.covers(clause.number) {
      _ = above.pop()
    }

    found.push(Parentage { id: clause.id, parent: above.last().map(it => version[it].id) })
    above.push(at)
  }

  found
}
