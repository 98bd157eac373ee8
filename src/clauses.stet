// A contract's clauses. Every list of them is in the order of their numbers.
import ./numbers { Number }

// A clause keeps its id when it's renumbered or reworded, and no other clause ever gets it.
pub type ClauseId = distinct Int

pub data Clause { id: ClauseId, number: Number, text: Text }

// The positions from `start` up to `end`, which isn't included.
pub data Span { start: Size, end: Size } where start <= end

pub fn Span.is_empty(self) -> Bool { @start == @end }

pub fn Span.positions(self) -> List<Size> { List.filled_by(@end - @start, i => Size(@start + i)) }

// Where a clause and its sub-clauses are. If there are none, it's where they would go.
pub fn span_of(clauses: [Clause], number: Number) -> Span {
  start = clauses.partition_point(clause => clause.number.key < number.key)
  count = clauses[start..].partition_point(clause => number.covers(clause.number))
  Span { start, end: start + count }
}

// The position of the clause that has exactly this number.
pub fn find(clauses: [Clause], number: Number) -> Size? {
  at = span_of(clauses, number).start
  if clauses.get(at)?.number.key == number.key { at } else { none }
}

// A clause's parent is the nearest of the clauses that it's a sub-clause of.
pub data Place { id: ClauseId, parent: ClauseId? }

pub fn places(version: [Clause]) -> List<Place> {
  claim result.size == version.size
    and every at in 0..version.size { result[at].id == version[at].id }

  var found = List<Place>(), above = List<Size>()
  for at, clause in version {
    while above.last() is some(it) and not version[it].number.covers(clause.number) {
      _ = above.pop()
    }

    found.push(Place { id: clause.id, parent: above.last().map(it => version[it].id) })
    above.push(at)
  }

  found
}
