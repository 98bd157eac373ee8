// Applies a negotiator's edit to a contract.
import ./clauses { Clause, ClauseId, Span, find, span_of }
import ./numbers { Number }
import ./outline
import ./refusal { Refusal }

const max_clauses = 5_000
const max_contract_size = 2 << 20
const max_clauses_moved = 100_000  // in one edit, which may move a clause many times

// `delete` and `move` take a clause's sub-clauses with it.
pub type Step = put(number: Number, text: Text) | delete(Number) | move(from: Number, to: Number)

pub data Contract { clauses: List<Clause> = [], ids_used: Int = 0 }

// Returns the contract after these steps, each of which sees the result of those before it.
pub fn apply(before: Contract, steps: [Step]) -> Contract fails Refusal {
  var contract = before, moved = 0, written = Set<ClauseId>()
  for step in steps {
    match step {
      :put(number, text) => written.add(contract.put(number, text))
      :delete(number) => written.extend(contract.remove(number).map(clause => clause.id))
      :move(from, to) => moved += contract.move(from, to)
    }

    if moved > max_clauses_moved {
      fail Refusal(:too_large, "an edit may move clauses {max_clauses_moved} times")
    }
  }

  if contract.clauses.sum(clause => clause.text.size) > max_contract_size {
    fail Refusal(:too_large, "a contract may have {max_contract_size} bytes of text")
  }

  contract.follow_texts(before, written)
  contract
}

// A negotiator may renumber without MOVE, by putting each text under its new number. So where
// wording that was written over or deleted turns up in a clause that was put, the id follows it.
fn Contract.follow_texts(edit self, before: Contract, written: Set<ClauseId>) {
  old_ids = ids_by_wording(before.clauses, written)
  var renamed = Map<ClauseId, ClauseId>()
  for wording, ids in ids_by_wording(@clauses, written) {
    originals = old_ids.get(wording) else continue

    // Several clauses may say "Not used.", and they can only be paired if there are as many as
    // before.
    if originals.size != ids.size { continue }
    have_stayed = Set.of(ids) == Set.of(originals)
    for at, id in ids {
      renamed[id] = if have_stayed { id } else { originals[at] }
    }
  }

  claimed = Set.of(renamed.values())
  for at in 0..@clauses.size {
    id = @clauses[at].id
    @clauses[at].id = renamed.get(id) else if claimed.has(id) { @new_id() } else { id }
  }
}

fn ids_by_wording(version: [Clause], among: Set<ClauseId>) -> Map<Text, List<ClauseId>> {
  var found = Map<Text, List<ClauseId>>()
  for clause in version {
    if among.has(clause.id) {
      found.get_or_insert(outline.wording(clause.text), []).push(clause.id)
    }
  }

  found
}

fn Contract.new_id(edit self) -> ClauseId {
  @ids_used += 1
  ClauseId(@ids_used)
}

fn Contract.put(edit self, number: Number, text: Str) -> ClauseId {
  if find(@clauses, number) is some(at) {
    @clauses[at].text = text
    return @clauses[at].id
  }

  if @clauses.size >= max_clauses {
    fail Refusal(:too_large, "a contract may have {max_clauses} clauses")
  }

  id = @new_id()
  @clauses.insert(span_of(@clauses, number).start, Clause { id, number, text })
  id
}

fn Contract.remove(edit self, number: Number) -> List<Clause> {
  Span { start, end } = span_of(@clauses, number)
  if start == end { fail Refusal(:missing, "there's no clause {number}") }
  removed = copy @clauses[start..end]
  @clauses.remove_range(start, end)
  removed
}

// Returns how many clauses it moved.
fn Contract.move(edit self, from: Number, to: Number) -> Size {
  var moving = @remove(from)
  place = span_of(@clauses, to)
  if not place.is_empty() { fail Refusal(:taken, "there's already a clause {to}") }
  for edit clause in moving {
    clause.number = clause.number.moved(from, to)
      else fail Refusal(:too_large, "clause {clause.number} would be nested too deeply")
  }

  count = moving.size
  later = @clauses.split_off(place.start)
  @clauses.append(moving)
  @clauses.append(later)
  count
}
