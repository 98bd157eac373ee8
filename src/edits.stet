// Applies a negotiator's edit to a contract.
import ./clauses { Clause, ClauseId, Span, find, span_of }
import ./numbers { Number }
import ./refusal { Refusal }

const max_clauses = 5_000
const max_contract_size = 2 << 20
const max_clauses_moved = 100_000  // in one edit, which may move a clause many times

// `delete` and `move` take a clause's sub-clauses with it.
pub type Step = put(number: Number, text: Text) | delete(Number) | move(from: Number, to: Number)

pub data Contract { clauses: List<Clause> = [], ids_used: Int = 0 }

// Returns the contract after these steps, each of which sees the result of those before it.
pub fn apply(before: Contract, steps: [Step]) -> Contract fails Refusal {
  var contract = before, moved = 0
  for step in steps {
    match step {
      :put(number, text) => contract.put(number, text)
      :delete(number) => _ = contract.remove(number)
      :move(from, to) => moved += contract.move(from, to)
    }

    if moved > max_clauses_moved {
      fail Refusal(:too_large, "an edit may move clauses {max_clauses_moved} times")
    }
  }

  if contract.clauses.sum(clause => clause.text.size) > max_contract_size {
    fail Refusal(:too_large, "a contract may have {max_contract_size} bytes of text")
  }

  contract
}

fn Contract.new_id(edit self) -> ClauseId {
  @ids_used += 1
  ClauseId(@ids_used)
}

fn Contract.put(edit self, number: Number, text: Str) {
  if find(@clauses, number) is some(at) {
    @clauses[at].text = text
    return
  }

  if @clauses.size >= max_clauses {
    fail Refusal(:too_large, "a contract may have {max_clauses} clauses")
  }

  id = @new_id()
  @clauses.insert(span_of(@clauses, number).start, Clause { id, number, text })
}

fn Contract.remove(edit self, number: Number) -> List<Clause> {
  Span { start, end } = span_of(@clauses, number)
  if start == end { fail Refusal(:missing, "there's no clause {number}") }
  removed = copy @clauses[start..end]
  @clauses.remove_range(start, end)
  removed
}

// Returns how many clauses it moved.
fn Contract.move(edit self, from: Number, to: Number) -> Size {
  var moving = @remove(from)
  place = span_of(@clauses, to)
  if not place.is_empty() { fail Refusal(:taken, "there's already a clause {to}") }
  for edit clause in moving {
    clause.number = clause.number.moved(from, to)
      else fail Refusal(:too_large, "clause {clause.number} would be nested too deeply")
  }

  count = moving.size
  later = @clauses.split_off(place.start)
  @clauses.append(moving)
  @clauses.append(later)
  count
}
