// Applies a negotiator's edit to a contract.
import ./clauses { Clause, ClauseId, Span, find, span_of }
import ./numbers { Number }
import ./pairing { Edited }
import ./refusal { Refusal }

const max_clauses = 5_000
const max_contract_size = 2 << 20
const max_move_count = 100_000  // in one edit, which may move a clause many times

// `delete` and `move` take a clause's sub-clauses with it.
pub type Step = put(number: Number, text: Text) | delete(Number) | move(from: Number, to: Number)

pub data Contract { clauses: List<Clause> = [], ids_used: Int = 0 }

// No two clauses have the same id, and the next new one won't either.
pub spec fn Contract.has_sound_ids(self) -> Bool {
  every clause in @clauses { Int(clause.id) <= @ids_used } and every i in 0..@clauses.size {
    every j in 0..i { @clauses[i].id != @clauses[j].id }
  }
}

// Each id is that of an earlier clause, or else has never been used.
pub spec fn Contract.follows(self, earlier: Contract) -> Bool {
  @ids_used >= earlier.ids_used and every clause in @clauses {
    Int(clause.id) > earlier.ids_used or earlier.clauses.any(it => it.id == clause.id)
  }
}

pub spec fn Contract.keeps_all_of(self, earlier: Contract) -> Bool {
  every was in earlier.clauses { @clauses.any(it => it.id == was.id and it.text == was.text) }
}

// Returns the contract after these steps, each of which sees the result of those before it.
pub fn apply(before: Contract, steps: [Step]) -> Contract fails Refusal {
  claim if succeeds and before.has_sound_ids() { result.has_sound_ids() }

  // The id of a clause that was removed earlier never comes back.
  claim if succeeds { result.follows(before) }

  // MOVE alone loses no clause and changes no text, so it ends no watch.
  claim if succeeds and steps.all(step => step is :move(_, _)) { result.keeps_all_of(before) }

  var contract = before, move_count = 0, edited = Edited {}
  for step in steps {
    invariant if steps.all(it => it is :move(_, _)) {
      contract.keeps_all_of(before) and edited.written.is_empty()
    }

    match step {
      :put(number, text) => edited.written.add(contract.put(number, text))
      :delete(number) => edited.written.extend(contract.remove(number).map(clause => clause.id))
      :move(from, to) => {
        if find(contract.clauses, from) is some(at) {
          edited.named_by_move.add(contract.clauses[at].id)
        }

        move_count += contract.move(from, to, edit edited.moved_without_parent)
      }
    }

    if move_count > max_move_count {
      fail Refusal(:too_large, "an edit may move clauses {max_move_count} times")
    }
  }

  if contract.clauses.sum(clause => clause.text.size) > max_contract_size {
    fail Refusal(:too_large, "a contract may have {max_contract_size} bytes of text")
  }

  edited.named_by_move =
    edited.named_by_move.intersection(before.ids()).intersection(contract.ids())
  contract.follow_texts(before, edited)
  contract
}

fn Contract.ids(self) -> Set<ClauseId> { Set.of(@clauses.map(clause => clause.id)) }

// Where wording that was written over or deleted turns up under another number, the id follows it,
// unless a MOVE has said which clause is which.
fn Contract.follow_texts(edit self, before: Contract, edited: Edited) {
  proved require @follows(before)

  claim if before.has_sound_ids() and (old self).has_sound_ids() { @has_sound_ids() }
  claim @follows(before)
  claim if edited.written.is_empty() { @keeps_all_of(old self) }
  claim every at, clause in old @clauses {
    not edited.named_by_move.has(clause.id) or @clauses.get(at) == clause
  }

  paired = pairing.of(before.clauses, @clauses, edited)
  spec was = self
  for at in 0..@clauses.size {
    invariant every i in 0..at {
      if paired.id_for(was.clauses[i].id) is some(id) {
        @clauses[i].id == id
      } else {
        was.ids_used < Int(@clauses[i].id) <= @ids_used
      }
    }

    invariant if before.has_sound_ids() and was.has_sound_ids() {
      every i in 0..at {
        every j in 0..i { @clauses[i].id != @clauses[j].id }
      }
    }

    @clauses[at].id = paired.id_for(@clauses[at].id) else @new_id()
  }
}

fn Contract.new_id(edit self) -> ClauseId {
  @ids_used += 1
  ClauseId(@ids_used)
}

fn Contract.put(edit self, number: Number, text: Str) -> ClauseId {
  claim if succeeds and (old self).has_sound_ids() { @has_sound_ids() }
  claim if succeeds { @follows(old self) }

  if find(@clauses, number) is some(at) {
    @clauses[at].text = text
    return @clauses[at].id
  }

  if @clauses.size >= max_clauses {
    fail Refusal(:too_large, "a contract may have {max_clauses} clauses")
  }

  id = @new_id()
  @clauses.insert(span_of(@clauses, number).start, Clause { id, number, text })
  id
}

fn Contract.remove(edit self, number: Number) -> List<Clause> {
  claim if succeeds and (old self).has_sound_ids() { @has_sound_ids() }
  claim if succeeds { @follows(old self) }

  Span { start, end } = span_of(@clauses, number)
  if start == end { fail Refusal(:missing, "there's no clause {number}") }
  removed = copy @clauses[start..end]
  @clauses.remove_range(start, end)
  removed
}

// Returns how many clauses it moved, with their sub-clauses.
fn Contract.move(
  edit self,
  from: Number,
  to: Number,
  edit moved_without_parent: Set<ClauseId>,
) -> Size {
  claim if succeeds and (old self).has_sound_ids() { @has_sound_ids() }
  claim if succeeds { @follows(old self) and @keeps_all_of(old self) }

  var moving = @remove(from)
  destination = span_of(@clauses, to)
  if not destination.is_empty() { fail Refusal(:taken, "there's already a clause {to}") }
  for edit clause in moving {
    clause.number = clause.number.moved(from, to)
      else fail Refusal(:too_large, "clause {clause.number} would be nested too deeply")
  }

  moved_without_parent.extend(
    clauses.parentages(moving).filter(it => it.parent is none).map(it => it.id)
  )
  count = moving.size
  later = @clauses.split_off(destination.start)
  @clauses.append(moving)
  @clauses.append(later)
  count
}
