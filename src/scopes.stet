// Says which clauses of one version define each term, and where those definitions count. A term is
// named here with plain marks, and a schedule by its key.
import ./clauses { Clause, are_in_order, span_of }
import ./definitions { Manner }
import ./numbers { Kind, no_schedule }
import ./spellings { Glossary, Term, Vocabulary }
import ./tokens { after_words, first_word }

const local_openings: List<Text> = ["in this ", "for the purposes of this "]  // and then a kind

// A clause that defines a term, and how it writes it.
pub data Definition { at: Size, name: Text, manner: Manner }

type ByTerm = Map<Text, List<Definition>>

// A definition's scope is the schedule that it's local to, or else `no_schedule`.
pub type Index {
  pub readonly scopes: List<Text>,  // for each clause
  pub readonly by_scope: Map<Text, ByTerm>,
  glossaries: Map<Text, Glossary>,
}
  claim are_filed(@by_scope, @scopes)

spec fn are_filed(by_scope: Map<Text, ByTerm>, scopes: [Text]) -> Bool {
  every scope, by_term in by_scope {
    every term, all in by_term {
      all.all(it => tokens.with_plain_marks(it.name) == term and scopes.get(it.at) == scope)
    }
  }
}

// A clause's scope is its own schedule just if it, or one that it's a sub-clause of, has an
// opening.
pub spec fn are_scopes(scopes: [Text], clauses: [Clause]) -> Bool {
  scopes.size == clauses.size and every at, scope in scopes { is_scope(scope, clauses, at) }
}

spec fn is_scope(scope: Str, clauses: [Clause], at: Int) -> Bool {
  clause = clauses.get(at) else return false
  is_opened = any i in 0..=at {
    clauses[i].number.covers(clause.number) and has_local_opening(clauses[i].text)
  }

  if is_opened { scope == clause.number.schedule_key() } else { scope == no_schedule }
}

pub fn Index.new(clauses: [Clause]) -> Index {
  claim if are_in_order(clauses) { are_scopes(result.scopes, clauses) }

  scopes = scopes_of(clauses)
  var by_scope = Map<Text, ByTerm>()
  for at, clause in clauses {
    for name, manner in definitions.find(clause.text) {
      edit by_term = by_scope.get_or_insert(scopes[at], Map())
      edit known = by_term.get_or_insert(tokens.with_plain_marks(name), [])
      if known.last()?.at != at { known.push(Definition { at, name, manner }) }

      // A clause may define one term twice, with different marks.
      if manner is :with_means { known[known.size - 1].manner = manner }
    }
  }

  var glossaries = Map<Text, Glossary>()
  for scope, by_term in by_scope {
    glossaries[scope] = Glossary(by_term.map((name, all) => Term {
      name,
      has_means: all.any(it => it.manner is :with_means),
    }))
  }

  Index { scopes, by_scope, glossaries }
}

fn scopes_of(clauses: [Clause]) -> List<Text> {
  claim if are_in_order(clauses) { are_scopes(result, clauses) }

  var scopes = List<Text>(), opened_until = 0
  for at, clause in clauses {
    invariant if are_in_order(clauses) {
      every j in at..clauses.size {
        (j < opened_until) == any i in 0..at {
          clauses[i].number.covers(clauses[j].number) and has_local_opening(clauses[i].text)
        }
      }
    }

    if has_local_opening(clause.text) {
      opened_until = max(opened_until, span_of(clauses, clause.number).end)
    }

    scopes.push(if at < opened_until { clause.number.schedule_key() } else { no_schedule })
  }

  scopes
}

fn has_local_opening(text: Str) -> Bool {
  local_openings.any(words => {
    after_words(text, words) is some(rest)
      and Kind.all.any(kind => first_word(rest).equals_no_case_ascii(kind.title))
  })
}

// Whether what a clause defines counts in a schedule, if no local definition takes its place.
pub fn Index.counts_in(self, at: Size, schedule: Str) -> Bool {
  @scopes[at] == no_schedule or @scopes[at] == schedule
}

// The definitions of a term that count in a schedule, in order.
pub fn Index.of(self, term: Str, schedule: Str) -> List<read Definition> {
  from self

  claim result.all(it => tokens.with_plain_marks(it.name) == term)

  // None is local to another schedule.
  claim result.all(
    it => it.at < @scopes.size and (@scopes[it.at] == no_schedule or @scopes[it.at] == schedule)
  )

  // All of the schedule's own count.
  claim every own in @filed(term, schedule) { result.any(it => it.at == own.at) }

  // If one of those has "means", no others do. If none has, the schedule isn't cut off from any.
  claim if @filed(term, schedule).any(it => it.manner is :with_means) {
    result.all(it => @scopes.get(it.at) == schedule)
  } else {
    every common in @filed(term, no_schedule) { result.any(it => it.at == common.at) }
  }

  var found = List<read Definition>()
  for it in @filed(term, schedule) { found.push(it) }
  if schedule == no_schedule or found.any(it => it.manner is :with_means) { return found }
  for it in @filed(term, no_schedule) { found.push(it) }
  found.sort_by(it => it.at)
  found
}

// The definitions of a term that have just this scope, in order.
pub fn Index.filed(self, term: Str, scope: Str) -> [Definition] {
  from self

  @by_scope.get(scope)?.get(term) else []
}

// Whether a clause defines a term for the whole contract.
pub fn Index.defines_throughout(self, at: Size, term: Str) -> Bool {
  common = @filed(term, no_schedule)
  common.get(common.partition_point(it => it.at < at))?.at == at
}

pub fn Index.is_local(self, at: Size) -> Bool { @scopes[at] != no_schedule }

pub fn Index.vocabulary(self, schedule: Str) -> Vocabulary {
  from self

  Vocabulary {
    common: @glossaries.get(no_schedule),
    local: if schedule == no_schedule { none } else { @glossaries.get(schedule) },
  }
}

pub fn Index.has_local_scopes(self) -> Bool { @scopes.any(scope => scope != no_schedule) }

pub fn Index.has_local_terms(self, schedule: Str) -> Bool {
  schedule != no_schedule and @by_scope.has(schedule)
}

// Whether a term that counts throughout this version doesn't in a later one.
pub fn Index.has_lost_common_terms(self, later: Index) -> Bool {
  @by_scope.get(no_schedule) is some(common)
    and common.any((term, _) => later.of(term, no_schedule).is_empty())
}
