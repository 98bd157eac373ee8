// Says which clauses of one version define each term, and where those definitions count. A term is
// named here with plain marks, and a schedule by its key.
import ./citations { after_words, first_word }
import ./clauses { Clause }
import ./numbers { Kind, no_schedule }
import ./terms { Glossary }
import ./tokens

const local_openings: List<Text> = ["in this ", "for the purposes of this "]  // and then a kind

// A clause that defines a term, and how it writes it.
pub data Definition { at: Size, name: Text }

type ByTerm = Map<Text, List<Definition>>

// A definition's scope is the schedule that it's local to, or else `no_schedule`.
pub type Index {
  pub readonly scopes: List<Text>,  // for each clause
  pub readonly by_scope: Map<Text, ByTerm>,
  glossaries: Map<Text, Glossary>,
}
  claim are_filed(@by_scope, @scopes)

spec fn are_filed(by_scope: Map<Text, ByTerm>, scopes: [Text]) -> Bool {
  every scope, by_term in by_scope {
    every term, all in by_term {
      all.all(it => tokens.with_plain_marks(it.name) == term and scopes.get(it.at) == scope)
    }
  }
}

pub fn Index.new(clauses: [Clause]) -> Index {
  scopes = scopes_of(clauses)
  var by_scope = Map<Text, ByTerm>()
  for at, clause in clauses {
    for name in terms.defined_in(clause.text) {
      edit by_term = by_scope.get_or_insert(scopes[at], Map())
      edit known = by_term.get_or_insert(tokens.with_plain_marks(name), [])
      if known.last()?.at != at { known.push(Definition { at, name }) }
    }
  }

  var glossaries = Map<Text, Glossary>()
  for scope, by_term in by_scope { glossaries[scope] = Glossary(by_term.keys()) }
  Index { scopes, by_scope, glossaries }
}

fn scopes_of(clauses: [Clause]) -> List<Text> {
  var scopes = List<Text>(), opening: Size? = none
  for at, clause in clauses {
    if opening is some(above) and not clauses[above].number.covers(clause.number) { opening = none }
    if opening is none and has_local_opening(clause.text) { opening = at }
    scopes.push(if opening is none { no_schedule } else { clause.number.schedule_key() })
  }

  scopes
}

fn has_local_opening(text: Str) -> Bool {
  local_openings.any(words => {
    after_words(text, words) is some(rest)
      and Kind.all.any(kind => first_word(rest).equals_no_case_ascii(kind.title))
  })
}

// Whether what a clause defines counts in a schedule, if no local definition takes its place.
pub fn Index.counts_in(self, at: Size, schedule: Str) -> Bool {
  @scopes[at] == no_schedule or @scopes[at] == schedule
}

// The definitions of a term that count in a schedule, in order.
pub fn Index.of(self, term: Str, schedule: Str) -> [Definition] {
  from self

  @by_scope.get(schedule)?.get(term) else @by_scope.get(no_schedule)?.get(term) else []
}

// Whether a clause defines a term for the whole contract, and a local definition takes its place.
pub fn Index.is_displaced(self, at: Size, term: Str, schedule: Str) -> Bool {
  if schedule == no_schedule or @by_scope.get(schedule)?.get(term) is none { return false }
  common = @of(term, no_schedule)
  common.get(common.partition_point(it => it.at < at))?.at == at
}

// The terms that count in a schedule.
pub fn Index.glossaries_for(self, schedule: Str) -> List<read Glossary> {
  from self

  var found = List<read Glossary>()
  if @glossaries.get(no_schedule) is some(common) { found.push(common) }
  if schedule != no_schedule and @glossaries.get(schedule) is some(local) { found.push(local) }
  found
}

pub fn Index.has_local_scopes(self) -> Bool { @scopes.any(scope => scope != no_schedule) }

pub fn Index.has_local_terms(self, schedule: Str) -> Bool {
  schedule != no_schedule and @by_scope.has(schedule)
}

// Whether a term that counts throughout this version doesn't in a later one.
pub fn Index.has_lost_common_terms(self, later: Index) -> Bool {
  @by_scope.get(no_schedule) is some(common)
    and common.any((term, _) => later.of(term, no_schedule).is_empty())
}
