// Works out what an edit means for one lawyer. It looks at both versions, since an edit can cut the
// very chain that led to their clause, as when it deletes a definition.
import ./chains { Spread }
import ./changes { Breakage, Change, Comparison }
import ./clauses { Clause, ClauseId, are_in_order, span_of }
import ./outline { Outline }
import ./search

// The positions of the clauses that lead from a change to a lawyer's clause, in the new version or
// else in the old one.
pub data Chain { is_old: Bool, clauses: List<Size> }

// `change` is a position in the comparison's changes.
pub data Finding { change: Size, chains: List<Chain> }

pub data Impact {
  findings: List<Finding>,
  breakages: List<Breakage>,
  renumbered: List<(Size, Size)>,  // their clauses that have a new number, by old and new position
  unwatched: List<Size>,           // the old positions of the watched clauses that were removed
}

pub fn Impact.changes_meaning(self) -> Bool { not (@findings.is_empty() and @breakages.is_empty()) }

pub fn Impact.is_empty(self) -> Bool { not @changes_meaning() and @renumbered.is_empty() }

// One version as a graph. `changes` has the number of the change to each clause that has one.
data Graph { spread: Spread, changes: Map<Size, Size> }

// What every lawyer's impact is worked out from.
pub type Tracer { comparison: read Comparison, before: Graph, after: Graph }

pub fn Tracer.new(comparison: Comparison) -> Tracer {
  Tracer {
    comparison,
    before: graph_of(comparison.before, comparison.changes.map(change => change.before())),
    after: graph_of(comparison.after, comparison.changes.map(change => change.after())),
  }
}

fn graph_of(version: Outline, changed: [Size?]) -> Graph {
  var numbers = Map<Size, Size>()
  for number, position in changed {
    if position is some(at) { numbers[at] = number }
  }

  Graph { spread: Spread(version.edges(), numbers.keys()), changes: numbers }
}

pub fn Tracer.impact(self, watched: Set<ClauseId>) -> Impact {
  old_clauses = @comparison.before.clauses
  new_clauses = @comparison.after.clauses

  // A clause that moves into or out of a watch may be changed by the same edit, in a way that only
  // shows in the version where the watch doesn't cover it.
  mine = covered(old_clauses, watched).union(covered(new_clauses, watched))
  mine_before = positions_of(old_clauses, mine)
  mine_after = positions_of(new_clauses, mine)
  Impact {
    findings: @findings(mine_before, mine_after),
    breakages: @breakages(mine_after),
    renumbered: @renumbered(mine_before),
    unwatched: mine_before.filter(at => {
      watched.has(old_clauses[at].id) and @comparison.new_positions[at] is none
    }),
  }
}

// Whether a clause is watched, or is a sub-clause of one that is.
pub spec fn covers(version: [Clause], watched: Set<ClauseId>, id: ClauseId) -> Bool {
  any clause in version {
    clause.id == id and version.any(top => watched.has(top.id) and top.number.covers(clause.number))
  }
}

// The watched clauses and their sub-clauses.
fn covered(version: [Clause], watched: Set<ClauseId>) -> Set<ClauseId> {
  proved require are_in_order(version)

  claim every id: ClauseId { result.has(id) == covers(version, watched, id) }

  var ids = Set<ClauseId>()
  for done, top in version {
    invariant every id in ids { covers(version, watched, id) }
    invariant every earlier in version[..done] {
      every clause in version {
        not (watched.has(earlier.id) and earlier.number.covers(clause.number)) or ids.has(clause.id)
      }
    }

    if not watched.has(top.id) { continue }
    span = span_of(version, top.number)
    ids.extend(version[span.start..span.end].map(clause => clause.id))
  }

  ids
}

fn positions_of(version: [Clause], ids: Set<ClauseId>) -> List<Size> {
  var found = List<Size>()
  for at, clause in version {
    if ids.has(clause.id) { found.push(at) }
  }

  found
}

fn Tracer.findings(self, mine_before: [Size], mine_after: [Size]) -> List<Finding> {
  var by_change = Map<Size, List<Chain>>(), shown = Set<ClauseId>()
  for chain in take @after.spread.connect(mine_after) {
    shown.add(@comparison.after.clauses[chain[chain.size - 1]].id)
    change = @after.changes[chain[0]]
    by_change.get_or_insert(change, []).push(Chain { is_old: false, clauses: chain })
  }

  // Most chains are in both versions, so an old one is only kept if it says something more.
  for chain in take @before.spread.connect(mine_before) {
    is_another_clause = shown.add(@comparison.before.clauses[chain[chain.size - 1]].id)
    change = @before.changes[chain[0]]
    if is_another_clause or not by_change.has(change) {
      by_change.get_or_insert(change, []).push(Chain { is_old: true, clauses: chain })
    }
  }

  by_change.map((change, found) => Finding { change, chains: found }).sorted_by(it => it.change)
}

fn Tracer.breakages(self, mine: [Size]) -> List<Breakage> {
  if @comparison.breakages.is_empty() { return [] }
  relied_on = search.run(@after.spread.edges, mine)
  @comparison.breakages.filter(breakage => relied_on.has_reached(breakage.at))
}

fn Tracer.renumbered(self, mine_before: [Size]) -> List<(Size, Size)> {
  var found = List<(Size, Size)>()
  for before in mine_before {
    after = @comparison.new_positions[before] else continue
    if @comparison.before.clauses[before].number != @comparison.after.clauses[after].number {
      found.push((before, after))
    }
  }

  found
}
