// Works out what an edit means for one lawyer. It looks at both versions, since an edit can cut the
// very chain that led to their clause, as when it deletes a definition.
part reach, proofs/impact

import ./chains { Spread }
import ./changes { Breakage, Change, Comparison }
import ./clauses { Clause, ClauseId, are_in_order, span_of }
import ./outline { Outline }
import ./search

// The positions of the clauses that lead from a change to a lawyer's clause, in the new version or
// else in the old one.
pub data Chain { is_old: Bool, clauses: List<Size> }

// `change` is a position in the comparison's changes.
pub data Finding { change: Size, chains: List<Chain> }

pub data Impact {
  findings: List<Finding>,
  breakages: List<Breakage>,
  renumbered: List<(Size, Size)>,  // their clauses that have a new number, by old and new position
  unwatched: List<Size>,           // the old positions of the watched clauses that were removed
}

pub fn Impact.changes_meaning(self) -> Bool { not (@findings.is_empty() and @breakages.is_empty()) }

pub fn Impact.is_empty(self) -> Bool {
  not @changes_meaning() and @renumbered.is_empty() and @unwatched.is_empty()
}

// One version as a graph. `changes` has the number of the change to each clause that has one.
data Graph { spread: Spread, changes: Map<Size, Size> }

// What every lawyer's impact is worked out from.
pub type Tracer { pub readonly comparison: read Comparison, before: Graph, after: Graph }
  claim @before.is_of(@comparison, true) and @after.is_of(@comparison, false)

pub fn Tracer.new(comparison: Comparison) -> Tracer {
  claim identical(result.comparison, comparison)

  Tracer {
    comparison,
    before: graph_of(comparison, is_old: true),
    after: graph_of(comparison, is_old: false),
  }
}

fn graph_of(comparison: Comparison, is_old: Bool) -> Graph {
  claim result.is_of(comparison, is_old)

  var numbers = Map<Size, Size>()
  for number, change in comparison.changes {
    invariant every at, it in numbers { comparison.changes.get(it)?.position(is_old) == at }

    if change.position(is_old) is some(at) { numbers[at] = number }
  }

  Graph { spread: Spread(comparison.version(is_old).edges(), numbers.keys()), changes: numbers }
}

pub fn Tracer.impact(self, watched: Set<ClauseId>) -> Impact {
  claim result.is_true(@comparison, watched)
  claim result.is_complete(@comparison, watched)

  // A clause that moves into or out of a watch may be changed by the same edit, in a way that only
  // shows in the version where the watch doesn't cover it.
  old_clauses = @comparison.before.clauses
  ids = covered(old_clauses, watched).union(covered(@comparison.after.clauses, watched))
  mine = Mine {
    watched: copy watched,
    before: positions_of(old_clauses, ids),
    after: positions_of(@comparison.after.clauses, ids),
  }

  Impact {
    findings: @findings(mine),
    breakages: @breakages(mine),
    renumbered: @renumbered(mine),
    unwatched: @unwatched(mine),
  }
}

// ## A lawyer's clauses

// The clauses that a lawyer watches, and the positions in each version of all that are theirs.
data Mine { watched: Set<ClauseId>, before: List<Size>, after: List<Size> }

// The watched clauses and their sub-clauses.
fn covered(version: [Clause], watched: Set<ClauseId>) -> Set<ClauseId> {
  proved require are_in_order(version)

  claim every id: ClauseId { result.has(id) == covers(version, watched, id) }

  var ids = Set<ClauseId>()
  for done, top in version {
    invariant every id in ids { covers(version, watched, id) }
    invariant every earlier in version[..done] {
      every clause in version {
        not (watched.has(earlier.id) and earlier.number.covers(clause.number)) or ids.has(clause.id)
      }
    }

    if not watched.has(top.id) { continue }
    span = span_of(version, top.number)
    ids.extend(version[span.start..span.end].map(clause => clause.id))
  }

  ids
}

fn positions_of(version: [Clause], ids: Set<ClauseId>) -> List<Size> {
  claim every at: Size {
    result.has(at) == (at < version.size and ids.has(version[at].id))
  }

  var found = List<Size>()
  for at, clause in version {
    if ids.has(clause.id) { found.push(at) }
  }

  found
}

fn Tracer.renumbered(self, mine: Mine) -> List<(Size, Size)> {
  proved require mine.is_right(@comparison)

  claim every before: Size {
    every after: Size {
      result.has((before, after)) == is_renumbered(@comparison, mine.watched, before, after)
    }
  }

  mine.before.filter_map(before => {
    after = try @comparison.new_positions[before]
    is_same = @comparison.before.clauses[before].number == @comparison.after.clauses[after].number
    if is_same { none } else { (before, after) }
  })
}

fn Tracer.unwatched(self, mine: Mine) -> List<Size> {
  proved require mine.is_right(@comparison)

  claim every at: Size {
    result.has(at) == is_unwatched(@comparison, mine.watched, at)
  }

  mine.before.filter(at => {
    mine.watched.has(@comparison.before.clauses[at].id) and @comparison.new_positions[at] is none
  })
}

// ## Changes

// A chain from a change to the clause `end`.
data Lead { change: Size, chain: Chain, end: ClauseId }

fn Tracer.findings(self, mine: Mine) -> List<Finding> {
  proved require mine.is_right(@comparison)

  claim result.all(it => it.is_true(@comparison, mine.watched))
  claim show_all(result, @comparison, mine.watched)

  merged(@leads(mine, is_old: false) + @leads(mine, is_old: true))
}

fn Tracer.leads(self, mine: Mine, is_old: Bool) -> List<Lead> {
  proved require mine.is_right(@comparison)

  claim result.all(it => it.is_true(@comparison, mine.watched))
  claim every way: List<Size> {
    if is_cause(@comparison, is_old, way, mine.watched) {
      result.any(it => @comparison.changes.get(it.change)?.position(is_old) == way[0])
        and result.any(it => it.end == end_of(@comparison.version(is_old), way))
    }
  }

  graph = if is_old { @before } else { @after }
  ends = if is_old { mine.before } else { mine.after }
  version = @comparison.version(is_old)
  prove every way: List<Size> {
    chains.is_chain(graph.spread.edges, graph.spread.changed, ends, way)
      == is_cause(@comparison, is_old, way, mine.watched)
  } by {
    chains_are_causes(@comparison, is_old, graph, mine, way)
  }

  ways = graph.spread.connect(ends)
  spec all = ways
  var leads = List<Lead>()
  for done, way in take ways {
    invariant leads.size == done
    invariant every i, it in leads {
      it.chain.clauses == all[i]
        and it.chain.is_old == is_old
        and it.is_true(@comparison, mine.watched)
    }

    end = version.clauses[way[way.size - 1]].id
    leads.push(Lead { change: graph.changes[way[0]], end, chain: Chain { is_old, clauses: way } })
  }

  leads
}

// Most chains are in both versions, so an old one is only kept if it says something more than the
// leads before it.
fn merged(take leads: List<Lead>) -> List<Finding> {
  claim every finding in result { are_from(finding.chains, finding.change, old leads) }
  claim every lead in old leads {
    result.any(it => it.change == lead.change)
      and result.any(
        it => (old leads).any(kept => kept.end == lead.end and it.chains.has(kept.chain))
      )
  }

  var by_change = Map<Size, List<Chain>>(), shown = Set<ClauseId>()
  for done, lead in take leads {
    invariant every change, kept in by_change { are_from(kept, change, old leads) }
    invariant every it in (old leads)[..done] { by_change.has(it.change) and shown.has(it.end) }
    invariant every end in shown {
      (old leads).any(
        it => it.end == end and by_change.get(it.change) is some(kept) and kept.has(it.chain)
      )
    }

    is_another_clause = shown.add(lead.end)
    if not lead.chain.is_old or is_another_clause or not by_change.has(lead.change) {
      by_change.get_or_insert(lead.change, []).push(take lead.chain)
    }
  }

  by_change.map((change, found) => Finding { change, chains: found }).sorted_by(it => it.change)
}

// ## Broken references

fn Tracer.breakages(self, mine: Mine) -> List<Breakage> {
  proved require mine.is_right(@comparison)

  claim result.all(it => @comparison.breakages.has(it))
  claim has_each_breakage(result, @comparison, mine.watched)

  if @comparison.breakages.is_empty() { return [] }
  relied_on = search.run(@after.spread.edges, mine.after)
  prove every way: List<Size> {
    if leads_to_watch(@comparison, false, way, mine.watched) { relied_on.has_reached(way[0]) }
  } by {
    if leads_to_watch(@comparison, false, way, mine.watched) {
      search.misses_nothing(relied_on, way)
    }
  }

  @comparison.breakages.filter(breakage => relied_on.has_reached(breakage.at))
}
