// The terms in which impact.stet makes its claims. None of this is built. Keep it apart from the
// code that it judges.
part of impact

// Whether a clause is watched, or is a sub-clause of one that is.
pub spec fn covers(version: [Clause], watched: Set<ClauseId>, id: ClauseId) -> Bool {
  any clause in version {
    clause.id == id and version.any(top => watched.has(top.id) and top.number.covers(clause.number))
  }
}

pub spec fn is_mine(comparison: Comparison, watched: Set<ClauseId>, id: ClauseId) -> Bool {
  covers(comparison.before.clauses, watched, id) or covers(comparison.after.clauses, watched, id)
}

// ## Ways

// The clause that a way leads to.
pub spec fn end_of(version: Outline, way: [Size]) -> ClauseId? {
  if way.size == 0 { none } else { version.clauses.get(way[way.size - 1])?.id }
}

// Whether each of these clauses relies directly on the one before it, and the last is the lawyer's.
pub spec fn leads_to_watch(
  comparison: Comparison,
  is_old: Bool,
  way: [Size],
  watched: Set<ClauseId>,
) -> Bool {
  version = comparison.version(is_old)
  way.all(at => at < version.clauses.size)
    and every i in 1..way.size { version.relies_on(way[i], way[i - 1]) }
    and end_of(version, way) is some(id)
    and is_mine(comparison, watched, id)
}

// Whether a way leads from a change to one of the lawyer's clauses.
pub spec fn is_cause(
  comparison: Comparison,
  is_old: Bool,
  way: [Size],
  watched: Set<ClauseId>,
) -> Bool {
  leads_to_watch(comparison, is_old, way, watched)
    and comparison.changes.any(change => change.position(is_old) == way[0])
}

// Whether a chain leads from this very change to one of the lawyer's clauses.
pub spec fn Chain.is_true(
  self,
  comparison: Comparison,
  change: Size,
  watched: Set<ClauseId>,
) -> Bool {
  leads_to_watch(comparison, @is_old, @clauses, watched)
    and comparison.changes.get(change)?.position(@is_old) == @clauses[0]
}

// ## Nothing is made up

pub spec fn Impact.is_true(self, comparison: Comparison, watched: Set<ClauseId>) -> Bool {
  @findings.all(it => it.is_true(comparison, watched))
    and @breakages.all(it => comparison.breakages.has(it))
    and @renumbered.all(it => is_renumbered(comparison, watched, it.0, it.1))
    and @unwatched.all(at => is_unwatched(comparison, watched, at))
}

pub spec fn Finding.is_true(self, comparison: Comparison, watched: Set<ClauseId>) -> Bool {
  @chains.size > 0 and @chains.all(chain => chain.is_true(comparison, @change, watched))
}

pub spec fn is_renumbered(
  comparison: Comparison,
  watched: Set<ClauseId>,
  before: Size,
  after: Size,
) -> Bool {
  comparison.before.clauses.get(before) is some(was)
    and is_mine(comparison, watched, was.id)
    and comparison.new_positions[before] == after
    and comparison.after.clauses[after].number != was.number
}

pub spec fn is_unwatched(comparison: Comparison, watched: Set<ClauseId>, before: Size) -> Bool {
  comparison.before.clauses.get(before) is some(was)
    and watched.has(was.id)
    and comparison.new_positions[before] is none
}

// ## Nothing is missed

pub spec fn Impact.is_complete(self, comparison: Comparison, watched: Set<ClauseId>) -> Bool {
  show_all(@findings, comparison, watched)
    and has_each_breakage(@breakages, comparison, watched)
    and every before: Size {
      (not is_unwatched(comparison, watched, before) or @unwatched.has(before))
        and every after: Size {
          not is_renumbered(comparison, watched, before, after) or @renumbered.has((before, after))
        }
    }
}

// However a change leads to a clause of the lawyer's, in either version, that change is shown and
// a chain leads to that clause.
pub spec fn show_all(findings: [Finding], comparison: Comparison, watched: Set<ClauseId>) -> Bool {
  every is_old: Bool {
    every way: List<Size> {
      if is_cause(comparison, is_old, way, watched) {
        end = end_of(comparison.version(is_old), way)
        findings.any(it => comparison.changes.get(it.change)?.position(is_old) == way[0])
          and findings.any(it => it.chains.any(chain => chain.end(comparison) == end))
      }
    }
  }
}

pub spec fn Chain.end(self, comparison: Comparison) -> ClauseId? {
  end_of(comparison.version(@is_old), @clauses)
}

// Whether these have each newly broken reference in a clause that the lawyer's rely on.
pub spec fn has_each_breakage(
  found: [Breakage],
  comparison: Comparison,
  watched: Set<ClauseId>,
) -> Bool {
  every way: List<Size> {
    if leads_to_watch(comparison, false, way, watched) {
      comparison.breakages.all(it => it.at != way[0] or found.has(it))
    }
  }
}
