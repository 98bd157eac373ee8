// What the proofs in impact.stet keep track of.
part of impact

spec fn Graph.is_of(self, comparison: Comparison, is_old: Bool) -> Bool {
  version = comparison.version(is_old)
  @spread.edges.size == version.clauses.size
    and every at in 0..version.clauses.size {
      every target: Size {
        @spread.edges[at].has(target) == version.relies_on(at, target)
      }
    }
    and every at: Size { @spread.changed.has(at) == @changes.has(at) }
    and every at, number in @changes { comparison.changes.get(number)?.position(is_old) == at }
    and comparison.changes.all(it => it.position(is_old) is not some(at) or @changes.has(at))
}

spec fn Mine.is_right(self, comparison: Comparison) -> Bool {
  every at: Size {
    @before.has(at)
      == (comparison.before.clauses.get(at) is some(it) and is_mine(comparison, @watched, it.id))
  }
    and every at: Size {
      @after.has(at)
        == (comparison.after.clauses.get(at) is some(it) and is_mine(comparison, @watched, it.id))
    }
}

spec fn Lead.is_true(self, comparison: Comparison, watched: Set<ClauseId>) -> Bool {
  @chain.is_true(comparison, @change, watched) and @chain.end(comparison) == @end
}

spec fn are_from(kept: [Chain], change: Size, leads: [Lead]) -> Bool {
  kept.size > 0 and kept.all(chain => leads.any(it => it.change == change and it.chain == chain))
}

proof fn chains_are_causes(
  comparison: Comparison,
  is_old: Bool,
  graph: Graph,
  mine: Mine,
  way: [Size],
) {
  require graph.is_of(comparison, is_old) and mine.is_right(comparison)

  claim chains.is_chain(
    graph.spread.edges,
    graph.spread.changed,
    if is_old { mine.before } else { mine.after },
    way,
  ) == is_cause(comparison, is_old, way, mine.watched)
}
