// Connects the clauses that changed with those of one lawyer. `edges[clause]` has the clauses that
// one relies on directly.
import ./search { Search, is_way_back }

// In a chain, the first clause has changed, each relies on the one before, and the last is the
// lawyer's.
pub spec fn is_chain(edges: [List<Size>], changed: [Size], mine: [Size], chain: [Size]) -> Bool {
  is_way_back(edges, chain) and changed.has(chain[0]) and mine.has(chain[chain.size - 1])
}

// How far an edit's changes spread, which is the same for every lawyer.
pub type Spread {
  pub readonly edges: List<List<Size>>,
  pub readonly changed: List<Size>,
  affected: Search,
}
  claim @affected.starts == @changed and search.are_opposite(@edges, @affected.edges)

pub fn Spread.new(take edges: List<List<Size>>, take changed: List<Size>) -> Spread {
  claim result.edges == edges and result.changed == changed

  affected = search.run(search.reversed(edges), changed)
  Spread { edges, changed, affected }
}

// Returns a chain to each of my clauses that's affected, from the nearest change. If that leaves
// out a change that affects me, it adds a chain from there to the nearest of my clauses. A chain
// for every pair would bury a lawyer when many clauses change at once.
pub fn Spread.connect(self, mine: [Size]) -> List<List<Size>> {
  // Every chain is real.
  claim every chain in result { is_chain(@edges, @changed, mine, chain) }

  // However a change leads to a clause of mine, I'm shown that change and that clause.
  claim every way: List<Size> {
    if is_chain(@edges, @changed, mine, way) {
      result.any(chain => chain[0] == way[0])
        and result.any(chain => chain[chain.size - 1] == way[way.size - 1])
    }
  }

  var chains = @to_each_clause(mine)
  if chains.is_empty() { return chains }
  shown = Set.of(chains.map(chain => chain[0]))
  others = @changed.filter(clause => not shown.has(clause))
  if not others.is_empty() { chains.append(from_each_change(@edges, others, mine)) }
  chains
}

fn Spread.to_each_clause(self, mine: [Size]) -> List<List<Size>> {
  claim every chain in result { is_chain(@edges, @changed, mine, chain) }
  claim every way: List<Size> {
    if is_chain(@edges, @changed, mine, way) {
      result.any(chain => chain[chain.size - 1] == way[way.size - 1])
    }
  }

  prove every way: List<Size> {
    if is_chain(@edges, @changed, mine, way) { @affected.has_reached(way[way.size - 1]) }
  } by {
    if is_chain(@edges, @changed, mine, way) { search.misses_nothing(@affected, way.reversed()) }
  }

  mine.filter_map(clause => @affected.way_back(clause)?.reversed())
}

fn from_each_change(edges: [List<Size>], changed: [Size], mine: [Size]) -> List<List<Size>> {
  claim every chain in result { is_chain(edges, changed, mine, chain) }
  claim every way: List<Size> {
    if is_chain(edges, changed, mine, way) { result.any(chain => chain[0] == way[0]) }
  }

  relied_on = search.run(edges, mine)

  // A chain, read backwards, is a way that the search from my clauses could take.
  prove every way: List<Size> {
    if is_chain(edges, changed, mine, way) { relied_on.has_reached(way[0]) }
  } by {
    // The search reaches the end of every such way.
    if is_chain(edges, changed, mine, way) { search.misses_nothing(relied_on, way) }
  }

  changed.filter_map(clause => relied_on.way_back(clause))
}

test "each affected clause and each change that matters gets a chain" {
  // 2 relies on 0 and 1, 3 and 4 rely on each other, 3 relies on 2, and 5 stands alone.
  edges: List<List<Size>> = [[], [], [0, 1], [2, 4], [3], []]
  expect Spread(edges, changed: [0, 1, 5]).connect(mine: [3, 4])
    == [[0, 2, 3], [0, 2, 3, 4], [1, 2, 3]]
  expect Spread(edges, changed: [4]).connect(mine: [4]) == [[4]]
  expect Spread(edges, changed: [3, 5]).connect(mine: [2]) == []
}
