// A breadth-first search that remembers how it reached each node. Nodes are numbered from 0, and
// `edges[node]` has the nodes that one leads to.

// A start comes from itself, at a distance of 0.
data Arrival { from: Size, distance: Size }

pub type Search {
  arrivals: List<Arrival?>,  // none for a node that wasn't reached
  pub readonly edges: ProofOnly<List<List<Size>>>,
  pub readonly starts: ProofOnly<List<Size>>,
}
  claim @arrivals.size == @edges.size
  claim are_reached(@arrivals, @starts)
  claim every node in 0..@arrivals.size {
    if @arrivals[node] is not none { are_reached(@arrivals, @edges[node]) }
  }
  claim are_explained(@edges, @starts, @arrivals)

// Returns the edges, each turned around.
pub fn reversed(edges: [List<Size>]) -> List<List<Size>> {
  require every targets in edges {
    every to in targets { to < edges.size }
  }

  claim are_opposite(edges, result)

  var turned = List.filled(edges.size, List<Size>())
  for from, targets in edges {
    for to in targets { turned[to].push(from) }
  }

  turned
}

pub fn run(edges: [List<Size>], starts: [Size]) -> Search {
  require every targets in edges {
    every to in targets { to < edges.size }
  }

  require every start in starts { start < edges.size }

  claim result.edges == edges and result.starts == starts
  claim terminates  // even where the edges go in a circle

  var arrivals = List<Arrival?>.filled(edges.size, none), queue = List<Size>()
  for start in starts {
    if arrivals[start] is none {
      arrivals[start] = Arrival { from: start, distance: 0 }
      queue.push(start)
    }
  }

  var done = 0
  while done < queue.size {
    invariant every node in 0..edges.size {
      if arrivals[node] is not none { queue.has(node) }
    }

    invariant every i in 0..done { are_reached(arrivals, edges[queue[i]]) }
    decreases arrivals.count(it => it is none) + queue.size - done

    from = queue[done]
    queue.append(step_from(edit arrivals, from, edges[from]))
    done += 1
  }

  Search { arrivals, edges: proof_only(edges), starts: proof_only(starts) }
}

// Marks the targets that hadn't been reached as reached from this node, and returns them.
fn step_from(edit arrivals: List<Arrival?>, from: Size, targets: [Size]) -> List<Size> {
  claim terminates
  claim are_reached(arrivals, targets) and are_reached(arrivals, result)
  claim is_step(old arrivals, arrivals, from, targets, result)

  distance = (arrivals[from] else panic("only a reached node is queued")).distance + 1
  var fresh = List<Size>()
  for to in targets {
    if arrivals[to] is none {
      arrivals[to] = Arrival { from, distance }
      fresh.push(to)
    }
  }

  fresh
}

pub fn Search.has_reached(self, node: Size) -> Bool { @arrivals[node] is not none }

// Returns a shortest way from a start to this node, backwards, or none if there's no way.
pub fn Search.way_back(self, node: Size) -> List<Size>? {
  claim terminates
  claim (result is not none) == @has_reached(node)
  claim if result is some(way) {
    is_way_back(@edges, way) and way[0] == node and @starts.has(way[way.size - 1])
  }

  var arrival = try @arrivals[node], way: List<Size> = [node]
  while arrival.distance > 0 {
    invariant @arrivals[way[way.size - 1]] == arrival
    decreases arrival.distance

    way.push(arrival.from)
    arrival = @arrivals[arrival.from] else panic("a node is reached from a reached one")
  }

  way
}

// ## For proofs

// A search misses nothing: if there's a way from a start to a node, of any length, it's reached.
pub proof fn misses_nothing(search: Search, way: [Size]) {
  require is_way_back(search.edges, way) and search.starts.has(way[way.size - 1])

  claim search.has_reached(way[0])

  if way.size > 1 { misses_nothing(search, way[1..]) }
}

// An edge leads to each of these nodes from the next.
pub spec fn is_way_back(edges: [List<Size>], way: [Size]) -> Bool {
  way.size > 0
    and every node in way { node < edges.size }
    and every i in 1..way.size { edges[way[i]].has(way[i - 1]) }
}

pub spec fn are_opposite(edges: [List<Size>], turned: [List<Size>]) -> Bool {
  turned.size == edges.size
    and every from in 0..edges.size {
      every to in edges[from] { to < edges.size and turned[to].has(from) }
    }
    and every to in 0..edges.size {
      every from in turned[to] { from < edges.size and edges[from].has(to) }
    }
}

spec fn are_reached(arrivals: [Arrival?], nodes: [Size]) -> Bool {
  every node in nodes { node < arrivals.size and arrivals[node] is not none }
}

// Each reached node is a start, or an edge leads to it from one that's a step nearer to a start.
spec fn are_explained(edges: [List<Size>], starts: [Size], arrivals: [Arrival?]) -> Bool {
  arrivals.size == edges.size and every node in 0..arrivals.size {
    if arrivals[node] is some(it) {
      if it.distance == 0 {
        starts.has(node)
      } else {
        is_one_further(arrivals, it) and edges[it.from].has(node)
      }
    }
  }
}

spec fn is_one_further(arrivals: [Arrival?], it: Arrival) -> Bool {
  it.from < arrivals.size and arrivals[it.from] is some(last) and it.distance == last.distance + 1
}

// The only changes are that the `fresh` targets, which hadn't been reached, now come from `from`.
spec fn is_step(
  before: [Arrival?],
  after: [Arrival?],
  from: Size,
  targets: [Size],
  fresh: [Size],
) -> Bool {
  after.size == before.size
    and after.count(it => it is none) + fresh.size == before.count(it => it is none)
    and every node in 0..after.size {
      after[node] == before[node]
        or (before[node] is none
          and fresh.has(node)
          and targets.has(node)
          and after[node] is some(it)
          and it.from == from
          and is_one_further(before, it))
    }
}
