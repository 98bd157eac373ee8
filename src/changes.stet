// Compares two versions of a contract. A clause's number is no part of its meaning: what counts is
// its wording, and which clauses its references point at.
import ./clauses { Clause }
import ./outline { Link, Outline, Reading, Reason }

// A reference that no longer covers the clauses in `lost`, and now covers those in `gained`. These
// are positions in the new version.
pub data Repointing { reason: Reason, lost: List<Size>, gained: List<Size> }

// A clause whose meaning has changed, by its position in each version that has it.
pub type Change =
  | added(after: Size)
  | removed(before: Size)
  | altered(before: Size, after: Size, repointings: List<Repointing>)

pub fn Change.before(self) -> Size? {
  match self {
    :added(_) => none
    :removed(before) | :altered(before, _, _) => before
  }
}

pub fn Change.after(self) -> Size? {
  match self {
    :removed(_) => none
    :added(after) | :altered(_, after, _) => after
  }
}

// A reference that's newly broken, in the clause at this position of the new version.
pub data Breakage { at: Size, reason: Reason }

pub data Comparison {
  before: Outline,
  after: Outline,
  new_positions: List<Size?>,  // for each old clause, or none if it was removed
  old_positions: List<Size?>,  // for each new clause, or none if it was added
  changes: List<Change> = [],
  breakages: List<Breakage> = [],
}

// What a reference points at. It leaves out the clauses that were added or removed, since each of
// those is a change of its own. If no others are left, all that there is to go by is its `name`.
data Target { clauses: List<Size>, item: (Size?, Text)?, name: Reason? }

pub fn compare(take before: Outline, take after: Outline) -> Comparison {
  new_positions = positions_in(after.clauses, before.clauses)
  old_positions = positions_in(before.clauses, after.clauses)
  var comparison = Comparison { before, after, new_positions, old_positions }
  comparison.changes = comparison.find_changes()
  comparison.breakages = comparison.broken_citations() + comparison.broken_terms()
  comparison
}

fn positions_in(version: [Clause], wanted: [Clause]) -> List<Size?> {
  positions = Map.of_pairs(List.filled_by(version.size, at => (version[at].id, Size(at))))
  wanted.map(clause => positions.get(clause.id))
}

// ## Changes of meaning

fn Comparison.find_changes(self) -> List<Change> {
  var found = List<Change>()
  for after, reading in @after.readings {
    before = @old_positions[after] else {
      found.push(:added(after))
      continue
    }

    repointings = @repointings(@before.readings[before], reading)
    if reading.wording != @before.readings[before].wording or not repointings.is_empty() {
      found.push(:altered(before, after, repointings))
    }
  }

  for before, after in @new_positions {
    if after is none { found.push(:removed(before)) }
  }

  found
}

fn Comparison.repointings(self, before: Reading, after: Reading) -> List<Repointing> {
  old_targets = before.links.map(link => target(link, at => @new_positions[at]))
  var by_reason = Map<Reason, Size>(), cited_before = Set<Target>()
  for at, link in before.links {
    by_reason[link.reason.key()] = at
    if link.reason is :cites(_) { cited_before.add(old_targets[at]) }
  }

  has_same_wording = before.wording == after.wording
  var found = Set<Repointing>()
  for at, link in after.links {
    now = target(link, it => if @old_positions[it] is none { none } else { it })

    // With the same wording, the citations pair up in order. Otherwise one is only known to have
    // gone astray if it kept its number, and points at something that wasn't cited before.
    is_citation = link.reason is :cites(_)
    if is_citation and not has_same_wording and cited_before.has(now) { continue }

    // A range is compared as a whole, so it doesn't matter which of its clauses comes first.
    if has_same_wording and link.starts_range and before.links[at].starts_range { continue }
    partner = if is_citation and has_same_wording {
      some(at)
    } else {
      by_reason.get(link.reason.key())
    }

    was = old_targets[partner else continue]
    if was == now { continue }
    found.add(Repointing {
      reason: link.reason,
      lost: difference(was.clauses, now.clauses),
      gained: difference(now.clauses, was.clauses),
    })
  }

  found.keys()
}

// `surviving` gives the new position of a clause that's in both versions.
fn target(link: Link, surviving: fn(Size) -> Size?) -> Target {
  var kept = link.targets.filter_map(at => surviving(at)).sorted()
  kept.dedup()
  name: Reason? = if kept.is_empty() { link.reason.key() } else { none }
  Target { clauses: kept, item: link.item.map(it => (surviving(it.holder), it.label)), name }
}

fn difference(these: [Size], those: [Size]) -> List<Size> {
  Set.of(these).difference(Set.of(those)).keys()
}

// ## Broken references

fn Comparison.broken_citations(self) -> List<Breakage> {
  var found = List<Breakage>()
  for at, reading in @after.readings {
    var known = Set<Text>()
    if @old_positions[at] is some(before) {
      known.extend(@before.readings[before].broken.map(number => number.key))
    }

    for number in reading.broken {
      if known.add(number.key) { found.push(Breakage { at, reason: :cites(number.text()) }) }
    }
  }

  found
}

// The uses of terms that were defined before, and aren't now. A term that's still defined with
// other marks has kept all its spellings in the glossary, so none of its uses counts.
fn Comparison.broken_terms(self) -> List<Breakage> {
  lost = Set.of(@before.terms).difference(Set.of(@after.terms)).keys()
  if lost.is_empty() { return [] }
  first_lost = @after.terms.size
  var glossary = @after.glossary, found = List<Breakage>()
  glossary.add(lost, first_lost)
  for at, clause in @after.clauses {
    for term in glossary.used_in(clause.text) {
      if term >= first_lost {
        found.push(Breakage { at, reason: :uses_term(lost[term - first_lost]) })
      }
    }
  }

  found
}
