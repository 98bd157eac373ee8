// Compares two versions of a contract. A clause's number is no part of its meaning: what counts is
// its wording, and which clauses its references point at.
part meaning, proofs/changes

import ./clauses { Clause }
import ./numbers { no_schedule }
import ./outline { Link, Outline, Reading, Reason }
import ./uses

// A reference that no longer covers the clauses in `lost`, and now covers those in `gained`. These
// are positions in the new version.
pub data Repointing { reason: Reason, lost: List<Size>, gained: List<Size> }

// A clause whose meaning has changed, by its position in each version that has it.
pub type Change =
  | added(after: Size)
  | removed(before: Size)
  | altered(before: Size, after: Size, repointings: List<Repointing>)

pub fn Change.before(self) -> Size? {
  match self {
    :added(_) => none
    :removed(before) | :altered(before, _, _) => before
  }
}

pub fn Change.after(self) -> Size? {
  match self {
    :removed(_) => none
    :added(after) | :altered(_, after, _) => after
  }
}

pub fn Change.position(self, is_old: Bool) -> Size? {
  if is_old { @before() } else { @after() }
}

// A reference that's newly broken, in the clause at this position of the new version.
pub data Breakage { at: Size, reason: Reason }

pub type Comparison {
  pub readonly before: Outline,
  pub readonly after: Outline,
  pub readonly new_positions: List<Size?>,  // for each old clause, or none if it was removed
  pub readonly old_positions: List<Size?>,  // for each new clause, or none if it was added
  pub readonly changes: List<Change> = [],
  pub readonly breakages: List<Breakage> = [],
}
  claim are_positions(@new_positions, @after.clauses, @before.clauses)
  claim are_positions(@old_positions, @before.clauses, @after.clauses)

pub fn Comparison.version(self, is_old: Bool) -> read Outline {
  if is_old { @before } else { @after }
}

// What a reference points at. It leaves out the clauses that were added or removed, since each of
// those is a change of its own. If no others are left, all that there is to go by is its `name`.
data Target { clauses: List<Size>, item: (List<Size>, Text)?, name: Reason? }

pub fn compare(take before: Outline, take after: Outline) -> Comparison {
  claim identical(result.before, old before) and identical(result.after, old after)

  // Renumbering that leaves every reference pointing at the same text changes and breaks nothing.
  claim if result.is_only_renumbering() {
    result.changes.is_empty() and result.breakages.is_empty()
  }

  // Whatever else an edit does, no clause is reported without cause, and none is missed.
  claim result.changes.all(change => result.has_cause(change))
  claim result.are_all_listed(result.changes)

  // A citation is reported when it breaks. Neither it nor a term is while it stays broken.
  claim result.has_broken_citations(result.breakages, result.after.clauses.size)
  claim result.breakages.all(it => result.is_lost_term(it) or result.is_newly_broken_citation(it))

  new_positions = positions_in(after.clauses, before.clauses)
  old_positions = positions_in(before.clauses, after.clauses)
  var comparison = Comparison { before, after, new_positions, old_positions }
  comparison.changes = comparison.find_changes()
  comparison.breakages = comparison.broken_citations() + comparison.broken_terms()

  // Renumbering gives no change a cause, so there can't be a first one.
  prove if comparison.changes.size > 0 {
    comparison.has_cause(comparison.changes[0]) and not comparison.is_only_renumbering()
  }

  comparison
}

fn positions_in(version: [Clause], wanted: [Clause]) -> List<Size?> {
  claim are_positions(result, version, wanted)

  positions = Map.of_pairs(List.filled_by(version.size, at => (version[at].id, Size(at))))
  wanted.map(clause => positions.get(clause.id))
}

// ## Changes of meaning

fn Comparison.find_changes(self) -> List<Change> {
  claim result.all(change => @has_cause(change))
  claim @are_all_listed(result)

  has_scopes = @has_local_scopes()
  var found = List<Change>()
  for after, reading in @after.readings {
    invariant found.all(change => @has_cause(change))
    invariant every at in 0..after {
      not @has_new_meaning(at) or found.any(it => it.after() == at)
    }

    before = @old_positions[after] else {
      found.push(:added(after))
      continue
    }

    is_reworded = reading.wording != @before.readings[before].wording
    var repointings = @repointings(@before.readings[before], reading)
    if has_scopes and not is_reworded { repointings.append(@terms_gained_or_lost(before, after)) }
    if is_reworded or not repointings.is_empty() {
      found.push(:altered(before, after, repointings))
    }
  }

  for before, after in @new_positions {
    invariant found.all(change => @has_cause(change))

    if after is none { found.push(:removed(before)) }
  }

  found
}

fn Comparison.has_local_scopes(self) -> Bool {
  @before.definitions.has_local_scopes() or @after.definitions.has_local_scopes()
}

fn Comparison.repointings(self, before: Reading, after: Reading) -> List<Repointing> {
  claim if @means_the_same(before, after) { result.is_empty() }
  claim if before.wording == after.wording and @is_repointed(before, after) {
    not result.is_empty()
  }

  old_targets = before.links.map(link => @old_target(link))
  var by_reason = Map<Reason, Size>(), cited_before = Set<Target>()
  for at, link in before.links {
    invariant every key, i in by_reason { i < at and before.links[i].reason.key() == key }
    invariant every i in 0..at { by_reason.has(before.links[i].reason.key()) }

    by_reason[link.reason.key()] = at
    if link.reason is :cites(_) { cited_before.add(old_targets[at]) }
  }

  has_same_wording = before.wording == after.wording
  var found = Set<Repointing>()
  for at, link in after.links {
    invariant if @means_the_same(before, after) { found.is_empty() }
    invariant if has_same_wording and found.is_empty() {
      every j in 0..at { not @is_repointed_at(before, j, after.links[j]) }
    }

    now = @new_target(link)

    // With the same wording, the citations pair up in order. Otherwise one is only known to have
    // gone astray if it kept its number, and points at something that wasn't cited before.
    is_citation = link.reason is :cites(_)
    if is_citation and not has_same_wording and cited_before.has(now) { continue }
    is_in_order = is_citation and has_same_wording
    partner = if is_in_order { at } else { by_reason.get(link.reason.key()) else continue }

    // A range is compared as a whole, so it doesn't matter which of its clauses comes first.
    if is_in_order and link.starts_range and before.links[partner].starts_range { continue }
    was = old_targets[partner]
    proof compares_targets(self, before.links[partner], was, link, now)
    if was == now { continue }
    found.add(Repointing {
      reason: link.reason,
      lost: difference(was.clauses, now.clauses),
      gained: difference(now.clauses, was.clauses),
    })
  }

  found.keys()
}

// The terms that a clause has lost or gained because a definition stopped or started counting for
// it, or for a spelling that it has. Only one version has a link for each, and no other change need
// lead to the clause.
fn Comparison.terms_gained_or_lost(self, before: Size, after: Size) -> List<Repointing> {
  proved require @has_local_scopes()

  claim result.is_empty() != @gains_or_loses_a_term(before, after)

  old_reasons = @before.readings[before].reason_keys()
  new_reasons = @after.readings[after].reason_keys()
  var found = List<Repointing>()
  for link in @before.readings[before].links {
    if not new_reasons.has(link.reason.key())
        and @is_out_of_scope_or_unshared(link, is_old: true, before, after) {
      found.push(Repointing { reason: link.reason, lost: @old_survivors(link.targets), gained: [] })
    }
  }

  for link in @after.readings[after].links {
    if not old_reasons.has(link.reason.key())
        and @is_out_of_scope_or_unshared(link, is_old: false, after, before) {
      found.push(Repointing { reason: link.reason, lost: [], gained: @new_survivors(link.targets) })
    }
  }

  found
}

// Whether a term that a clause only uses `here` has its definition word for word `there`, in the
// other version, where it doesn't count for the clause or no longer shares another's spelling.
fn Comparison.is_out_of_scope_or_unshared(
  self,
  link: Link,
  is_old: Bool,
  here: Size,
  there: Size,
) -> Bool {
  :uses_term(term) = link.reason.key() else return false
  version = @version(is_old)
  other = @version(not is_old)
  is_defined = not other.definitions_for(there, term).is_empty()
  if is_defined and not link.is_shared { return false }
  positions = if is_old { @new_positions } else { @old_positions }
  version.definitions_for(here, term).any(it => {
    positions[it.at] is some(same)
      and other.readings[same].wording == version.readings[it.at].wording
      and (is_defined or not other.definitions.counts_in(same, other.schedule(there)))
  })
}

fn Comparison.old_target(self, link: Link) -> Target {
  claim @is_old_target(link, result)

  target(link, @old_survivors(link.targets), @old_survivors(link.holders()))
}

fn Comparison.new_target(self, link: Link) -> Target {
  claim @is_new_target(link, result)

  target(link, @new_survivors(link.targets), @new_survivors(link.holders()))
}

fn target(link: Link, take clauses: List<Size>, holders: [Size]) -> Target {
  name: Reason? = if clauses.is_empty() { link.name() } else { none }
  Target { clauses, item: link.item.map(it => (copy holders, it.label)), name }
}

// The new positions of those of these clauses that are in both versions.
fn Comparison.old_survivors(self, positions: [Size]) -> List<Size> {
  claim @are_old_survivors(positions, result)

  tidied(positions.filter_map(at => @new_positions[at]))
}

fn Comparison.new_survivors(self, positions: [Size]) -> List<Size> {
  claim @are_new_survivors(positions, result)

  tidied(positions.filter(at => @old_positions[at] is not none))
}

fn tidied(take positions: List<Size>) -> List<Size> {
  positions.sort()
  positions.dedup()
  positions
}

fn difference(these: [Size], those: [Size]) -> List<Size> {
  Set.of(these).difference(Set.of(those)).keys()
}

// ## Broken references

fn Comparison.broken_citations(self) -> List<Breakage> {
  claim result.all(it => @is_newly_broken_citation(it))
  claim @has_broken_citations(result, @after.readings.size)

  var found = List<Breakage>()
  for at, reading in @after.readings {
    var known = Set<Text>()
    if @old_positions[at] is some(before) {
      known.extend(@before.readings[before].broken.map(number => number.key))
    }

    for i, number in reading.broken {
      invariant found.all(it => @is_newly_broken_citation(it))
      invariant @has_broken_citations(found, at)
      invariant every key: Text {
        if @was_broken(at, key) { known.has(key) }
      }

      invariant every key in known {
        @was_broken(at, key) or found.any(it => @reports(it, at, key))
      }

      invariant every earlier in reading.broken[..i] { known.has(earlier.key) }

      if known.add(number.key) { found.push(Breakage { at, reason: :cites(number.name) }) }
    }
  }

  Set.of(found).keys()  // A clause may cite one number both with its schedule and without.
}

// The uses of terms that were defined for their clause before, and aren't now.
fn Comparison.broken_terms(self) -> List<Breakage> {
  claim if @keeps_every_term() { result.is_empty() }
  claim result.all(it => @is_lost_term(it))

  was = @before.definitions
  now = @after.definitions
  has_lost_common_terms = was.has_lost_common_terms(now)
  origins = @schedule_origins()
  var found = List<Breakage>()
  for at, clause in @after.clauses {
    schedule = @after.schedule(at)
    old_schedule: Str = match @old_positions[at] {
      some(before) => @before.schedule(before)
      none => origins.get(schedule) else schedule
    }

    if not has_lost_common_terms and not was.has_local_terms(old_schedule) { continue }
    vocabularies = [now.vocabulary(schedule), was.vocabulary(old_schedule)]
    for term in uses.main_terms(clause.text, vocabularies) {
      invariant found.all(it => @is_lost_term(it))

      if now.of(term, schedule).is_empty() {
        name = was.of(term, old_schedule)[0].name
        prove if @old_positions[at] is some(before) { @has_lost(before, at, term, name) }
        found.push(Breakage { at, reason: :uses_term(name) })
      }
    }
  }

  found
}

// What each schedule was before, going by the clauses that are in a schedule in both versions. One
// that has only been given another's old label was `no_schedule`.
fn Comparison.schedule_origins(self) -> Map<Text, Text> {
  var origins = Map<Text, Text>()
  for at, before in @old_positions {
    from = @before.schedule(before else continue)
    to = @after.schedule(at)
    if from == no_schedule or to == no_schedule { continue }
    _ = origins.get_or_insert(from, no_schedule)
    edit origin = origins.get_or_insert(to, no_schedule)
    if origin == no_schedule or from == to { origin = from }
  }

  origins
}
