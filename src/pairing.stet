// Decides which clause is which after an edit. A negotiator may renumber without MOVE, by putting
// each text under its new number, and a clause's id then has to follow its wording.
import ./clauses { Clause, ClauseId, Place, places }
import ./numbers
import ./outline

// The clauses that an edit put or deleted, and those that it moved other than with their parent.
pub data Edited { written: Set<ClauseId> = Set(), moved: Set<ClauseId> = Set() }

// `originals` takes the id that the edit's steps left on a clause to that of the old clause that it
// is. `claimed` has those old ids.
pub type Pairing { originals: Map<ClauseId, ClauseId> = Map(), claimed: Set<ClauseId> = Set() }

// The id that a clause should have. It's none if its own has gone to another, and it needs a new
// one.
pub fn Pairing.id_for(self, id: ClauseId) -> ClauseId? {
  @originals.get(id) else if @claimed.has(id) { none } else { id }
}

// The clauses that have one wording, such as "Not used.", in each version.
data Alike { before: List<Place> = [], after: List<Place> = [] }

pub fn of(before: [Clause], after: [Clause], edited: Edited) -> Pairing {
  groups = groups_in_question(before, after, edited.written)

  // Parents may read the same too, so each round goes by where the last one took them to be, and
  // settles one more level.
  var pairing = Pairing {}
  for _ in 0..=numbers.max_parts {
    var next = Pairing {}
    for alike in groups {
      next.keep_moved(alike, edited.moved)
      next.pair_by_parent(alike, edited.moved, parents: pairing)
      next.pair_the_rest(alike, edited.written)
    }

    if next == pairing { break }
    pairing = next
  }

  pairing
}

// ## Which clauses may have been renumbered

fn groups_in_question(before: [Clause], after: [Clause], written: Set<ClauseId>) -> List<Alike> {
  var wordings = Map<Text, Text>()  // by text, since they're slow to find
  shifting = group_by_wording(before, after, written, edit wordings).flat_map(it => it.shifting())
  standing = left_standing(before, after, Set.of(shifting))
  group_by_wording(before, after, written.union(standing), edit wordings)
}

fn group_by_wording(
  before: [Clause],
  after: [Clause],
  among: Set<ClauseId>,
  edit wordings: Map<Text, Text>,
) -> List<Alike> {
  var groups = Map<Text, Alike>()
  for at, place in places(before) {
    if not among.has(place.id) { continue }
    groups.get_or_insert(wording(before[at].text, edit wordings), Alike {}).before.push(place)
  }

  for at, place in places(after) {
    if not among.has(place.id) { continue }
    groups.get_or_insert(wording(after[at].text, edit wordings), Alike {}).after.push(place)
  }

  groups.values()
}

fn wording(text: Str, edit known: Map<Text, Text>) -> Text {
  known.get_or_insert_by(text, () => outline.wording(text))
}

// The clauses among which this wording may have been renumbered.
fn Alike.shifting(self) -> List<ClauseId> {
  ids = Set.of((@before + @after).map(it => it.id))
  if @before.is_empty() or @after.is_empty() or ids.size == 1 { [] } else { ids.keys() }
}

// A negotiator needn't put a text where it already stands. So a sub-clause may have been renumbered
// without being written, if its parent may have been, or a clause with its very text.
fn left_standing(before: [Clause], after: [Clause], shifting: Set<ClauseId>) -> Set<ClauseId> {
  texts = Set.of(before.filter(clause => shifting.has(clause.id)).map(clause => copy clause.text))
  var found = Set<ClauseId>()
  for at, place in places(after) {
    parent = place.parent else continue
    if shifting.has(parent) or found.has(parent) or texts.has(after[at].text) {
      found.add(place.id)
    }
  }

  found
}

// ## Pairing the clauses that read the same

// If the same clauses have this wording as before, MOVE has already said which is which.
fn Pairing.keep_moved(edit self, alike: Alike, moved: Set<ClauseId>) {
  ids = Set.of(alike.after.map(it => it.id))
  if ids != Set.of(alike.before.map(it => it.id)) { return }
  stayed = ids.intersection(moved).keys()
  @pair(stayed, stayed)
}

// The clauses with none above them count as having the same parent.
fn Pairing.pair_by_parent(edit self, alike: Alike, moved: Set<ClauseId>, parents: Pairing) {
  var families = Map<ClauseId?, Alike>()
  for place in alike.before {
    if not moved.has(place.id) {
      families.get_or_insert(place.parent, Alike {}).before.push(place)
    }
  }

  for place in alike.after {
    if moved.has(place.id) { continue }
    parent = if place.parent is some(id) { some(parents.id_for(id) else continue) } else { none }
    families.get_or_insert(parent, Alike {}).after.push(place)
  }

  for _, family in families {
    @pair(family.before.map(it => it.id), family.after.map(it => it.id))
  }
}

// A clause that wasn't written keeps its id, unless it has been paired in one of the versions.
fn Pairing.pair_the_rest(edit self, alike: Alike, written: Set<ClauseId>) {
  originals = alike.before
    .map(it => it.id)
    .filter(id => not @claimed.has(id) and (written.has(id) or @originals.has(id)))
  ids = alike.after
    .map(it => it.id)
    .filter(id => not @originals.has(id) and (written.has(id) or @claimed.has(id)))
  @pair(originals, ids)
}

// Clauses that read the same can only be paired if there are as many as before. They're paired in
// order, unless they're the very same clauses.
fn Pairing.pair(edit self, originals: [ClauseId], ids: [ClauseId]) {
  if originals.size != ids.size { return }
  have_stayed = Set.of(ids) == Set.of(originals)
  for at, id in ids {
    @originals[id] = if have_stayed { id } else { originals[at] }
  }

  @claimed.extend(originals)
}
