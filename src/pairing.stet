// Decides which clause is which after an edit. A negotiator may renumber without MOVE, by putting
// each text under its new number, and a clause's id then has to follow its wording.
part proofs/pairing

import ./clauses { Clause, ClauseId, Parentage, kinds_in, parentages }
import ./numbers { Kind }
import ./outline

// What an edit's steps did to which clauses. `MOVE 4 5` names 4, and moves it without its parent.
// If 4 has no clause of its own, it names none, and moves 4.1 and 4.2 without a parent.
pub data Edited {
  written: Set<ClauseId> = Set(),  // put or deleted
  moved_without_parent: Set<ClauseId> = Set(),
  named_by_move: Set<ClauseId> = Set(),  // and in both versions
}

// `originals` takes the id that the edit's steps left on a clause to that of the old clause that it
// is. `claimed` has those old ids.
pub type Pairing {
  pub readonly originals: Map<ClauseId, ClauseId> = Map(),
  claimed: Set<ClauseId> = Set(),
}
  claim every _, original in @originals { @claimed.has(original) }
  claim every id in @claimed {
    any _, original in @originals { original == id }
  }
  claim every id, original in @originals {
    every other, its_original in @originals { id == other or original != its_original }
  }

// The id that a clause should have. It's none if its own has gone to another, and it needs a new
// one.
pub fn Pairing.id_for(self, id: ClauseId) -> ClauseId? {
  @originals.get(id) else if @claimed.has(id) { none } else { id }
}

// No two clauses are taken for the same one.
pub proof fn is_one_to_one(pairing: Pairing, a: ClauseId, b: ClauseId) {
  claim a == b or pairing.id_for(a) is none or pairing.id_for(a) != pairing.id_for(b)
}

// The clauses that have one wording, such as "Not used.", in each version.
data Alike { before: List<Parentage> = [], after: List<Parentage> = [] }
type Groups = Map<Text, Alike>  // by wording

pub fn of(before: [Clause], after: [Clause], edited: Edited) -> Pairing {
  // A clause is only taken for an old one that reads the same.
  claim every id, original in result.originals { read_the_same(before, original, after, id) }

  // A clause that a MOVE named stays that clause, whatever words are put there or elsewhere.
  claim every id in edited.named_by_move { result.id_for(id) == id }

  // Otherwise a text that's put under another number is the same clause, if no other reads like it.
  claim every was in before {
    every now in after {
      if edited.goes_by_wording(was.id)
          and edited.goes_by_wording(now.id)
          and are_only_match(before, was, after, now) {
        result.id_for(now.id) == was.id
      }
    }
  }

  // If nothing was put or deleted, every clause keeps its id.
  claim if edited.written.is_empty() { result.originals.is_empty() }

  groups = groups_in_question(before, after, edited)

  // Parents may read the same too, so each round goes by where the last one took them to be, and
  // settles one more level.
  var pairing = pair_groups(groups, edited, parents: Pairing {})
  for _ in 0..numbers.max_depth {
    // No round pairs across groups, or leaves a clause that has just one match.
    invariant is_within(pairing, groups) and has_settled_all(pairing, groups, edited.written)

    next = pair_groups(groups, edited, parents: pairing)
    if next == pairing { break }
    pairing = next
  }

  prove every was in before {
    every now in after {
      if edited.goes_by_wording(was.id)
          and edited.goes_by_wording(now.id)
          and are_only_match(before, was, after, now) {
        pairing.id_for(now.id) == was.id
      }
    }
  } by {
    only_match_is_paired(pairing, groups, edited, before, was, after, now)
  }

  proof others_keep_their_ids(pairing, groups, edited.named_by_move)
  pairing
}

pub spec fn Edited.goes_by_wording(self, id: ClauseId) -> Bool {
  @written.has(id) and not @named_by_move.has(id)
}

// Whether the old clause and the new one have the same text, apart from their references.
pub spec fn read_the_same(
  before: [Clause],
  original: ClauseId,
  after: [Clause],
  id: ClauseId,
) -> Bool {
  kinds = kinds_in(before, after)
  any was in before {
    was.id == original and reads(after, id, outline.wording(was, kinds), kinds)
  }
}

// Whether these two have the same wording, and no other clause has that, or the id of either.
pub spec fn are_only_match(before: [Clause], was: Clause, after: [Clause], now: Clause) -> Bool {
  kinds = kinds_in(before, after)
  words = outline.wording(was, kinds)
  every it in before { (it.id == was.id) == (outline.wording(it, kinds) == words) }
    and every it in after { (it.id == now.id) == (outline.wording(it, kinds) == words) }
}

spec fn reads(version: [Clause], id: ClauseId, words: Str, kinds: [Kind]) -> Bool {
  any clause in version { clause.id == id and outline.wording(clause, kinds) == words }
}

// ## Which clauses may have been renumbered

fn groups_in_question(before: [Clause], after: [Clause], edited: Edited) -> Groups {
  claim are_by_wording(result, before, after, kinds_in(before, after))
  claim has_each(
    result,
    before,
    after,
    edited.written,
    edited.named_by_move,
    kinds_in(before, after),
  )
  claim has_none_of(result, edited.named_by_move)
  claim if edited.written.is_empty() { result.is_empty() }

  var wordings = Wordings { kinds: kinds_in(before, after) }
  rewritten = group_by_wording(before, after, edited.written, except: Set(), edit wordings)
  standing = left_standing(before, after, Set.of(rewritten.values().flat_map(it => it.shifting())))
  group_by_wording(
    before,
    after,
    edited.written.union(standing),
    except: edited.named_by_move,
    edit wordings,
  )
}

fn group_by_wording(
  before: [Clause],
  after: [Clause],
  among: Set<ClauseId>,
  except: Set<ClauseId>,
  edit wordings: Wordings,
) -> Groups {
  claim wordings.kinds == old wordings.kinds
  claim are_by_wording(result, before, after, wordings.kinds)
  claim has_each(result, before, after, among, except, wordings.kinds)
  claim has_none_of(result, except)
  claim if among.is_empty() { result.is_empty() }

  spec kinds = wordings.kinds
  var groups = Groups()
  for at, member in parentages(before) {
    invariant are_by_wording(groups, before, after, kinds)
      and has_each(groups, before[..at], [], among, except, kinds)

    if not among.has(member.id) or except.has(member.id) { continue }
    groups.get_or_insert(wordings.of(before[at]), Alike {}).before.push(member)
  }

  for at, member in parentages(after) {
    invariant are_by_wording(groups, before, after, kinds)
      and has_each(groups, before, after[..at], among, except, kinds)

    if not among.has(member.id) or except.has(member.id) { continue }
    groups.get_or_insert(wordings.of(after[at]), Alike {}).after.push(member)
  }

  groups
}

// The wording of each text so far, since they're slow to find. It may be another in a schedule.
type Wordings { kinds: List<Kind>, known: Map<(Text, Bool), Text> = Map() }
  claim every key, words in @known { words == outline.wording_of_text(key.0, key.1, @kinds) }

fn Wordings.of(edit self, clause: Clause) -> Text {
  claim @kinds == old @kinds and result == outline.wording(clause, @kinds)

  @known.get_or_insert_by(
    (clause.text, clause.number.is_in_schedule()),
    () => outline.wording(clause, @kinds),
  )
}

// The clauses among which this wording may have been renumbered.
fn Alike.shifting(self) -> List<ClauseId> {
  ids = Set.of((@before + @after).map(it => it.id))
  if @before.is_empty() or @after.is_empty() or ids.size == 1 { [] } else { ids.keys() }
}

// A negotiator needn't put a text where it already stands. So a sub-clause may have been renumbered
// without being written, if its parent may have been, or a clause with its very text.
fn left_standing(before: [Clause], after: [Clause], shifting: Set<ClauseId>) -> Set<ClauseId> {
  claim if shifting.is_empty() { result.is_empty() }

  texts = Set.of(before.filter(clause => shifting.has(clause.id)).map(clause => copy clause.text))
  var found = Set<ClauseId>()
  for at, member in parentages(after) {
    parent = member.parent else continue
    if shifting.has(parent) or found.has(parent) or texts.has(after[at].text) {
      found.add(member.id)
    }
  }

  found
}

// ## Pairing the clauses that read the same

fn pair_groups(groups: Groups, edited: Edited, parents: Pairing) -> Pairing {
  claim is_within(result, groups) and has_settled_all(result, groups, edited.written)

  var pairing = Pairing {}
  for _, alike in groups {
    invariant is_within(pairing, groups)
    invariant every words, it in groups {
      _rest.has(words) or pairing.has_settled(it, edited.written)
    }

    pairing.keep_moved(alike, edited.moved_without_parent)
    pairing.pair_by_parent(alike, edited.moved_without_parent, parents)
    pairing.pair_the_rest(alike, edited.written)
  }

  pairing
}

// If a clause was moved and still has its wording, MOVE has already said which it is.
fn Pairing.keep_moved(edit self, alike: Alike, moved_without_parent: Set<ClauseId>) {
  claim @adds_to(old self, alike)

  ids = Set.of(alike.before.map(it => it.id))
  stayed = alike.after.map(it => it.id).filter(id => ids.has(id) and moved_without_parent.has(id))
  @pair(stayed, stayed)
}

// The clauses with none above them count as having the same parent.
fn Pairing.pair_by_parent(
  edit self,
  alike: Alike,
  moved_without_parent: Set<ClauseId>,
  parents: Pairing,
) {
  claim @adds_to(old self, alike)

  var families = Map<ClauseId?, Alike>()
  for member in alike.before {
    invariant every _, family in families { family.is_part_of(alike) }

    if not moved_without_parent.has(member.id) {
      families.get_or_insert(member.parent, Alike {}).before.push(member)
    }
  }

  for member in alike.after {
    invariant every _, family in families { family.is_part_of(alike) }

    if moved_without_parent.has(member.id) { continue }
    parent = if member.parent is some(id) { some(parents.id_for(id) else continue) } else { none }
    families.get_or_insert(parent, Alike {}).after.push(member)
  }

  for _, family in families {
    invariant @adds_to(old self, alike)

    @pair(family.before.map(it => it.id), family.after.map(it => it.id))
  }
}

// A clause that wasn't written keeps its id, unless it has been paired in one of the versions.
fn Pairing.pair_the_rest(edit self, alike: Alike, written: Set<ClauseId>) {
  claim @adds_to(old self, alike) and @has_settled(alike, written)

  originals = alike.before.map(it => it.id).filter(id => written.has(id) or @originals.has(id))
  ids = alike.after.map(it => it.id).filter(id => written.has(id) or @claimed.has(id))
  @pair(originals, ids)
}

// Pairs those of these clauses that aren't paired yet, if there are as many as before. They're
// paired in order, unless they're the very same clauses.
fn Pairing.pair(edit self, before: [ClauseId], after: [ClauseId]) {
  claim every id, original in old @originals { @originals.get(id) == original }
  claim every id, original in @originals {
    (old @originals).has(id) or (before.has(original) and after.has(id))
  }

  claim if before.size > 0
      and after.size > 0
      and before.all(id => id == before[0])
      and after.all(id => id == after[0]) {
    @claimed.has(before[0]) or @originals.has(after[0])
  }

  free = Set.of(before.filter(id => not @claimed.has(id)))
  unpaired = Set.of(after.filter(id => not @originals.has(id)))
  if free.size != unpaired.size { return }
  ids = unpaired.keys()
  originals = if free == unpaired { unpaired.keys() } else { free.keys() }
  for at, id in ids {
    invariant every i in at..ids.size {
      not @claimed.has(originals[i]) and not @originals.has(ids[i])
    }

    @add(id, originals[at])
  }
}

fn Pairing.add(edit self, id: ClauseId, original: ClauseId) {
  proved require not @claimed.has(original) and not @originals.has(id)

  @originals[id] = original
  @claimed.add(original)
}
