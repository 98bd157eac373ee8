// What the proofs in pairing.stet keep track of.
part of pairing

spec fn are_by_wording(groups: Groups, before: [Clause], after: [Clause], kinds: [Kind]) -> Bool {
  every words, alike in groups {
    every member in alike.before { reads(before, member.id, words, kinds) }
      and every member in alike.after { reads(after, member.id, words, kinds) }
  }
}

// Each of these clauses is in the group for its wording.
spec fn has_each(
  groups: Groups,
  before: [Clause],
  after: [Clause],
  among: Set<ClauseId>,
  except: Set<ClauseId>,
  kinds: [Kind],
) -> Bool {
  every clause in before {
    not among.has(clause.id)
      or except.has(clause.id)
      or (groups.get(outline.wording(clause, kinds)) is some(alike) and alike.before.size > 0)
  }
    and every clause in after {
      not among.has(clause.id)
        or except.has(clause.id)
        or (groups.get(outline.wording(clause, kinds)) is some(alike) and alike.after.size > 0)
    }
}

spec fn has_none_of(groups: Groups, ids: Set<ClauseId>) -> Bool {
  every _, alike in groups {
    alike.before.all(it => not ids.has(it.id)) and alike.after.all(it => not ids.has(it.id))
  }
}

spec fn is_within(pairing: Pairing, groups: Groups) -> Bool {
  every id, original in pairing.originals {
    any _, alike in groups { alike.has_both(original, id) }
  }
}

spec fn has_settled_all(pairing: Pairing, groups: Groups, written: Set<ClauseId>) -> Bool {
  every _, alike in groups { pairing.has_settled(alike, written) }
}

// If the group is one written clause in each version, they haven't both been left unpaired.
spec fn Pairing.has_settled(self, alike: Alike, written: Set<ClauseId>) -> Bool {
  was = alike.before.first() else return true
  now = alike.after.first() else return true
  is_one_each = alike.before.all(it => it.id == was.id) and alike.after.all(it => it.id == now.id)
  if is_one_each and written.has(was.id) and written.has(now.id) {
    @claimed.has(was.id) or @originals.has(now.id)
  } else {
    true
  }
}

spec fn Alike.has_both(self, original: ClauseId, id: ClauseId) -> Bool {
  @before.any(it => it.id == original) and @after.any(it => it.id == id)
}

spec fn Alike.is_part_of(self, whole: Alike) -> Bool {
  @before.all(it => whole.before.has(it)) and @after.all(it => whole.after.has(it))
}

// Every earlier pair is kept, and every new one is of clauses in this group.
spec fn Pairing.adds_to(self, earlier: Pairing, alike: Alike) -> Bool {
  every id, original in earlier.originals { @originals.get(id) == original }
    and every original in earlier.claimed { @claimed.has(original) }
    and every id, original in @originals {
      earlier.originals.has(id) or alike.has_both(original, id)
    }
}

proof fn only_match_is_paired(
  pairing: Pairing,
  groups: Groups,
  edited: Edited,
  before: [Clause],
  was: Clause,
  after: [Clause],
  now: Clause,
) {
  require are_by_wording(groups, before, after, kinds_in(before, after))
  require has_each(
    groups,
    before,
    after,
    edited.written,
    edited.named_by_move,
    kinds_in(before, after),
  )
  require is_within(pairing, groups) and has_settled_all(pairing, groups, edited.written)
  require before.has(was) and after.has(now)
  require edited.goes_by_wording(was.id) and edited.goes_by_wording(now.id)
  require are_only_match(before, was, after, now)

  claim pairing.id_for(now.id) == was.id

  words = outline.wording(was, kinds_in(before, after))
  alike = groups[words]
  prove alike.before.size > 0 and alike.after.size > 0
  prove alike.before.all(it => it.id == was.id) and alike.after.all(it => it.id == now.id)
  prove pairing.has_settled(alike, edited.written)
  prove every id, original in pairing.originals { read_the_same(before, original, after, id) }
}

proof fn others_keep_their_ids(pairing: Pairing, groups: Groups, ids: Set<ClauseId>) {
  require is_within(pairing, groups) and has_none_of(groups, ids)

  claim every id in ids { pairing.id_for(id) == id }
}
