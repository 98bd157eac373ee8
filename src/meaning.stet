// The terms in which changes.stet makes its claims. None of this is built. Keep it apart from the
// code that it judges.
part of changes

// Each wanted clause has the position of its id in the version, or none if that isn't there.
pub spec fn are_positions(positions: [Size?], version: [Clause], wanted: [Clause]) -> Bool {
  positions.size == wanted.size and every i, clause in wanted {
    match positions[i] {
      some(at) => at < version.size and version[at].id == clause.id
      none => version.all(it => it.id != clause.id)
    }
  }
}

// ## Changes of meaning

// Every clause is still there and means the same, no other is added, and none has lost a term.
pub spec fn Comparison.is_only_renumbering(self) -> Bool {
  @new_positions.all(it => it is not none)
    and @keeps_every_term()
    and every at, now in @after.readings {
      @old_positions[at] is some(was)
        and @means_the_same(@before.readings[was], now)
        and not @gains_or_loses_a_term(was, at)
        and now.broken.all(number => @before.readings[was].broken.any(it => it.key == number.key))
    }
}

// Whether no clause is new, and each term that was defined for one still is.
pub spec fn Comparison.keeps_every_term(self) -> Bool {
  every at, position in @old_positions {
    position is some(was)
      and every term: Text { not @before.has_term(was, term) or @after.has_term(at, term) }
  }
}

// Whether a clause has the same wording, and each of its references points at the same text.
pub spec fn Comparison.means_the_same(self, was: Reading, now: Reading) -> Bool {
  was.wording == now.wording and every i, old_link in was.links {
    every j, new_link in now.links {
      not is_same_reference(i, old_link, j, new_link) or @point_alike(old_link, new_link)
    }
  }
}

// In clauses with the same wording, citations are known by their order, and terms by their names.
pub spec fn is_same_reference(i: Int, was: Link, j: Int, now: Link) -> Bool {
  if now.reason is :cites(_) {
    i == j and not (was.starts_range and now.starts_range)
  } else {
    was.reason.key() == now.reason.key()
  }
}

// Whether two links cover the same clauses and items. If they cover none, their names are the same.
pub spec fn Comparison.point_alike(self, was: Link, now: Link) -> Bool {
  @are_same_clauses(was.targets, now.targets)
    and (now.targets.size > 0 or was.name() == now.name())
    and match (was.item, now.item) {
      (some(from), some(to)) =>
        from.label == to.label and @are_same_clauses(from.holders, to.holders)
      (from, to) => from is none and to is none
    }
}

pub spec fn Comparison.are_same_clauses(self, was: [Size], now: [Size]) -> Bool {
  was.all(from => now.any(to => @is_same_clause(from, to)))
    and now.all(to => was.any(from => @is_same_clause(from, to)))
}

pub spec fn Comparison.is_same_clause(self, from: Size, to: Size) -> Bool {
  from < @new_positions.size and @new_positions[from] == to
}

// Whether the clause at this new position was in the old version too.
pub spec fn Comparison.is_kept(self, at: Size) -> Bool { @old_positions.get(at) is some(some(_)) }

// Whether a clause that's in both versions is covered by just one of two links, or they name
// different items.
pub spec fn Comparison.point_apart(self, was: Link, now: Link) -> Bool {
  was.item?.label != now.item?.label
    or was.targets.any(
      from => @new_positions.get(from) is some(some(to)) and not now.targets.has(to)
    )
    or now.targets.any(
      to => @is_kept(to) and not was.targets.any(from => @is_same_clause(from, to))
    )
}

pub spec fn Comparison.is_repointed(self, was: Reading, now: Reading) -> Bool {
  any j, link in now.links { @is_repointed_at(was, j, link) }
}

// Whether the clause had its reference at `j` before, and it then pointed elsewhere.
pub spec fn Comparison.is_repointed_at(self, was: Reading, j: Int, link: Link) -> Bool {
  any i, old_link in was.links { is_same_reference(i, old_link, j, link) }
    and every i, old_link in was.links {
      not is_same_reference(i, old_link, j, link) or @point_apart(old_link, link)
    }
}

// Whether a clause uses a term in just one version, though the other has a definition with the same
// words. That's local to another schedule, or else the term has stopped sharing another's spelling.
pub spec fn Comparison.gains_or_loses_a_term(self, was: Int, at: Int) -> Bool {
  (@before.definitions.scopes.any(it => it != no_schedule)
      or @after.definitions.scopes.any(it => it != no_schedule))
    and (is_shut_out_or_unshared(@before, was, @after, at, @new_positions)
      or is_shut_out_or_unshared(@after, at, @before, was, @old_positions))
}

spec fn is_shut_out_or_unshared(
  one: Outline,
  here: Int,
  other: Outline,
  there: Int,
  twins: [Size?],
) -> Bool {
  0 <= here < one.clauses.size
    and 0 <= there < other.clauses.size
    and any link in one.readings[here].links {
      link.reason.key() is :uses_term(term)
        and other.readings[there].links.all(it => it.reason.key() != link.reason.key())
        and any it in one.definitions_for(here, term) {
          twins.get(it.at) is some(some(twin))
            and other.readings.get(twin)?.wording == one.readings.get(it.at)?.wording
            and if other.has_term(there, term) {
              link.is_shared
            } else {
              other.definitions.scopes.get(twin) is some(scope)
                and scope != no_schedule
                and scope != other.schedule(there)
            }
        }
    }
}

pub spec fn Comparison.has_cause(self, change: Change) -> Bool {
  match change {
    :added(at) => at < @old_positions.size and @old_positions[at] is none
    :removed(at) => at < @new_positions.size and @new_positions[at] is none
    :altered(was, at, _) => {
      at < @old_positions.size
        and @old_positions[at] == was
        and (@gains_or_loses_a_term(was, at)
          or not @means_the_same(@before.readings[was], @after.readings[at]))
    }
  }
}

// Whether these have each clause that was removed, added, reworded or repointed.
pub spec fn Comparison.are_all_listed(self, changes: [Change]) -> Bool {
  every at, now in @new_positions { now is not none or changes.any(it => it.before() == at) }
    and every at in 0..@old_positions.size {
      not @has_new_meaning(at) or changes.any(it => it.after() == at)
    }
}

pub spec fn Comparison.has_new_meaning(self, at: Int) -> Bool {
  some(some(was)) = @old_positions.get(at) else return true
  @before.readings[was].wording != @after.readings[at].wording
    or @is_repointed(@before.readings[was], @after.readings[at])
    or @gains_or_loses_a_term(was, at)
}

// ## Broken references

// Whether the clause that's now at this position already cited this missing number, by its key.
pub spec fn Comparison.was_broken(self, at: Int, key: Str) -> Bool {
  @old_positions.get(at) is some(some(was))
    and @before.readings[was].broken.any(it => it.key == key)
}

pub spec fn Comparison.reports(self, breakage: Breakage, at: Int, key: Str) -> Bool {
  breakage.at == at
    and breakage.reason is :cites(cited)
    and @after.readings.get(at) is some(reading)
    and reading.broken.any(it => it.key == key and it.name == cited)
}

pub spec fn Comparison.is_newly_broken_citation(self, breakage: Breakage) -> Bool {
  @after.readings.get(breakage.at) is some(reading) and reading.broken.any(it => {
    @reports(breakage, breakage.at, it.key) and not @was_broken(breakage.at, it.key)
  })
}

// Whether these have each newly broken citation in the first `count` clauses.
pub spec fn Comparison.has_broken_citations(self, breakages: [Breakage], count: Int) -> Bool {
  every at, reading in @after.readings {
    at >= count or reading.broken.all(number => {
      @was_broken(at, number.key) or breakages.any(it => @reports(it, at, number.key))
    })
  }
}

// Whether it's a term that was defined for its clause and isn't now, or any term of a new clause.
pub spec fn Comparison.is_lost_term(self, breakage: Breakage) -> Bool {
  :uses_term(name) = breakage.reason else return false
  position = @old_positions.get(breakage.at) else return false
  was = position else return true
  any term: Text { @has_lost(was, breakage.at, term, name) }
}

pub spec fn Comparison.has_lost(self, was: Size, at: Size, term: Text, name: Text) -> Bool {
  @before.has_term(was, term)
    and not @after.has_term(at, term)
    and @before.definitions.of(term, @before.clauses[was].number.schedule_key())[0].name == name
}
