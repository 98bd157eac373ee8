// What commands.stet claims of the notices for an edit, and what follows from that. None of this is
// built.
part of commands

// Whether a lawyer has one new notice that says all that they're owed, or none if that's nothing.
spec fn is_told(
  before: Inboxes,
  after: Inboxes,
  lawyer: Str,
  comparison: Comparison,
  watched: Set<ClauseId>,
) -> Bool {
  any found: Impact {
    is_affected = found.findings.size + found.breakages.size > 0
    is_owed(found, comparison, watched)
      and if is_affected or found.renumbered.size + found.unwatched.size > 0 {
        after.new_notice(before, lawyer) is some((heading, body))
          and heading.starts_with(if is_affected { "affected " } else { "renumbered " })
          and notices.says(body, comparison, found)
      } else {
        after.last(lawyer) == before.last(lawyer)
      }
  }
}

spec fn is_owed(found: Impact, comparison: Comparison, watched: Set<ClauseId>) -> Bool {
  found.is_true(comparison, watched) and found.is_complete(comparison, watched)
}

// Put plainly, a lawyer whose clause relies on a change, by any number of steps, is told.
pub proof fn nobody_is_missed(
  before: Inboxes,
  after: Inboxes,
  lawyer: Str,
  comparison: Comparison,
  watched: Set<ClauseId>,
  is_old: Bool,
  way: List<Size>,
) {
  require is_told(before, after, lawyer, comparison, watched)
  require impact.is_cause(comparison, is_old, way, watched)

  claim after.new_notice(before, lawyer) is some((heading, _)) and heading.starts_with("affected ")

  // Whatever they're owed has a finding for that change.
  prove every found: Impact {
    if found.is_complete(comparison, watched) { found.findings.size > 0 }
  }
}

// And if nothing has changed or broken, as after plain renumbering, nobody is told that it has.
pub proof fn nobody_is_alarmed(
  before: Inboxes,
  after: Inboxes,
  lawyer: Str,
  comparison: Comparison,
  watched: Set<ClauseId>,
) {
  require is_told(before, after, lawyer, comparison, watched)
  require comparison.changes.is_empty() and comparison.breakages.is_empty()

  claim after.last(lawyer) == before.last(lawyer)
    or (after.new_notice(before, lawyer) is some((heading, _))
      and heading.starts_with("renumbered "))
}
