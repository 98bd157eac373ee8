// Why comparing two Targets says whether their links point at the same text.
part of changes

spec fn Target.is_tidy(self, link: Link) -> Bool {
  @clauses.strictly_sorted((a, b) => a < b)
    and (if @clauses.size == 0 { @name == link.reason.key() } else { @name is none })
    and @item?.1 == link.item?.label
}

spec fn Comparison.is_old_target(self, link: Link, target: Target) -> Bool {
  target.is_tidy(link)
    and target.clauses.all(to => link.targets.any(from => @is_same_clause(from, to)))
    and link.targets.all(
      from => @new_positions.get(from) is not some(some(to)) or target.clauses.has(to)
    )
    and (link.item is not some(item)
      or @new_positions.get(item.holder) == target.item.map(it => it.0))
}

spec fn Comparison.is_new_target(self, link: Link, target: Target) -> Bool {
  target.is_tidy(link)
    and target.clauses.all(to => link.targets.has(to))
    and link.targets.all(to => not @is_kept(to) or target.clauses.has(to))
    and (link.item is not some(item) or not @is_kept(item.holder) or target.item?.0 == item.holder)
}

proof fn compares_targets(
  comparison: Comparison,
  old_link: Link,
  was: Target,
  link: Link,
  now: Target,
) {
  require comparison.is_old_target(old_link, was) and comparison.is_new_target(link, now)

  claim if comparison.point_alike(old_link, link) { was == now }
  claim if comparison.point_apart(old_link, link) { was != now }

  if comparison.point_alike(old_link, link) {
    same_members_sorted(was.clauses, now.clauses, (a, b) => a < b)
  }
}
