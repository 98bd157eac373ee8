// Why comparing two Targets says whether their links point at the same text.
part of changes

spec fn Target.is_tidy(self, link: Link) -> Bool {
  (if @clauses.size == 0 { @name == link.name() } else { @name is none })
    and @item?.1 == link.item?.label
}

spec fn Comparison.are_old_survivors(self, positions: [Size], kept: [Size]) -> Bool {
  kept.strictly_sorted((a, b) => a < b)
    and kept.all(to => positions.any(from => @is_same_clause(from, to)))
    and positions.all(from => @new_positions.get(from) is not some(some(to)) or kept.has(to))
}

spec fn Comparison.are_new_survivors(self, positions: [Size], kept: [Size]) -> Bool {
  kept.strictly_sorted((a, b) => a < b)
    and kept.all(to => positions.has(to))
    and positions.all(to => not @is_kept(to) or kept.has(to))
}

spec fn Comparison.is_old_target(self, link: Link, target: Target) -> Bool {
  target.is_tidy(link)
    and @are_old_survivors(link.targets, target.clauses)
    and (link.item is not some(item)
      or (target.item is some((holders, _)) and @are_old_survivors(item.holders, holders)))
}

spec fn Comparison.is_new_target(self, link: Link, target: Target) -> Bool {
  target.is_tidy(link)
    and @are_new_survivors(link.targets, target.clauses)
    and (link.item is not some(item)
      or (target.item is some((holders, _)) and @are_new_survivors(item.holders, holders)))
}

proof fn compares_targets(
  comparison: Comparison,
  old_link: Link,
  was: Target,
  link: Link,
  now: Target,
) {
  require comparison.is_old_target(old_link, was) and comparison.is_new_target(link, now)

  claim if comparison.point_alike(old_link, link) { was == now }
  claim if comparison.point_apart(old_link, link) { was != now }

  if comparison.point_alike(old_link, link) {
    same_members_sorted(was.clauses, now.clauses, (a, b) => a < b)
    if (was.item, now.item) is (some((from, _)), some((to, _))) {
      same_members_sorted(from, to, (a, b) => a < b)
    }
  }
}
