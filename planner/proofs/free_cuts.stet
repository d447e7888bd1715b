// Why counting exits, entries and links tells whether a cut is free.

part of free_cuts

spec fn Nearest.is_of(self, links: [Link], size: Int) -> Bool {
  @first_follower.size == size
    and @last_needed.size == size
    and (every link in links {
      0 <= link.from < link.to < size
        and @first_follower[link.from] <= link.to
        and @last_needed[link.to] >= link.from
    })
    and (every at, to in @first_follower {
      at < to <= size and (to == size or has_link(links, at, to))
    })
    and every at, from in @last_needed {
      -1 <= from < at and (from == -1 or has_link(links, from, at))
    }
}

spec fn Nearest.has_exit(self, cut: Int, at: Int) -> Bool {
  0 <= at < @first_follower.size and at < cut <= @first_follower[at]
}

spec fn Nearest.has_entry(self, cut: Int, at: Int) -> Bool {
  0 <= at < @last_needed.size and @last_needed[at] < cut <= at
}

// The exits of a cut, among the first `count` steps.
spec fn Nearest.exit_count(self, cut: Int, count: Int) -> Int {
  claim 0 <= result <= max(min(count, cut), 0)

  if count <= 0 { return 0 }
  @exit_count(cut, count - 1) + if @has_exit(cut, count - 1) { 1 } else { 0 }
}

spec fn Nearest.entry_count(self, cut: Int, count: Int) -> Int {
  claim 0 <= result <= max(min(count, count - cut), 0)

  if count <= 0 { return 0 }
  @entry_count(cut, count - 1) + if @has_entry(cut, count - 1) { 1 } else { 0 }
}

spec fn Nearest.crosses(self, cut: Int, link: Link) -> Bool {
  @has_exit(cut, link.from) and @has_entry(cut, link.to)
}

spec fn exits_at(changes: [Counts], cut: Int) -> Int {
  changes.first_items(max(cut + 1, 0)).sum(change => change.exits)
}

spec fn entries_at(changes: [Counts], cut: Int) -> Int {
  changes.first_items(max(cut + 1, 0)).sum(change => change.entries)
}

spec fn links_at(changes: [Counts], cut: Int) -> Int {
  changes.first_items(max(cut + 1, 0)).sum(change => change.links)
}

spec fn Counts.is_total_of(self, changes: [Counts]) -> Bool {
  @exits == changes.sum(change => change.exits)
    and @entries == changes.sum(change => change.entries)
    and @links == changes.sum(change => change.links)
}

spec fn Counts.is_within(self, limit: Int) -> Bool {
  -limit <= @exits <= limit and -limit <= @entries <= limit and -limit <= @links <= limit
}

spec fn are_within(changes: [Counts], limit: Int) -> Bool {
  every change in changes { change.is_within(limit) }
}

// Whether the changes add up to each cut's counts, of the first `count` steps and of these links.
spec fn add_up(changes: [Counts], nearest: Nearest, count: Int, links: [Link]) -> Bool {
  every cut in 0..changes.size {
    exits_at(changes, cut) == nearest.exit_count(cut, count)
      and entries_at(changes, cut) == nearest.entry_count(cut, count)
      and links_at(changes, cut) == links.count(link => nearest.crosses(cut, link))
  }
}

proof fn counts_decide(nearest: Nearest, links: [Link], size: Int, cut: Int) {
  require nearest.is_of(links, size) and are_different(links) and 0 < cut < size
  claim is_free(links, size, cut)
    == (links.count(link => nearest.crosses(cut, link))
      == nearest.exit_count(cut, size) * nearest.entry_count(cut, size))

  counts_exits(nearest, links, size, cut, size)
}

// Whether a step is linked to each entry among the first `count` steps.
spec fn Nearest.is_linked_to_entries(self, links: [Link], cut: Int, from: Int, count: Int) -> Bool {
  every to in 0..count {
    if @has_entry(cut, to) { has_link(links, from, to) }
  }
}

// The first `count` steps' exits have at most a link to each entry.
proof fn counts_exits(nearest: Nearest, links: [Link], size: Int, cut: Int, count: Int) {
  require nearest.is_of(links, size) and are_different(links) and count >= 0

  spec found = links.count(link => link.from < count and nearest.crosses(cut, link))
  spec most = nearest.exit_count(cut, count) * nearest.entry_count(cut, size)
  claim found <= most
  claim (found == most) == every from in 0..count {
    if nearest.has_exit(cut, from) { nearest.is_linked_to_entries(links, cut, from, size) }
  }

  if count > 0 {
    spec from = count - 1
    counts_exits(nearest, links, size, cut, from)
    counts_entries(nearest, links, cut, from, size)
    prove found
      == links.count(link => link.from < from and nearest.crosses(cut, link))
        + if nearest.has_exit(cut, from) {
          links.count(
            link => link.from == from and link.to < size and nearest.has_entry(cut, link.to)
          )
        } else {
          0
        }
  }
}

// One step has at most a link to each entry among the first `count` steps.
proof fn counts_entries(nearest: Nearest, links: [Link], cut: Int, from: Int, count: Int) {
  require are_different(links) and count >= 0

  spec found =
    links.count(link => link.from == from and link.to < count and nearest.has_entry(cut, link.to))
  claim found <= nearest.entry_count(cut, count)
  claim (found == nearest.entry_count(cut, count))
    == nearest.is_linked_to_entries(links, cut, from, count)

  if count > 0 {
    spec to = count - 1
    counts_entries(nearest, links, cut, from, to)
    counts_once(links, from, to)
  }
}

proof fn counts_once(links: [Link], from: Int, to: Int) {
  require are_different(links)
  claim links.count(link => link.from == from and link.to == to)
    == if has_link(links, from, to) { 1 } else { 0 }

  if links.size > 0 { counts_once(links[..links.size - 1], from, to) }
}
