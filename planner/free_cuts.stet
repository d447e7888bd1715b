// Finds where a run can be cut at no cost, because every step after the cut already depends on
// every step before it.

part proofs/free_cuts

import ./bounds { max_list_size, max_steps }
import ./dependencies { Link, are_different, are_forward, has_link }
import ./runs { are_inner_cuts }

// A step before a cut is an exit if nothing else before the cut needs it.
pub spec fn is_exit(links: [Link], cut: Int, at: Int) -> Bool {
  at < cut and every link in links {
    if link.from == at { link.to >= cut }
  }
}

// A step after a cut is an entry if it needs nothing else after the cut.
pub spec fn is_entry(links: [Link], cut: Int, at: Int) -> Bool {
  at >= cut and every link in links {
    if link.to == at { link.from < cut }
  }
}

// A cut is free exactly if every exit is linked to every entry.
pub spec fn is_free(links: [Link], size: Int, cut: Int) -> Bool {
  every from in 0..cut {
    every to in cut..size {
      if is_exit(links, cut, from) and is_entry(links, cut, to) { has_link(links, from, to) }
    }
  }
}

// Returns the free cuts in ascending order, each as the number of steps before it. No link is
// listed twice, so it's enough to count the exits, the entries and the links between them.
pub fn free_cuts(size: Size, links: [Link]) -> List<Int> {
  proved require are_forward(links, size) and are_different(links) and size <= max_steps
  claim are_inner_cuts(result, size)
  claim every cut in 1..size { result.has(cut) == is_free(links, size, cut) }

  nearest = Nearest.of(size, links)
  changes = count_changes(size, links, nearest)
  var cuts = List<Int>(), counts = copy changes[0]
  for cut in 1..size {
    invariant counts.is_total_of(changes[..cut])
    invariant are_inner_cuts(cuts, cut)
    invariant every done in 1..cut { cuts.has(done) == is_free(links, size, done) }

    proof counts_decide(nearest, links, size, cut)
    prove counts.exits + changes[cut].exits == nearest.exit_count(cut, size)
    prove counts.entries + changes[cut].entries == nearest.entry_count(cut, size)
    prove counts.links + changes[cut].links == links.count(link => nearest.crosses(cut, link))
    counts.add(changes[cut])
    prove counts.exits * counts.entries <= cut * (size - cut) <= Int.max_value()
    if counts.links == counts.exits * counts.entries { cuts.push(cut) }
  }

  cuts
}

// For each step, the nearest one that's linked to it on each side, or else just beyond the run.
type Nearest { first_follower: List<Int>, last_needed: List<Int> }

fn Nearest.of(size: Size, links: [Link]) -> Nearest {
  proved require are_forward(links, size)
  claim result.is_of(links, size)

  var nearest = Nearest {
    first_follower: List.filled(size, Int(size)),
    last_needed: List.filled(size, -1),
  }

  for link in links {
    nearest.first_follower[link.from] = min(nearest.first_follower[link.from], link.to)
    nearest.last_needed[link.to] = max(nearest.last_needed[link.to], link.from)
  }

  nearest
}

// Each step or link counts for a range of cuts, so this returns how the counts change at each cut.
fn count_changes(size: Size, links: [Link], nearest: Nearest) -> List<Counts> {
  proved require are_forward(links, size) and nearest.is_of(links, size)
  claim result.size == size + 2 and add_up(result, nearest, size, links)

  var changes = List.filled(size + 2, Counts {})
  for at in 0..size {
    invariant changes.size == size + 2 and add_up(changes, nearest, at, [])
    invariant are_within(changes, 2 * at)

    count_for(edit changes, at + 1, nearest.first_follower[at], Counts { exits: 1 })
    count_for(edit changes, nearest.last_needed[at] + 1, at, Counts { entries: 1 })
  }

  for at, link in links {
    invariant changes.size == size + 2 and add_up(changes, nearest, size, links[..at])
    invariant are_within(changes, 2 * size + at)

    first_cut = nearest.last_needed[link.to] + 1
    last_cut = nearest.first_follower[link.from]
    if first_cut <= last_cut {
      count_for(edit changes, first_cut, last_cut, Counts { links: 1 })
    }
  }

  changes
}

// Each step is counted twice and each link once, and there's at most a List of each.
const max_change = 3 * max_list_size

// Counts something at each of the cuts first..=last.
fn count_for(edit changes: [Counts], first: Int, last: Int, counted: Counts) {
  proved require 0 <= first <= last < changes.size - 1
  proved require are_within(changes, max_change) and counted.is_within(1)
  claim every limit: Int {
    if are_within(old changes, limit) { are_within(changes, limit + 1) }
  }

  claim every cut in 0..changes.size {
    exits_at(changes, cut)
      == exits_at(old changes, cut) + if first <= cut <= last { counted.exits } else { 0 }
  }

  claim every cut in 0..changes.size {
    entries_at(changes, cut)
      == entries_at(old changes, cut) + if first <= cut <= last { counted.entries } else { 0 }
  }

  claim every cut in 0..changes.size {
    links_at(changes, cut)
      == links_at(old changes, cut) + if first <= cut <= last { counted.links } else { 0 }
  }

  changes[first].add(counted)
  changes[last + 1].subtract(counted)
}

type Counts { exits: Int = 0, entries: Int = 0, links: Int = 0 }

fn Counts.add(edit self, change: Counts) {
  @exits += change.exits
  @entries += change.entries
  @links += change.links
}

fn Counts.subtract(edit self, change: Counts) {
  @exits -= change.exits
  @entries -= change.entries
  @links -= change.links
}
