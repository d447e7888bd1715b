// Splits a run into groups that have nothing to do with each other.

import graph
import ./bounds { max_steps }
import ./dependencies { Link, are_forward }
import ./runs { comes_before, count_in_joined, joined, parts_are_smaller }
import ./step { Subset }

// Returns as many groups as there can be with no link between any two. Each keeps the run's order,
// and they come in the order of their first steps.
pub fn independent_groups(run: [Int], links: [Link]) -> List<List<Int>> {
  proved require are_forward(links, run.size) and run.size <= max_steps
  claim is_permutation(joined(result), run)
  claim every group in result { keeps_order(group, run) }
  claim if result.size > 1 {
    every group in result { group.size < run.size }
  }

  claim every link in links {
    any group in result { group.has(run[link.from]) and group.has(run[link.to]) }
  }

  claim if result.size <= 1 { is_connected(run, links) }

  var sets = graph.UnionFind.new()
  for at, link in links {
    invariant every done in links[..at] {
      sets.smallest_in_set(done.from) == sets.smallest_in_set(done.to)
    }

    invariant every k in 0..run.size { 0 <= sets.smallest_in_set(k) < run.size }
    invariant every side: Subset {
      if is_closed(side, run, links) {
        every k in 0..run.size { side.has(run[sets.smallest_in_set(k)]) == side.has(run[k]) }
      }
    }

    _ = sets.union(link.from, link.to)
  }

  var groups = Map<Int, List<Int>>()
  labels = sets.labels(run.size)
  for at, label in labels {
    invariant every done in 0..at {
      groups.get(labels[done]) is some(group) and group.has(run[done])
    }

    invariant every _, group in groups { group.size > 0 and keeps_order(group, run[..at]) }
    invariant every step: Int {
      groups.values().sum(group => group.count_of(step)) == run[..at].count_of(step)
    }

    groups.get_or_insert(label, []).push(run[at])
  }

  prove every step: Int { joined(groups.values()).count_of(step) == run.count_of(step) } by {
    count_in_joined(groups.values(), step)
  }

  prove if groups.size <= 1 {
    every k in 0..run.size { labels[k] == labels[0] }
  }

  proof parts_are_smaller(groups.values())
  groups.values()
}

// Whether a group's steps are in the run, and any two of them are in the same order there.
pub spec fn keeps_order(group: [Int], run: [Int]) -> Bool {
  (every step in group { run.has(step) }) and every j in 0..group.size {
    every i in 0..j { comes_before(run, group[i], group[j]) }
  }
}

// Whether there's a link across every way of dividing the run.
pub spec fn is_connected(run: [Int], links: [Link]) -> Bool {
  every side: Subset {
    if is_closed(side, run, links) { not side.divides(run) }
  }
}

// Whether no link has just one of its ends on this side.
pub spec fn is_closed(side: Subset, run: [Int], links: [Link]) -> Bool {
  every link in links {
    0 <= link.from < link.to < run.size and side.has(run[link.from]) == side.has(run[link.to])
  }
}
