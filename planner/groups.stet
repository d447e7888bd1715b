// Splits a run into groups that have nothing to do with each other.

import graph
import ./dependencies { Link }
import ./runs { count_in_joined, joined }

// Returns as many groups as there can be with no link between any two. Each keeps the run's order,
// and they come in the order of their first steps.
pub fn independent_groups(run: [Int], links: [Link]) -> List<List<Int>> {
  claim is_permutation(joined(result), run)

  var sets = graph.UnionFind.new()
  for link in links { _ = sets.union(link.from, link.to) }

  var groups = Map<Int, List<Int>>()
  for at, label in sets.labels(run.size) {
    invariant every step: Int {
      groups.values().sum(group => group.count_of(step)) == run[..at].count_of(step)
    }

    groups.get_or_insert(label, []).push(run[at])
  }

  prove every step: Int { joined(groups.values()).count_of(step) == run.count_of(step) } by {
    count_in_joined(groups.values(), step)
  }

  groups.values()
}
