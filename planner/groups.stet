// Splits a run into groups that have nothing to do with each other.

import graph
import ./dependencies { Link }

// Returns as many groups as there can be with no link between any two. Each keeps the run's order,
// and they come in the order of their first steps.
pub fn independent_groups(run: [Int], links: [Link]) -> List<List<Int>> {
  var sets = graph.UnionFind.new()
  for link in links { _ = sets.union(link.from, link.to) }

  var groups = Map<Int, List<Int>>()
  for at, label in sets.labels(run.size) { groups.get_or_insert(label, []).push(run[at]) }

  groups.values()
}
