// Finds where a run can be cut at no cost, because every step after the cut already depends on
// every step before it.

import ./dependencies { Link }
import ./runs { are_inner_cuts }

// Returns the free cuts in ascending order, each as the number of steps before it. No link may be
// listed twice.
//
// Call a step before a cut an exit if nothing else before the cut needs it, and a step after the
// cut an entry if it needs nothing else after the cut. The cut is free exactly if every exit is
// linked to every entry, so it's enough to count the exits, the entries and the links between them.
pub fn free_cuts(size: Size, links: [Link]) -> List<Int> {
  claim are_inner_cuts(result, size)

  var first_follower = List.filled(size, Int(size)), last_needed = List.filled(size, -1)
  for link in links {
    first_follower[link.from] = min(first_follower[link.from], link.to)
    last_needed[link.to] = max(last_needed[link.to], link.from)
  }

  // Each step or link counts for a range of cuts, so these hold how a count changes at each cut.
  var changes = List.filled(size + 2, Counts {})
  for at in 0..size {
    changes[at + 1].exits += 1
    changes[first_follower[at] + 1].exits -= 1
    changes[last_needed[at] + 1].entries += 1
    changes[at + 1].entries -= 1
  }

  for link in links {
    first_cut = last_needed[link.to] + 1
    last_cut = first_follower[link.from]
    if first_cut <= last_cut {
      changes[first_cut].links += 1
      changes[last_cut + 1].links -= 1
    }
  }

  var cuts = List<Int>(), counts = copy changes[0]
  for cut in 1..size {
    counts.add(changes[cut])
    if counts.links == counts.exits * counts.entries { cuts.push(cut) }
  }

  cuts
}

type Counts { exits: Int = 0, entries: Int = 0, links: Int = 0 }

fn Counts.add(edit self, change: Counts) {
  @exits += change.exits
  @entries += change.entries
  @links += change.links
}
