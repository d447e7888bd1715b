// Finds the needs that a step already waits for by way of its other needs.
//
// Those add no dependency, but each level of a nest would go through them again. Finding them all
// could take longer than that, so the search for each step is short, and builds on the earlier
// ones. A need that it misses only costs time.

part proofs/routes

import ./dependencies { are_earlier }

// A step with fewer needs than this isn't worth a search.
const many_needs = 16

// How many links a step's search may follow, for each of its needs.
const links_per_need = 2

// What the searches have found. Both lists have an entry for each step.
pub type Routes {
  onward: List<Int>,      // A later step that depends on it, or else the step itself.
  awaited_by: List<Int>,  // The last step that was found to wait for it, or else -1.
}
  claim @onward.size == @awaited_by.size

pub fn Routes.new(step_count: Size) -> Routes {
  claim result.count() == step_count and result.follow([]) and result.are_before(0)

  Routes {
    onward: List.filled_by(step_count, index => index),
    awaited_by: List.filled(step_count, -1),
  }
}

// Takes the next step's needs, and returns those that it isn't found to wait for anyway. `earlier`
// has what was returned for each of the steps before it. All those lists are in ascending order.
pub fn Routes.direct_needs(edit self, take needs: List<Int>, earlier: [List<Int>]) -> List<Int> {
  proved require @follow(earlier) and @are_before(earlier.size) and are_earlier(needs, earlier.size)
  proved require every index, list in earlier { are_earlier(list, index) }
  claim @follow(earlier) and @are_before(earlier.size + 1) and @count() == (old self).count()
  claim are_earlier(result, earlier.size) and every needed in result { (old needs).has(needed) }
  claim every needed in old needs { leads_to_any(earlier, needed, result) }

  if needs.size < many_needs { return needs }

  var direct = List<Int>(), links_left = links_per_need * needs.size
  for at, needed in reverse needs {
    invariant links_left >= 0 and @end_in(direct, earlier)
    invariant are_earlier(direct, earlier.size) and every kept in direct { needs[at..].has(kept) }

    // The latest needs go first, so any other need that this one leads to has been dealt with.
    invariant every done in needs[at..] { leads_to_any(earlier, done, direct) }

    proof leads_on_to_any(earlier, needed, direct)
    if not @is_awaited(needed, earlier) {
      direct.push(needed)
      @search(needed, earlier, needs[0], edit links_left)
    }
  }

  direct.reverse()
  direct
}

// Whether going onward from `start` comes to one that the next step has been found to wait for.
//
// It shortens that route for next time, but never past such a step. The rest of the route may lead
// to a side branch, which later steps don't wait for.
fn Routes.is_awaited(edit self, start: Int, earlier: [List<Int>]) -> Bool {
  proved require @follow(earlier) and 0 <= start < earlier.size
  claim @follow(earlier) and @awaited_by == old @awaited_by
  claim if result {
    any at in 0..earlier.size {
      @awaited_by[at] == earlier.size and leads_to(earlier, start, at)
    }
  }

  var at = start
  while @awaited_by[at] != earlier.size {
    decreases earlier.size - at
    invariant @follow(earlier) and @awaited_by == old @awaited_by and leads_to(earlier, start, at)

    next = @onward[at]
    if next == at { return false }
    proof leads_on(earlier, start, at, next)
    if @awaited_by[next] != earlier.size { @onward[at] = @onward[next] }
    at = next
  }

  true
}

// Notes that the next step waits for `start`, and so for all that this depends on. The nearest come
// first, and it looks no further back than step `first`.
fn Routes.search(edit self, start: Int, earlier: [List<Int>], first: Int, edit links_left: Int) {
  proved require @follow(earlier) and 0 <= start < earlier.size and links_left >= 0
  proved require every index, list in earlier { are_earlier(list, index) }
  claim @follow(earlier) and links_left >= 0
  claim @add_to(old @awaited_by, start, earlier)

  @awaited_by[start] = earlier.size

  var found = Deque<Int>(), at = start
  loop {
    decreases links_left + found.size
    invariant @follow(earlier) and links_left >= 0 and @add_to(old @awaited_by, start, earlier)
    invariant leads_to(earlier, at, start)
      and every i in 0..found.size { leads_to(earlier, found[i], start) }

    for needed in reverse earlier[at] {
      invariant every i in 0..found.size { leads_to(earlier, found[i], start) }

      if needed < first { break }
      if links_left == 0 { return }
      links_left -= 1
      if @awaited_by[needed] != earlier.size {
        prove leads_to(earlier, needed, needed) and leads_to(earlier, needed, at)
        proof leads_on(earlier, needed, at, start)
        @onward[needed] = at
        @awaited_by[needed] = earlier.size
        found.push_back(needed)
      }
    }

    at = found.pop_front() else return
  }
}
