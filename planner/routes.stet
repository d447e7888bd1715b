// Finds the needs that a step already waits for by way of its other needs.
//
// Those add no dependency, but each level of a nest would go through them again. Finding them all
// could take longer than that, so the search for each step is short, and builds on the earlier
// ones. A need that it misses only costs time.

// A step with fewer needs than this isn't worth a search.
const many_needs = 16

// How many links a step's search may follow, for each of its needs.
const links_per_need = 2

// What the searches have found. Both lists have an entry for each step.
pub type Routes {
  onward: List<Int>,      // A later step that depends on it, or else the step itself.
  awaited_by: List<Int>,  // The last step that was found to wait for it, or else -1.
}

pub fn Routes.new(step_count: Size) -> Routes {
  Routes {
    onward: List.filled_by(step_count, index => index),
    awaited_by: List.filled(step_count, -1),
  }
}

// Takes the next step's needs, and returns those that it isn't found to wait for anyway. `earlier`
// has what was returned for each of the steps before it. All those lists are in ascending order.
pub fn Routes.direct_needs(edit self, take needs: List<Int>, earlier: [List<Int>]) -> List<Int> {
  if needs.size < many_needs { return needs }

  var direct = List<Int>(), links_left = links_per_need * needs.size
  for needed in reverse needs {
    if not @is_awaited(needed, earlier.size) {
      direct.push(needed)
      @search(needed, earlier, needs[0], edit links_left)
    }
  }

  direct.reverse()
  direct
}

// Whether going onward from `start` comes to a step that `waiter` has been found to wait for.
//
// It shortens that route for next time, but never past such a step. The rest of the route may lead
// to a side branch, which later steps don't wait for.
fn Routes.is_awaited(edit self, start: Int, waiter: Int) -> Bool {
  var at = start
  while @awaited_by[at] != waiter {
    next = @onward[at]
    if next == at { return false }
    if @awaited_by[next] != waiter { @onward[at] = @onward[next] }
    at = next
  }

  true
}

// Notes that the next step waits for `start`, and so for all that this depends on. The nearest come
// first, and it looks no further back than step `first`.
fn Routes.search(edit self, start: Int, earlier: [List<Int>], first: Int, edit links_left: Int) {
  @awaited_by[start] = earlier.size

  var found = Deque<Int>(), at = start
  loop {
    for needed in reverse earlier[at] {
      if needed < first { break }
      if links_left == 0 { return }
      links_left -= 1
      if @awaited_by[needed] != earlier.size {
        @onward[needed] = at
        @awaited_by[needed] = earlier.size
        found.push_back(needed)
      }
    }

    at = found.pop_front() else return
  }
}
