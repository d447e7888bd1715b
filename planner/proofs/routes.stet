// The terms and the lemmas that finding routes is proved with.

part of routes

// Whether step b is step a, or needs it directly or by way of others.
pub spec fn leads_to(needs: [List<Int>], a: Int, b: Int) -> Bool {
  decreases b

  0 <= a <= b < needs.size
    and (a == b or any needed in needs[b] { 0 <= needed < b and leads_to(needs, a, needed) })
}

pub spec fn leads_to_any(needs: [List<Int>], a: Int, later: [Int]) -> Bool {
  any b in later { leads_to(needs, a, b) }
}

pub proof fn leads_on(needs: [List<Int>], a: Int, b: Int, c: Int) {
  claim if leads_to(needs, a, b) and leads_to(needs, b, c) { leads_to(needs, a, c) }
  decreases c

  if 0 <= c < needs.size {
    prove every needed in needs[c] {
      if 0 <= needed < c and leads_to(needs, a, b) and leads_to(needs, b, needed) {
        leads_to(needs, a, needed)
      }
    } by {
      leads_on(needs, a, b, needed)
    }
  }
}

// A step that leads to one which leads to any of the later ones does so too.
pub proof fn leads_on_to_any(needs: [List<Int>], a: Int, later: [Int]) {
  claim every b in 0..needs.size {
    every c in later {
      if leads_to(needs, a, b) and leads_to(needs, b, c) { leads_to(needs, a, c) }
    }
  } by {
    leads_on(needs, a, b, c)
  }
}

// One more step's needs take no route away.
pub proof fn still_leads_to(needs: [List<Int>], next: List<Int>, a: Int, b: Int) {
  claim if leads_to(needs, a, b) { leads_to(needs + [next], a, b) }
  decreases b

  if 0 <= b < needs.size {
    prove every needed in needs[b] {
      if 0 <= needed < b and leads_to(needs, a, needed) { leads_to(needs + [next], a, needed) }
    } by {
      still_leads_to(needs, next, a, needed)
    }
  }
}

// Whether there's an entry for each of these steps, and going onward only follows their needs.
pub spec fn Routes.follow(self, needs: [List<Int>]) -> Bool {
  needs.size <= @count() and every at, next in @onward { next == at or leads_to(needs, at, next) }
}

pub spec fn Routes.count(self) -> Int { @onward.size }

// Whether only the first steps have been searched for.
pub spec fn Routes.are_before(self, count: Int) -> Bool {
  every waiter in @awaited_by { waiter < count }
}

// Whether all that the next step has been found to wait for leads to one of these.
spec fn Routes.end_in(self, direct: [Int], needs: [List<Int>]) -> Bool {
  every at, waiter in @awaited_by {
    if waiter == needs.size { leads_to_any(needs, at, direct) }
  }
}

// Whether all that's new is that the next step waits for some that lead to `start`.
spec fn Routes.add_to(self, before: [Int], start: Int, needs: [List<Int>]) -> Bool {
  @awaited_by.size == before.size and every at, waiter in @awaited_by {
    waiter == before[at] or (waiter == needs.size and leads_to(needs, at, start))
  }
}

pub proof fn still_follow(routes: Routes, needs: [List<Int>], next: List<Int>) {
  require routes.follow(needs) and needs.size < routes.count()
  claim routes.follow(needs + [next])

  prove every at, onward in routes.onward {
    onward == at or leads_to(needs + [next], at, onward)
  } by {
    still_leads_to(needs, next, at, onward)
  }
}
