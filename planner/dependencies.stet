// Which steps really have to wait for which.

part proofs/dependencies

import ./bounds { max_steps }
import ./routes { Routes, leads_on_to_any, leads_to, leads_to_any, still_follow, still_leads_to }
import ./step { Step, conflict }

// For each step, the earlier ones that it has to wait for. Most that it only waits for by way of
// another are left out, so that all the lists together have at most two entries per read or write,
// and often far fewer.
pub type Dependencies { pub readonly needs: List<List<Int>> }
  claim every index, needs in @needs { are_earlier(needs, index) }

// Whether these are different steps, all before this one.
pub spec fn are_earlier(needs: [Int], index: Int) -> Bool {
  (every needed in needs { 0 <= needed < index }) and every j in 0..needs.size {
    every i in 0..j { needs[i] != needs[j] }
  }
}

pub spec fn Dependencies.is_needed(self, earlier: Int, later: Int) -> Bool {
  0 <= later < @needs.size and @needs[later].has(earlier)
}

// Whether these are different steps, each of which comes after those of them that it needs.
pub spec fn Dependencies.is_run(self, run: [Int]) -> Bool {
  (every step in run { 0 <= step < @needs.size }) and every j in 0..run.size {
    every i in 0..j { run[i] != run[j] and not @is_needed(run[j], run[i]) }
  }
}

pub spec fn Dependencies.are_of(self, steps: [Step]) -> Bool {
  @needs.size == steps.size and covers(@needs, steps)
}

// Whether each step needs only earlier ones that it conflicts with, and its needs account for all
// its conflicts with earlier steps.
pub spec fn covers(needs: [List<Int>], steps: [Step]) -> Bool {
  needs.size <= steps.size and every index in 0..needs.size {
    are_conflicts(needs[index], steps, index) and every earlier in 0..index {
      if conflict(steps[earlier], steps[index]) { leads_to(needs, earlier, index) }
    }
  }
}

pub spec fn are_conflicts(needs: [Int], steps: [Step], index: Int) -> Bool {
  0 <= index < steps.size and every needed in needs {
    0 <= needed < index and conflict(steps[needed], steps[index])
  }
}

// Who has touched one thing most recently.
type Uses { writer: Int? = none, readers_since: List<Int> = [] }

pub fn Dependencies.of(steps: [Step]) -> Dependencies {
  claim result.are_of(steps)

  var needs = List<List<Int>>(), history = Map<Text, Uses>(), routes = Routes(steps.size)
  for index in 0..steps.size {
    invariant needs.size == index and covers(needs, steps)
    invariant every done, list in needs { are_earlier(list, done) }
    invariant routes.count() == steps.size and routes.follow(needs) and routes.are_before(index)

    all = needs_of(steps, index, history)
    spec before = all
    direct = routes.direct_needs(all, needs)
    proof still_covers(needs, steps, before, direct)
    proof still_follow(routes, needs, direct)
    needs.push(direct)
    record(edit history, steps, index)
  }

  Dependencies { needs }
}

fn needs_of(steps: [Step], index: Int, history: Map<Text, Uses>) -> List<Int> {
  proved require 0 <= index < steps.size and is_history(history, steps, index)
  claim covers_step(result, steps, index) and are_earlier(result, index)

  step = steps[index]
  var needs = List<Int>()
  for thing in step.reads {
    if history.get(thing)?.writer is some(writer) { needs.push(writer) }
  }

  // A step may name a thing many times, but its readers must only be copied once.
  written = Set.of(step.writes)
  for thing in written {
    invariant every done in written {
      _rest.has(done) or has_all_users(needs, uses_of(history, done))
    }

    recent = history.get(thing) else continue
    if recent.writer is some(writer) { needs.push(writer) }
    needs.extend(recent.readers_since)
  }

  proof follows_history(needs, history, steps, index)
  needs.sort()
  needs.dedup()
  needs
}

fn record(edit history: Map<Text, Uses>, steps: [Step], index: Int) {
  proved require 0 <= index < steps.size and is_history(history, steps, index)
  claim is_history(history, steps, index + 1)

  step = steps[index]
  for at, thing in step.reads {
    invariant every other: Text { is_sound(uses_of(history, other), other, steps, index + 1) }
    invariant every earlier in 0..index { remembers(history, steps[earlier], earlier) }
    invariant every done in step.reads[..at] { uses_of(history, done).readers_since.has(index) }

    history.get_or_insert(thing, Uses {}).readers_since.push(index)
  }

  for at, thing in step.writes {
    invariant every other: Text { is_sound(uses_of(history, other), other, steps, index + 1) }
    invariant every earlier in 0..index { remembers(history, steps[earlier], earlier) }
    invariant every done in step.reads {
      uses_of(history, done).readers_since.has(index)
        or is_written_since(uses_of(history, done), index)
    }

    invariant every done in step.writes[..at] { is_written_since(uses_of(history, done), index) }

    history[thing] = Uses { writer: index }
  }
}

// A dependency between two steps of a run, given by their positions in that run.
pub data Link { from: Int, to: Int }

pub spec fn has_link(links: [Link], from: Int, to: Int) -> Bool {
  any link in links { link.from == from and link.to == to }
}

// Whether each link goes forward within a run of this size, and they're in order of `to`.
pub spec fn are_forward(links: [Link], size: Int) -> Bool {
  (every link in links { 0 <= link.from < link.to < size }) and every j in 0..links.size {
    every i in 0..j { links[i].to <= links[j].to }
  }
}

pub spec fn are_different(links: [Link]) -> Bool {
  every j in 0..links.size {
    every i in 0..j { links[i] != links[j] }
  }
}

// Whether these are just the dependencies that have both ends in a run.
pub spec fn Dependencies.are_links_of(self, links: [Link], run: [Int]) -> Bool {
  are_forward(links, run.size)
    and (every link in links { @is_needed(run[link.from], run[link.to]) })
    and every to in 0..run.size {
      every from in 0..to {
        if @is_needed(run[from], run[to]) { has_link(links, from, to) }
      }
    }
}

// Returns the dependencies that have both ends in a run, in order of `to`.
pub fn Dependencies.links_within(self, run: [Int]) -> List<Link> {
  proved require @is_run(run)
  claim @are_links_of(result, run) and are_different(result)
  claim run.size <= max_steps

  var links = List<Link>(), positions = Map<Int, Int>()
  for to, step in run {
    invariant every from in 0..to { positions.get(run[from]) == from }
    invariant every earlier, from in positions { 0 <= from < to and run[from] == earlier }
    invariant positions.size == to
    invariant are_forward(links, to) and are_different(links)

    for at, needed in @needs[step] {
      invariant are_forward(links, to + 1) and are_different(links)
      invariant every link in links {
        if link.to == to { @needs[step][..at].has(run[link.from]) }
      }

      invariant every link in links { @is_needed(run[link.from], run[link.to]) }
      invariant every from in 0..to {
        if @needs[step][..at].has(run[from]) { has_link(links, from, to) }
      }

      if positions.get(needed) is some(from) { links.push(Link { from, to }) }
    }

    positions[step] = to
  }

  links
}
