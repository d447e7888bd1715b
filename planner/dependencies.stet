// Which steps really have to wait for which.

import ./step { Step }

// For each step, the earlier ones that it has to wait for. Most that it only waits for by way of
// another are left out, so that all the lists together have at most two entries per read or write.
pub type Dependencies { pub readonly needs: List<List<Int>> }

// Who has touched one thing most recently.
type Uses { writer: Int? = none, readers_since: List<Int> = [] }

pub fn Dependencies.of(steps: [Step]) -> Dependencies {
  var needs = List<List<Int>>(), history = Map<Text, Uses>()
  for index, step in steps {
    needs.push(needs_of(step, history))
    record(edit history, step, index)
  }

  Dependencies { needs }
}

fn needs_of(step: Step, history: Map<Text, Uses>) -> List<Int> {
  var needs = List<Int>()
  for thing in step.reads {
    if history.get(thing)?.writer is some(writer) { needs.push(writer) }
  }

  for thing in step.writes {
    recent = history.get(thing) else continue
    if recent.writer is some(writer) { needs.push(writer) }
    needs.extend(recent.readers_since)
  }

  needs.sort()
  needs.dedup()
  needs
}

fn record(edit history: Map<Text, Uses>, step: Step, index: Int) {
  for thing in step.reads {
    history.get_or_insert(thing, Uses {}).readers_since.push(index)
  }

  for thing in step.writes { history[thing] = Uses { writer: index } }
}

// A dependency between two steps of a run, given by their positions in that run.
pub data Link { from: Int, to: Int }

// Returns the dependencies that have both ends in a run, in order of `to`.
pub fn Dependencies.links_within(self, run: [Int]) -> List<Link> {
  var links = List<Link>(), positions = Map<Int, Int>()
  for to, step in run {
    for needed in @needs[step] {
      if positions.get(needed) is some(from) { links.push(Link { from, to }) }
    }

    positions[step] = to
  }

  links
}
