// What the history of each thing has to remember, and why that's enough.

part of dependencies

spec fn uses_of(history: Map<Text, Uses>, thing: Text) -> Uses { history.get(thing) else Uses {} }

// Whether this is a true record of steps[..count].
spec fn is_history(history: Map<Text, Uses>, steps: [Step], count: Int) -> Bool {
  count <= steps.size
    and (every thing: Text { is_sound(uses_of(history, thing), thing, steps, count) })
    and every index in 0..count { remembers(history, steps[index], index) }
}

spec fn is_sound(recent: Uses, thing: Text, steps: [Step], count: Int) -> Bool {
  count <= steps.size
    and (every reader in recent.readers_since {
      0 <= reader < count and steps[reader].reads.has(thing)
    })
    and if recent.writer is some(writer) { 0 <= writer < count and steps[writer].writes.has(thing) }
}

spec fn remembers(history: Map<Text, Uses>, step: Step, index: Int) -> Bool {
  (every thing in step.writes { is_written_since(uses_of(history, thing), index) })
    and every thing in step.reads {
      uses_of(history, thing).readers_since.has(index)
        or is_written_since(uses_of(history, thing), index)
    }
}

spec fn is_written_since(recent: Uses, index: Int) -> Bool {
  recent.writer is some(writer) and index <= writer
}

spec fn has_writer(needs: [Int], recent: Uses) -> Bool {
  if recent.writer is some(writer) { needs.has(writer) }
}

spec fn has_all_users(needs: [Int], recent: Uses) -> Bool {
  has_writer(needs, recent) and every reader in recent.readers_since { needs.has(reader) }
}

// Whether a step's needs have each earlier step that it conflicts with, or else a later one that
// conflicts with that.
spec fn covers_step(needs: [Int], steps: [Step], index: Int) -> Bool {
  are_conflicts(needs, steps, index) and every earlier in 0..index {
    if conflict(steps[earlier], steps[index]) { stands_for(needs, steps, earlier) }
  }
}

spec fn stands_for(needs: [Int], steps: [Step], earlier: Int) -> Bool {
  any needed in needs {
    needed == earlier
      or (0 <= earlier < needed < steps.size and conflict(steps[earlier], steps[needed]))
  }
}

proof fn follows_history(needs: [Int], history: Map<Text, Uses>, steps: [Step], index: Int) {
  require 0 <= index < steps.size and is_history(history, steps, index)
  require every needed in needs {
    0 <= needed < index and conflict(steps[needed], steps[index])
  }

  require every thing in steps[index].reads { has_writer(needs, uses_of(history, thing)) }
  require every thing in steps[index].writes { has_all_users(needs, uses_of(history, thing)) }

  claim covers_step(needs, steps, index)
}

// The next step's needs still account for its conflicts without those that lead to the others.
proof fn still_covers(needs: [List<Int>], steps: [Step], all: [Int], direct: List<Int>) {
  spec index = needs.size

  require covers(needs, steps) and covers_step(all, steps, index)
  require every kept in direct { all.has(kept) }
  require every needed in all { leads_to_any(needs, needed, direct) }

  claim covers(needs + [direct], steps)

  // The earlier steps' conflicts are accounted for as they were.
  prove every b in 0..index {
    every a in 0..=b {
      if leads_to(needs, a, b) { leads_to(needs + [direct], a, b) }
    }
  } by {
    still_leads_to(needs, direct, a, b)  // One more step's needs take no route away.
  }

  // Each of this step's conflicts leads to one of all its needs, and from there to a direct one.
  prove every earlier in 0..index {
    if conflict(steps[earlier], steps[index]) { leads_to(needs + [direct], earlier, index) }
  } by {
    leads_on_to_any(needs, earlier, direct)
  }
}
