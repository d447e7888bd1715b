// What the history of each thing has to remember, and why that's enough.

part of dependencies

spec fn uses_of(history: Map<Text, Uses>, thing: Text) -> Uses { history.get(thing) else Uses {} }

// Whether this is a true record of steps[..count].
spec fn is_history(history: Map<Text, Uses>, steps: [Step], count: Int) -> Bool {
  count <= steps.size
    and (every thing: Text { is_sound(uses_of(history, thing), thing, steps, count) })
    and every index in 0..count { remembers(history, steps[index], index) }
}

spec fn is_sound(recent: Uses, thing: Text, steps: [Step], count: Int) -> Bool {
  count <= steps.size
    and (every reader in recent.readers_since {
      0 <= reader < count and steps[reader].reads.has(thing)
    })
    and if recent.writer is some(writer) { 0 <= writer < count and steps[writer].writes.has(thing) }
}

spec fn remembers(history: Map<Text, Uses>, step: Step, index: Int) -> Bool {
  (every thing in step.writes { is_written_since(uses_of(history, thing), index) })
    and every thing in step.reads {
      uses_of(history, thing).readers_since.has(index)
        or is_written_since(uses_of(history, thing), index)
    }
}

spec fn is_written_since(recent: Uses, index: Int) -> Bool {
  recent.writer is some(writer) and index <= writer
}

spec fn has_writer(needs: [Int], recent: Uses) -> Bool {
  if recent.writer is some(writer) { needs.has(writer) }
}

spec fn has_all_users(needs: [Int], recent: Uses) -> Bool {
  has_writer(needs, recent) and every reader in recent.readers_since { needs.has(reader) }
}

proof fn follows_history(needs: [Int], history: Map<Text, Uses>, steps: [Step], index: Int) {
  require 0 <= index < steps.size and is_history(history, steps, index)
  require every needed in needs {
    0 <= needed < index and conflict(steps[needed], steps[index])
  }

  require every thing in steps[index].reads { has_writer(needs, uses_of(history, thing)) }
  require every thing in steps[index].writes { has_all_users(needs, uses_of(history, thing)) }

  claim covers_step(needs, steps, index)
}
