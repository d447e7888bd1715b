// A step as its author wrote it.

pub data Step {
  name: Text,          // Only for people to read. A plan refers to a step by its index.
  duration: Duration,  // An estimate.

  // The things that the step touches. Two are the same thing only if they're spelled the same.
  reads: List<Text> = [],
  writes: List<Text> = [],
}

// Whether two steps touch the same thing, and at least one of them writes it.
pub spec fn conflict(a: Step, b: Step) -> Bool {
  (any thing in a.writes { b.reads.has(thing) or b.writes.has(thing) })
    or any thing in b.writes { a.reads.has(thing) }
}
