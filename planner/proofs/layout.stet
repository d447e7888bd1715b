// The terms that a layout is proved with.

part of layout

spec fn total_weight(rounds: [Round]) -> Int { rounds.sum(round => round.weight) }

spec fn can_place(job: Job, at: Int, limit: Int) -> Bool {
  0 <= job.weight <= max_weight
    and 0 <= job.slots <= limit
    and every needed in job.needs { 0 <= needed < at }
}

// Whether a place is a new round, or a lane or a new lane in a round that has slots for the job.
spec fn Layout.has_room(self, job: Job, place: Place) -> Bool {
  (place.round == @rounds.size and place.lane == 0)
    or (0 <= place.round < @rounds.size
      and 0 <= place.lane <= @rounds[place.round].lanes.size
      and @rounds[place.round].slots_with(job, place.lane) <= @limit)
}

spec fn Layout.is_after_needs(self, job: Job, place: Place) -> Bool {
  every needed in job.needs {
    0 <= needed < @places.size and are_in_sequence(@places[needed], place)
  }
}

spec fn Round.can_add(self, job: Job, at: Int) -> Bool {
  0 <= at <= @lanes.size
    and 0 <= job.weight <= max_weight
    and job.slots >= 0
    and @weight <= max_total_weight
}

// The slots that a round would hold with a job in this lane.
spec fn Round.slots_with(self, job: Job, at: Int) -> Int {
  width = if 0 <= at < @lanes.size { @lanes[at].slots } else { 0 }
  @slots + max(job.slots - width, 0)
}
