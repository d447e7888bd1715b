// Chooses where jobs go, if they can only hold so many slots at once.
//
// A layout is rounds that run in order. A round is lanes that run together, and a lane is jobs that
// run in order. So a lane holds as many slots as its widest job, and the only jobs that a job can
// follow within its own round are those in its own lane.

part proofs/layout

import ./bounds { max_total_weight, max_weight }

pub data Job {
  weight: i128,  // How long it takes. See weights.stet.
  slots: Int,
  needs: List<Int> = [],  // The positions of the earlier jobs that it has to wait for.
}

pub data Place { round: Int, lane: Int }

pub type Layout {
  pub readonly limit: Int,
  pub readonly rounds: List<Round> = [],
  pub readonly places: List<Place> = [],  // Where each job went.
}
  claim @limit >= 0 and every round in @rounds { round.slots <= @limit }
  claim every place in @places { has_lane(@rounds, place) }
  claim total_weight(@rounds) <= @places.size * max_weight

pub spec fn has_lane(rounds: [Round], place: Place) -> Bool {
  0 <= place.round < rounds.size and 0 <= place.lane < rounds[place.round].lanes.size
}

// Whether each job takes a time that can be added up, fits by itself, and only needs earlier ones.
pub spec fn can_lay_out(jobs: [Job], limit: Int) -> Bool {
  limit >= 0 and every at, job in jobs { can_place(job, at, limit) }
}

// Whether each job is in a lane that's wide enough, and after those that it needs.
pub spec fn Layout.holds(self, jobs: [Job]) -> Bool {
  @places.size == jobs.size and every at, job in jobs {
    job.slots <= width_at(@rounds, @places[at]) and every needed in job.needs {
      0 <= needed < at and are_in_sequence(@places[needed], @places[at])
    }
  }
}

// Whether a job in one place has finished before a later job in the other starts.
pub spec fn are_in_sequence(first: Place, second: Place) -> Bool {
  first.round < second.round or first == second
}

pub spec fn width_at(rounds: [Round], place: Place) -> Int {
  if has_lane(rounds, place) { rounds[place.round].lanes[place.lane].slots } else { 0 }
}

// Adding a job to a round may make that round longer, while a new round costs the job's whole
// weight but has room for others. These are how much of its weight, in sixteenths, a job may add to
// a round before it gets a new one. No single value suits every build. The first never starts a
// new round for unrelated jobs of one slot, and so deals them out just as waves do.
const tolerances = [16, 15, 12, 8, 4]

// A job only looks for room in this many of the last rounds, which keeps the time linear.
const rounds_searched = 256

// Places the jobs in the order given, once for each tolerance, and returns the first of the
// quickest layouts.
pub fn lay_out(jobs: [Job], limit: Int) -> Layout {
  proved require can_lay_out(jobs, limit)
  claim result.holds(jobs) and result.limit == limit

  var best = lay_out_with(jobs, limit, tolerances[0])
  for tolerance in tolerances[1..] {
    layout = lay_out_with(jobs, limit, tolerance)
    if layout.weight() < best.weight() { best = layout }
  }

  best
}

fn lay_out_with(jobs: [Job], limit: Int, tolerance: Int) -> Layout {
  proved require can_lay_out(jobs, limit) and 0 <= tolerance <= 16
  claim result.holds(jobs) and result.limit == limit

  var layout = Layout { limit }
  for at, job in jobs {
    invariant layout.holds(jobs[..at]) and layout.limit == limit

    layout.add(job, layout.place_for(job, tolerance))
  }

  layout
}

fn Layout.weight(self) -> i128 { @rounds.sum(round => round.weight) }

// Returns the earliest of the places where a job adds the least time, or else a new round.
fn Layout.place_for(self, job: Job, tolerance: Int) -> Place {
  proved require can_place(job, @places.size, @limit) and 0 <= tolerance <= 16
  claim @has_room(job, result) and @is_after_needs(job, result)

  var best = Place { round: @rounds.size, lane: 0 }, cost_to_beat = job.weight * tolerance / 16 + 1
  var first_free = 0
  if job.needs.map(needed => @places[needed]).max_by(place => place.round) is some(last) {
    first_free = last.round + 1
    if job.needs.all(needed => @places[needed].round < last.round or @places[needed] == last)
        and @rounds[last.round].cost_of(job, last.lane, @limit) is some(cost)
        and cost < cost_to_beat {
      (best, cost_to_beat) = (last, cost)
    }
  }

  for round in max(first_free, @rounds.size - rounds_searched)..@rounds.size {
    invariant @has_room(job, best) and @is_after_needs(job, best)

    if cost_to_beat == 0 { break }
    lane = @rounds[round].lane_for(job, @limit)
    if @rounds[round].cost_of(job, lane, @limit) is some(cost) and cost < cost_to_beat {
      (best, cost_to_beat) = (Place { round, lane }, cost)
    }
  }

  best
}

fn Layout.add(edit self, job: Job, place: Place) {
  proved require can_place(job, @places.size, @limit) and @has_room(job, place)
  claim @places == old @places + [place] and @limit == old @limit
  claim job.slots <= width_at(@rounds, place)
  claim every other in old @places { width_at(old @rounds, other) <= width_at(@rounds, other) }

  if place.round == @rounds.size { @rounds.push(Round {}) }
  @rounds[place.round].add(job, place.lane)
  @places.push(place)
}

pub data Lane { weight: i128 = 0, slots: Int = 0 }

pub type Round {
  pub readonly lanes: List<Lane> = [],
  weight: i128 = 0,             // That of the longest lane.
  pub readonly slots: Int = 0,  // Those of all the lanes.

  // Each lane's weight and position. An entry that's out of date stays until it comes to the top.
  shortest: Heap<(i128, Int)> = Heap(),
}
  claim @weight >= 0 and every lane in @lanes { 0 <= lane.weight <= @weight and lane.slots >= 0 }
  claim @slots == @lanes.sum(lane => lane.slots) and @slots >= 0
  claim every entry in @shortest.items() { 0 <= entry.1 < @lanes.size }

// Returns a new lane if there are slots for it, and otherwise the shortest one.
fn Round.lane_for(self, job: Job, limit: Int) -> Int {
  proved require limit >= 0
  claim 0 <= result <= @lanes.size

  if job.slots > limit - @slots and @shortest.peek() is some((_, lane)) { return lane }
  @lanes.size
}

// How much longer the round gets with a job at the end of a lane, or none if that's too many slots.
fn Round.cost_of(self, job: Job, at: Int, limit: Int) -> i128? {
  proved require @can_add(job, at) and limit >= 0
  claim if result is not none { @slots_with(job, at) <= max(limit, @slots) }

  lane = if at == @lanes.size { Lane {} } else { @lanes[at] }
  if job.slots - lane.slots > limit - @slots { return none }
  max(lane.weight + job.weight - @weight, 0)
}

fn Round.add(edit self, job: Job, at: Int) {
  proved require @can_add(job, at) and @slots_with(job, at) <= Int.max_value()
  claim @slots == (old self).slots_with(job, at) and @weight <= old @weight + job.weight
  claim @lanes.size >= old @lanes.size and at < @lanes.size and job.slots <= @lanes[at].slots
  claim every other, was in old @lanes { was.slots <= @lanes[other].slots }

  if at == @lanes.size { @lanes.push(Lane {}) }
  lane = Lane { weight: @lanes[at].weight + job.weight, slots: max(@lanes[at].slots, job.slots) }
  @slots += lane.slots - @lanes[at].slots
  @weight = max(@weight, lane.weight)
  @lanes[at] = lane

  @shortest.push((lane.weight, at), (a, b) => a < b)
  while @shortest.peek() is some((weight, top)) and weight < @lanes[top].weight {
    decreases @shortest.size

    @shortest.pop((a, b) => a < b)
  }
}
