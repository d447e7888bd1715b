fn job(weight: Int, slots: Int = 1, needs: [Int] = []) -> Job { Job { weight, slots, needs } }

// Writes each job's place as its round and its lane.
fn places(jobs: [Job], limit: Int) -> Text {
  lay_out(jobs, limit).places.map(place => "{place.round}.{place.lane}").join(" ")
}

test "unrelated jobs each go to the lane with the least time so far" {
  expect places([job(5), job(4), job(3), job(3), job(1)], 2) == "0.0 0.1 0.1 0.0 0.1"
}

test "a job can follow what it needs in the same lane" {
  expect places([job(9), job(4), job(4, needs: [1])], 3) == "0.0 0.1 0.1"
}

test "a lane that grew that way is no longer the shortest" {
  expect places([job(9), job(5), job(4), job(4, needs: [2]), job(1)], 3) == "0.0 0.1 0.2 0.2 0.1"
}

test "a job that needs two lanes waits for the next round" {
  expect places([job(9), job(1), job(1), job(1, needs: [1, 2])], 4) == "0.0 0.1 0.2 1.0"
}

test "jobs that need the same one get a new round, where they can overlap" {
  expect places([job(5), job(5, needs: [0]), job(5, needs: [0])], 2) == "0.0 1.0 1.1"
}

test "a late job fills a gap in an early round" {
  jobs = [job(5), job(5, needs: [0]), job(5, needs: [0]), job(4)]
  expect places(jobs, 2) == "0.0 1.0 1.1 0.1"
}

test "a lane only widens if the round has slots to spare" {
  jobs = [job(9), job(1), job(1, slots: 2, needs: [1])]
  expect places(jobs, 3) == "0.0 0.1 0.1" and places(jobs, 2) == "0.0 0.1 1.0"
}
