// Inputs for the other tests.

import random
import regroup { Block, Step }

pub data Sample {
  steps: List<Step>,
  barriers: List<Int> = [],
  limit: Int? = none,
  earlier: Block? = none,
}

// A step whose reads and writes are given as words.
pub fn step(seconds: Int, reads: Str = "", writes: Str = "") -> Step {
  Step { name: writes, duration: seconds * 1s, reads: things(reads), writes: things(writes) }
}

fn things(words: Str) -> List<Text> { words.words().map(word => "{word}") }

// Steps that often share things, repeat them, and read what they write. Estimates tie and may be
// zero. Barriers may repeat, be out of order, or be at either end.
pub fn random_sample(seed: u64, max_steps: Int) -> Sample {
  var rng = random.new(seed), steps = List<Step>()
  count = 1 + rng.below(max_steps)
  thing_count = 1 + rng.below(2 * count)
  for index in 0..count {
    reads = List.filled_by(rng.below(4), _ => "t{rng.below(thing_count)}")
    writes = List.filled_by(rng.below(3), _ => "t{rng.below(thing_count)}")
    steps.push(Step { name: "s{index}", duration: rng.below(10) * 1s, reads, writes })
  }

  barrier_count = if rng.below(3) == 0 { 1 + rng.below(3) } else { 0 }
  Sample { steps, barriers: List.filled_by(barrier_count, _ => rng.below(count + 1)) }
}

// Every way in which five steps can depend on each other, with uneven estimates.
pub fn small_world() -> List<Sample> {
  List.filled_by(1 << 10, pattern => {
    var steps = List<Step>(), bits = pattern
    for index in 0..5 {
      var reads = ""
      for earlier in 0..index {
        if bits % 2 == 1 { reads.add("{earlier} ") }
        bits /= 2
      }

      steps.push(step(1 + (index * index + pattern * (index + 1)) % 7, reads, "{index}"))
    }

    Sample { steps }
  })
}

// Steps that each read a few earlier ones' results, which usually makes a tangle.
pub fn tangled_sample(seed: u64, count: Int) -> Sample {
  var rng = random.new(seed), steps = List<Step>()
  for index in 0..count {
    var reads = ""
    for earlier in 0..index {
      if rng.below(count) < 3 { reads.add("{earlier} ") }
    }

    steps.push(step(rng.below(20), reads, "{index}"))
  }

  Sample { steps }
}

// The same, but with estimates of 0, 1 or 2 s, so that many orders and cuts tie.
pub fn tied_sample(seed: u64, count: Int) -> Sample {
  steps = tangled_sample(seed, count).steps
  Sample { steps: steps.map(step => Step { ..step, duration: step.duration.seconds() % 3 * 1s }) }
}

// Forty steps that each read most of the earlier ones' results, but none of the last few. So the
// later ones have many needs, some of which they wait for anyway.
pub fn dense_sample(seed: u64) -> Sample {
  var rng = random.new(seed +% 6), steps = List<Step>()
  skipped = rng.below(10)
  for index in 0..40 {
    var reads = ""
    for earlier in 0..index - skipped {
      if rng.below(3) > 0 { reads.add("{earlier} ") }
    }

    steps.push(step(rng.below(5), reads, "{index}"))
  }

  Sample { steps, limit: if rng.below(2) == 0 { 1 + rng.below(4) } else { none } }
}

// The last of these follows a barrier.
pub fn steps_in_readme() -> List<Step> {
  [
    step(5, writes: "code"),
    step(6, reads: "code"),
    step(7, writes: "pictures"),
    step(4, reads: "code pictures"),
    step(1),
  ]
}

// Two chains whose second steps both need one short step.
pub fn five_steps() -> List<Step> {
  [
    step(100, writes: "a"),
    step(200, writes: "b"),
    step(1, writes: "c"),
    step(200, reads: "a c"),
    step(100, reads: "b c"),
  ]
}

// Much the same, with a longer first chain.
pub fn six_steps() -> List<Step> {
  [
    step(10, writes: "a"),
    step(1, reads: "a", writes: "b"),
    step(1, writes: "c"),
    step(30, reads: "a b c"),
    step(20, writes: "e"),
    step(20, reads: "c e"),
  ]
}

// Each job fetches a source and a small header, and then builds from those and the last job's
// header. The jobs all take as long, but share that time out differently.
pub fn jobs(count: Int) -> List<Step> {
  List
    .filled_by(count, job => [
      step(1 + job, writes: "source{job}"),
      Step { name: "header", duration: 1ms, writes: ["header{job}"] },
      step(count - job, reads: "source{job} header{job} header{job - 1}"),
    ])
    .flat_map(job => job)
}

// The same steps, all with this estimate.
pub fn all_lasting(duration: Duration, steps: [Step]) -> List<Step> {
  steps.map(step => Step { ..step, duration })
}

// The same steps, each holding from 1 to `most` slots.
pub fn with_slots(sample: Sample, most: Int, seed: u64) -> Sample {
  var rng = random.new(seed +% 2)
  Sample { ..sample, steps: sample.steps.map(step => Step { ..step, slots: 1 + rng.below(most) }) }
}

// Steps of one slot or of several, with a limit that's often too low for their usual blocks.
pub fn limited_sample(seed: u64, max_steps: Int) -> Sample {
  var rng = random.new(seed +% 3)
  sample = match rng.below(3) {
    0 => random_sample(seed, max_steps)
    1 => tangled_sample(seed, max_steps)
    else => tied_sample(seed, max_steps)
  }

  most = if rng.below(2) == 0 { 1 } else { 2 + rng.below(4) }
  Sample { ..with_slots(sample, most, seed), limit: most + rng.below(4 * most) }
}

// A sample that was planned, and has then changed a little. Its earlier blocks are often still
// nearly as quick, whether or not they're still valid.
pub fn replanned_sample(seed: u64, max_steps: Int) -> Sample {
  var rng = random.new(seed +% 4), sample = limited_sample(seed, max_steps)
  if rng.below(3) == 0 { sample.limit = none }
  sample.earlier = regroup.plan(sample.steps, sample.barriers, sample.limit).root

  for edit changed in sample.steps {
    if rng.below(3) == 0 { changed.duration += rng.below(4) * 1s }
  }

  a = rng.below(sample.steps.size)
  b = rng.below(sample.steps.size)
  match rng.below(10) {
    0 => sample.steps[a].reads += sample.steps[b].writes
    1 => sample.steps[a].reads = []
    2 => sample.steps.swap(a, b)
    3 => sample.steps.push(step(0))
    4 => sample.barriers.push(a)
    5 => sample.steps[a].slots = sample.limit else 9
    6 => sample.limit = sample.steps.map(each_step => each_step.slots).max()
    else => {}
  }

  sample
}

// Each package is fetched, compiled against two earlier ones, linted and tested. A last step reads
// all the tests' reports.
pub fn packages(count: Int, test_slots: Int = 1) -> List<Step> {
  var steps = List<Step>(), reports = ""
  for p in 0..count {
    libraries = if p == 0 { "" } else { "library{p / 2} library{p / 3}" }
    steps.push(step(1 + p % 3, writes: "source{p}"))
    steps.push(step(10 + 7 * p % 31, reads: "source{p} {libraries}", writes: "library{p}"))
    steps.push(step(3 + p % 11, reads: "source{p}"))
    steps.push(Step { ..step(5 + 13 * p % 61, "library{p}", "report{p}"), slots: test_slots })
    reports.add("report{p} ")
  }

  steps + [step(10, reads: reports)]
}

// Unrelated services that take an hour each, in these numbers of stages. Each shard of a stage
// reads all that its service's stage before wrote.
pub fn services(stage_counts: [Int], shards: Int) -> List<Step> {
  var steps = List<Step>()
  for service, count in stage_counts {
    for stage in 0..count {
      reads = List.filled_by(shards, shard => "{service} {stage - 1} {shard}")
      for shard in 0..shards {
        writes: List<Text> = ["{service} {stage} {shard}"]
        steps.push(Step { name: "shard", duration: 1h / count, reads, writes })
      }
    }
  }

  steps
}

// Steps whose dependencies nest exactly. Parts that run together often take just as long as each
// other, in different numbers of stages, or else are far shorter.
pub fn nested_sample(seed: u64) -> Sample {
  var rng = random.new(seed +% 5), steps = List<Step>()
  _ = add_together(edit steps, [], 1h, levels: 1 + rng.below(2), rng: edit rng)
  Sample { steps }
}

// Adds steps that all follow the writers of `inputs`, and returns what the last of them write.
fn add_together(
  edit steps: List<Step>,
  inputs: [Text],
  time: Duration,
  levels: Int,
  edit rng: random.Rng,
) -> List<Text> {
  var outputs = List<Text>()
  for _ in 0..1 + rng.below(4) {
    part_time = if rng.below(3) == 0 { time / 60 } else { time }
    if levels == 0 or rng.below(3) == 0 {
      outputs.push("{steps.size}")
      steps.push(Step { name: "", duration: part_time, reads: inputs, writes: ["{steps.size}"] })
    } else {
      var written = copy inputs
      stages = 1 + rng.below(4)
      for _ in 0..stages {
        written = add_together(edit steps, written, part_time / stages, levels - 1, edit rng)
      }

      outputs += written
    }
  }

  outputs
}
