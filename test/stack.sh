#!/bin/sh
# The stack that planning takes has to go by how deep the usual blocks nest, and not by how many
# steps there are. This draws long inputs, and plans each on a C host's thread that has a fixed
# 128 KiB, most of which the runtime holds back, and 1 MiB for every 4,000 levels, as in README.md.
set -eu
mkdir -p tmp/stack

cat > tmp/stack/drawn.stet <<'END'
import random
import regroup { Block, Step }

// A few steps, repeated many times. Each reads from some of those just before it, which gives
// chains, nests, pipelines and other tangles.
fn steps_for(seed: Int) -> List<Step> {
  var rng = random.new(u64(seed))
  period = 2 + rng.below(3)
  pattern = List.filled_by(period, _ => {
    (rng.below(3) * 1s, List.filled_by(1 + rng.below(2), _ => 1 + rng.below(2 * period)))
  })

  List.filled_by(700, index => {
    (duration, distances) = pattern[index % period]
    Step { name: "", duration, reads: distances.map(back => "{index - back}"), writes: ["{index}"] }
  })
}

fn depth_of(block: Block) -> Int {
  (:in_order(parts) | :together(parts)) = block else return 0
  1 + (parts.map(part => depth_of(part)).max() else 0)
}

// How deep the blocks nest, or -1 if the steps are refused. Zero slots stand for no limit.
export fn depth(seed: Int, slots: Int) -> Int {
  limit = if slots > 0 { slots } else { none }
  plan = regroup.plan(steps_for(seed), limit: limit) catch _ { return -1 }
  depth_of(plan.root)
}
END

cat > tmp/stack/host.c <<'END'
#include <pthread.h>
#include <stdio.h>
#include <stdlib.h>
#include "drawn.h"

static int64_t seed, usual;

static void *plan(void *is_right) {
  *(int *)is_right = drawn_depth(seed, 0) == usual && drawn_depth(seed, 1 + seed % 3) > 0;
  return 0;
}

int main(void) {
  for (seed = 0; seed < 20; seed++) {
    usual = drawn_depth(seed, 0);
    fprintf(stderr, "seed %d nests %d deep\n", (int)seed, (int)usual);

    // If it's only given a size, the C library may reuse an earlier thread's larger stack.
    size_t size = (128 << 10) + (usual << 20) / 4000;
    void *stack;
    if (posix_memalign(&stack, 1 << 16, size) != 0) return 1;

    int is_right = 0;
    pthread_attr_t attributes;
    pthread_t thread;
    pthread_attr_init(&attributes);
    if (pthread_attr_setstack(&attributes, stack, size) != 0) return 1;
    if (pthread_create(&thread, &attributes, plan, &is_right) != 0) return 1;
    pthread_join(thread, 0);
    free(stack);
    if (!is_right) return 1;
  }

  return 0;
}
END

stet build tmp/stack/drawn.stet --lib c -o tmp/stack/lib
cd tmp/stack
cc -Ilib host.c lib/drawn_rt.c lib/libdrawn.a -lpthread -lm -o host
./host
