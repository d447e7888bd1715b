#!/bin/sh
# Plans a nest of 4,000 levels on a C host's thread with 1 MiB of stack, with a limit and without,
# and then again with those blocks as the earlier ones. README.md says that fits. It depends on what
# the compiler inlines into the recursions, so only a real build shows it.
set -eu
mkdir -p tmp/depth

cat > tmp/depth/nest.stet <<'END'
import regroup { Step }

// Each fetch feeds one link of a chain, so the blocks nest as deep as the steps are many.
export fn plan(size: Int, slots: Int) -> Int {
  steps = List.filled_by(size, index => Step {
    name: "",
    duration: 1us,
    reads: if index % 2 == 1 { ["{index - 1}", "{index - 2}"] } else { [] },
    writes: ["{index}"],
  })

  limit = if slots > 0 { slots } else { none }
  first = regroup.plan(steps, limit: limit) catch _ { return -1 }
  again = regroup.plan(steps, limit: limit, earlier: first.root) catch _ { return -1 }
  if again.is_kept and again.duration == first.duration { first.duration.micros() } else { -1 }
}
END

cat > tmp/depth/host.c <<'END'
#include <pthread.h>
#include "nest.h"

static void *plan(void *micros) {
  ((int64_t *)micros)[0] = nest_plan(4000, 0);
  ((int64_t *)micros)[1] = nest_plan(4000, 1999);
  return 0;
}

int main(void) {
  int64_t micros[2] = {0, 0};
  pthread_attr_t attributes;
  pthread_t thread;
  pthread_attr_init(&attributes);
  pthread_attr_setstacksize(&attributes, 1 << 20);
  if (pthread_create(&thread, &attributes, plan, micros) != 0) return 1;
  pthread_join(thread, 0);
  return micros[0] != 2001 || micros[1] != 2001;
}
END

stet build tmp/depth/nest.stet --lib c -o tmp/depth/lib
cd tmp/depth
cc -Ilib host.c lib/nest_rt.c lib/libnest.a -lpthread -lm -o host
./host
cd ../..

# JavaScript and Wasm builds have less room.
cat > tmp/depth/main.stet <<'END'
import ./nest

fn main() {
  size = Env.args()[0].to_int() else panic("no size")
  for slots in [0, size / 2 - 1] {
    if nest.plan(size, slots) != size / 2 + 1 { panic("the plan is wrong") }
  }
}
END

stet run tmp/depth/main.stet --js -- 2000
stet run tmp/depth/main.stet --wasm -- 1000
