// host BYTES nest_time|pattern_depth NUMBER SLOTS
// Calls one of probes.stet's exports on a thread with that many bytes of stack, and prints the
// result. Running out of stack aborts it.
//
// It only starts one thread, since the C library may give a later one an earlier one's stack.

#include <pthread.h>
#include <stdio.h>
#include <stdlib.h>
#include <string.h>
#include "probes.h"

static int64_t (*probe)(int64_t, int64_t);
static int64_t number, slots, result;

static void *run(void *unused) {
  result = probe(number, slots);
  return unused;
}

int main(int count, char **words) {
  if (count != 5) return 2;
  if (strcmp(words[2], "nest_time") == 0) probe = probes_nest_time;
  if (strcmp(words[2], "pattern_depth") == 0) probe = probes_pattern_depth;
  if (!probe) return 2;
  number = atoll(words[3]);
  slots = atoll(words[4]);

  pthread_attr_t attributes;
  pthread_t thread;
  pthread_attr_init(&attributes);
  if (pthread_attr_setstacksize(&attributes, atoll(words[1])) != 0) return 1;
  if (pthread_create(&thread, &attributes, run, 0) != 0) return 1;
  pthread_join(thread, 0);
  printf("%lld\n", (long long)result);
  return 0;
}
