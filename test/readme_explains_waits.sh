#!/bin/sh
# Runs the loop with which README.md explains a limit's waits, on steps that only wait because of
# their limit. Of a wait that isn't for slots, it may only say that there was room for part of it.
set -eu
mkdir -p tmp/readme

{
  cat <<'END'
import regroup { Step }

fn main() {
  steps =
    List.filled_by(200, i => Step { name: "", duration: (1 + i % 37) * 1s, writes: ["{i / 2}"] })
  if not regroup.plan(steps).waits.is_empty() { panic("steps wait with no limit") }
  plan = regroup.plan(steps, limit: 8)
END
  sed -n '/^### With a limit$/,/^### /p' README.md | sed -n '/^  for wait in/,/^  }$/p'
  echo '}'
} > tmp/readme/main.stet

stet run tmp/readme/main.stet > tmp/readme/waits
sed 's/^ waits [0-9]*s //' tmp/readme/waits | sort | uniq -c | sed 's/^ *//' > tmp/readme/counts
diff - tmp/readme/counts <<'END'
99 because of slots
93 with room for it during at least part of that
END
