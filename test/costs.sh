#!/bin/sh
# Each case has a process of its own, since it looks at the whole program's peak memory.
set -e
test/programs/build.sh costs
for name in $(tmp/costs); do
  tmp/costs "$name"
done
