#!/bin/sh
# Float results have the same bits on any number of cores.
set -e
test/programs/build.sh floats
for cores in 1 2 3 8; do
  STET_CORES=$cores tmp/floats
done
