#!/bin/sh
set -e
test/programs/build.sh callers
tmp/callers
