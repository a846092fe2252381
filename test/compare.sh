#!/bin/sh
set -e
test/programs/build.sh compare
tmp/compare
