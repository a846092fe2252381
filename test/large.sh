#!/bin/sh
set -e
test/programs/build.sh large
tmp/large
