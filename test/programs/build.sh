#!/bin/sh
# Builds NAME.stet.in as tmp/NAME. These programs aren't .stet files because `stet prove` would prove
# the whole package again for each, which can take over ten minutes apiece.
set -e
mkdir -p tmp
cp "test/programs/$1.stet.in" "tmp/$1.stet"
stet build "tmp/$1.stet" -o "tmp/$1"
