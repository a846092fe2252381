#!/bin/sh
# A program that imports the package can run the README's examples, and doesn't have to prove the
# package again. That takes minutes, and any `pub` function with a `proved require` would cause it.
set -e
package=$PWD
folder=$(mktemp -d)
trap 'rm -rf "$folder"' EXIT

stet new "$folder/app" tool empty
cd "$folder/app"
rm -f src/main.tests
stet add "$package" sparse/csr

# Takes the example's number, and then each line that it should print.
try_example() {
  awk -v wanted="$1" '/^```/ { inside = $0 == "```stet" && ++seen == wanted; next } inside' \
    "$package/README.md" > src/main.stet
  shift
  test "$(stet run)" = "$(printf '%s\n' "$@")"
  stet prove --time-limit 60
}

try_example 1 '[0, 1, 2] [1, 2] [2, 5]' 25 '[2, 10]'
try_example 2 \
  '[(0, 0, 3), (0, 1, -1), (1, 1, 3)]' \
  '[(0, 0, 0), (0, 1, -1), (1, 1, -6)]' \
  '[(0, 1, -1), (1, 1, -6)]' \
  '[(0, 0, 3), (1, 1, 3)]'
try_example 3 '[(0, 1, 1), (0, 4, 20), (0, 6, 12), (1, 4, 3)]'
