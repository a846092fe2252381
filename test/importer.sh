#!/bin/sh
# A program that imports the package can run the README's example, and doesn't have to prove the
# package again. That takes minutes, and any `pub` function with a `proved require` would cause it.
set -e
package=$PWD
folder=$(mktemp -d)
trap 'rm -rf "$folder"' EXIT

stet new "$folder/app" tool empty
cd "$folder/app"
rm -f src/main.tests
stet add "$package" sparse/csr
sed -n '/^```stet$/,/^```$/p' "$package/README.md" | grep -v '^```' > src/main.stet
test "$(stet run)" = "$(printf '[0, 1, 2] [1, 2] [2, 5]\n25\n[2, 10]')"
stet prove --time-limit 60
