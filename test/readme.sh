#!/bin/sh
# Runs each of README.md's programs in a caller's project. Each has to print what its comments say.
set -eu
package=$PWD
project=$(mktemp -d)
trap 'rm -rf "$project"' EXIT
cd "$project"
stet new user tool empty > /dev/null
cd user
stet add "$package" local/falls > /dev/null

for number in $(seq "$(grep -c '^```stet$' "$package/README.md")"); do
  awk -v wanted="$number" '/^```$/ { inside = 0 } inside; /^```stet$/ { inside = ++seen == wanted }' \
    "$package/README.md" > src/main.stet
  grep '// Prints' src/main.stet | grep -o '"[^"]*"' | tr -d '"' > expected.txt
  test -s expected.txt
  stet run src/main.stet > printed.txt
  diff expected.txt printed.txt
done
