#!/bin/sh
# Runs each of README.md's programs in a caller's project. Each has to print what its comments say.
. test/caller_project.sh

for number in $(seq "$(grep -c '^```stet$' "$package/README.md")"); do
  awk -v wanted="$number" '/^```$/ { inside = 0 } inside; /^```stet$/ { inside = ++seen == wanted }' \
    "$package/README.md" > src/main.stet
  grep '// Prints' src/main.stet | grep -o '"[^"]*"' | tr -d '"' > expected.txt
  test -s expected.txt
  stet run src/main.stet > printed.txt
  diff expected.txt printed.txt
done
