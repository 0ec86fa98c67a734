#!/bin/sh
# Adds the package to an empty project, which mustn't be warned of a loop that may not terminate.
set -eu
package=$PWD
project=$(mktemp -d)
trap 'rm -rf "$project"' EXIT
cd "$project"
stet new user tool empty > /dev/null
cd user
stet add "$package" local/falls > told.txt 2>&1
grep -q 'local/falls added' told.txt
! grep 'may not terminate' told.txt
