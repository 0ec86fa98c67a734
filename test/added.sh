#!/bin/sh
# Adds the package to an empty project, which mustn't be warned of a panic or an endless loop.
set -eu
package=$PWD
project=$(mktemp -d)
trap 'rm -rf "$project"' EXIT
cd "$project"
stet new user tool empty > /dev/null
cd user
stet add "$package" local/falls > told.txt 2>&1
grep -q 'local/falls added' told.txt
! grep -E 'panic|may not terminate' told.txt
