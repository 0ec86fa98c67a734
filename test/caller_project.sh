# Moves into a new, empty project, and adds the package to it, as a caller would. The package's
# folder is then in $package, and what `stet add` said is in added.txt.
#
# The scripts here begin by sourcing this file. It has no #! line, so it isn't run as one of them.
set -eu
package=$PWD
project=$(mktemp -d)
trap 'rm -rf "$project"' EXIT
cd "$project"
stet new user tool empty > /dev/null
cd user
stet add "$package" local/falls > added.txt 2>&1 || { cat added.txt; exit 1; }
