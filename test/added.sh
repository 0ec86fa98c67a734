#!/bin/sh
# Adds the package to an empty project, which mustn't be warned of a panic or an endless loop.
. test/caller_project.sh

grep -q 'local/falls added' added.txt
! grep -E 'panic|may not terminate' added.txt
