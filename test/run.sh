#!/bin/sh
# Applies a patch from diff with the built program, $PROGRAM, in an empty folder.
set -eu

mkdir a b
seq 1 20 > a/numbers
seq 1 20 | sed 's/^10$/ten/' > b/numbers
echo gone > a/old
echo here > b/new
diff -ruN a b > change.patch || [ $? = 1 ]

"$PROGRAM" -C a apply change.patch | grep -q '^applied: 3 files changed$'
diff -r a b
"$PROGRAM" -C a apply < change.patch | grep -q '^already applied'
diff -r a b
