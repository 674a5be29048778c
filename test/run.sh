#!/bin/sh
# Tries the built program, $PROGRAM, on a real disk. It runs in an empty folder.
set -eu

mkdir a b
seq 1 20 > a/numbers
seq 1 20 | sed 's/^10$/ten/' > b/numbers
echo gone > a/old
echo here > b/new
diff -ruN a b > change.patch || [ $? = 1 ]

"$PROGRAM" -C a apply change.patch | grep -q '^applied: 3 files changed$'
diff -r a b
"$PROGRAM" -C a apply < change.patch | grep -q '^already applied'
diff -r a b

# A link can't lead a patch out of the tree, and a named pipe can't hang it.
mkdir outside
echo secret > outside/file
ln -s ../outside a/folder_link
ln -s ../outside/file a/file_link
mkfifo a/pipe
for name in folder_link/file folder_link/other file_link pipe ../outside/file; do
  for edit in "--- a/$name\n+++ b/$name\n@@ -1 +1 @@\n-secret" "--- /dev/null\n+++ b/$name\n@@ -0,0 +1 @@"; do
    code=0
    printf '%b\n+planted\n' "$edit" | "$PROGRAM" -C a apply 2> /dev/null || code=$?
    [ "$code" = 2 ]
  done
done
[ "$(ls outside) $(cat outside/file)" = "file secret" ]

# Nor can a link in place of the staging folder, or inside it, or a file's other hard link.
printf -- '--- hard\n+++ hard\n@@ -1 +1 @@\n-secret\n+planted\n' > hard.patch
ln outside/file a/hard
ln -s ../outside a/.whole-staging
code=0
"$PROGRAM" -C a apply hard.patch 2> /dev/null || code=$?
[ "$code $(cat a/hard)" = "3 secret" ]
rm a/.whole-staging
mkdir a/.whole-staging
ln -s ../../outside a/.whole-staging/files
"$PROGRAM" -C a apply hard.patch > /dev/null
[ "$(cat a/hard) $(ls outside) $(cat outside/file)" = "planted file secret" ]
