#!/bin/sh
# Has the real kernel deny the built program, and expects the whole patch to be refused.
set -eu

# Root is only bound by a file's mode once it has given up its capabilities.
limited=
if [ "$(id -u)" = 0 ]; then limited="setpriv --bounding-set=-all --inh-caps=-all"; fi
touch probe
chmod 444 probe
if ! $limited test ! -w probe; then
  echo "modes can't be made to bind this user" > "$SKIP_FILE"
  exit 0
fi

mkdir -p old/changed old/emptied old/filled new/changed new/filled/deep
echo 1 | tee old/first old/changed/file old/emptied/file old/filled/other > new/filled/other
echo 2 | tee new/first new/changed/file > new/filled/deep/file
diff -ruN old new > change.patch || [ $? = 1 ]

# Gives a path in a fresh tree a mode, and applies the patch. A dry run has to foresee how that ends.
apply_with() {
  rm -rf tree
  cp -r old tree
  chmod "$1" "tree/$2"
  dry_code=0 code=0
  $limited "$PROGRAM" -C tree apply -n change.patch > /dev/null 2> dry_messages || dry_code=$?
  $limited "$PROGRAM" -C tree apply change.patch > /dev/null 2> messages || code=$?
  chmod -R u+rwX tree
  [ "$dry_code" = "$code" ]
  diff dry_messages messages
}

for denied in "444 changed/file" "200 changed/file" "444 emptied/file" \
    "555 changed" "600 changed" "300 changed" "555 emptied" "555 filled" "600 filled" "555 ."; do
  echo "$denied"
  apply_with $denied
  [ "$code" = 2 ]
  grep -q "access is denied; the patch wasn't applied" messages
  diff -r tree old
done

# What the patch doesn't touch is no obstacle.
apply_with 000 filled/other
[ "$code" = 0 ]
diff -r tree new

# But the top folder is, since results are staged there.
diff -ruN old/changed new/changed > change.patch || [ $? = 1 ]
apply_with 555 .
[ "$code" = 2 ]
grep -q "^whole: tree/.whole-staging: access is denied; the patch wasn't applied" messages
diff -r tree old
