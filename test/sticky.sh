#!/bin/sh
# Tries sticky folders on a real disk. Only root can give files to other owners.
set -eu

touch probe
if [ "$(id -u)" != 0 ] || ! chown 5 probe || ! setpriv --bounding-set=-all --inh-caps=-all true; then
  echo "this needs root, and to be able to drop its capabilities" > "$SKIP_FILE"
  exit 0
fi

mkdir -p old/shared new/shared
echo 1 | tee old/first > old/shared/file
echo 2 | tee new/first > new/shared/file
diff -ruN old new > change.patch || [ $? = 1 ]

cp -r old tree
chown 5 tree/shared tree/shared/file
chmod 1777 tree/shared
chmod 666 tree/shared/file
code=0
setpriv --bounding-set=-all --inh-caps=-all "$PROGRAM" -C tree apply change.patch || code=$?
[ "$code" = 2 ]
diff -r tree old
