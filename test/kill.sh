#!/bin/sh
# Kills the built program with SIGKILL at each system call that changes the disk, and restarts it.
set -eu

if ! strace -o /dev/null true; then
  echo "strace can't run here" > "$SKIP_FILE"
  exit 0
fi

mkdir -p old/gone old/kept new/kept new/fresh
for name in kept/a kept/b; do
  seq 1 20 > "old/$name"
  seq 1 20 | sed 's/^10$/ten/' > "new/$name"
done
echo old > old/gone/c
echo new > new/fresh/d
diff -ruN old new > change.patch || [ $? = 1 ]

# Applies the patch to a fresh tree, and kills that at the given use of a system call.
apply_until() {
  rm -rf tree
  cp -r old tree
  code=0
  strace -f -o /dev/null -e "inject=?$1:signal=KILL:when=$2" \
    "$PROGRAM" -C tree apply change.patch > /dev/null 2>&1 || code=$?
}

finished=0
for call in mkdirat write pwrite64 fsync fdatasync renameat renameat2 unlinkat; do
  for count in $(seq 1 100); do
    apply_until "$call" "$count"
    if [ "$code" = 0 ]; then break; fi
    [ "$code" = 137 ]

    "$PROGRAM" -C tree recover > /dev/null 2> messages
    if grep -q 'finished an installation' messages; then
      finished=$((finished + 1))
      diff -r tree new
    else
      diff -r tree old > /dev/null || diff -r tree new
    fi

    "$PROGRAM" -C tree apply change.patch > /dev/null
    diff -r tree new
  done
done

# Some of the kills have to land in the middle of an installation.
[ "$finished" -ge 5 ]

# A link that's planted before the restart can't lead it out of the tree.
for count in $(seq 1 100); do
  apply_until fsync "$count"
  if [ -e tree/.whole-staging/intent ]; then break; fi
done
cp -r old/kept outside
rm -r tree/kept
ln -s ../outside tree/kept
code=0
"$PROGRAM" -C tree recover 2> /dev/null || code=$?
[ "$code" = 3 ]
diff -r outside old/kept
