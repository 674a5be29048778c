#!/bin/sh
# Tries sticky folders on a real disk. Only root can give files to other owners.
set -eu

touch probe
if [ "$(id -u)" != 0 ] || ! chown 5 probe || ! setpriv --bounding-set=-all --inh-caps=-all true ||
    ! strace -o /dev/null true; then
  echo "this needs root, setpriv and strace" > "$SKIP_FILE"
  exit 0
fi

mkdir -p old/shared new/shared
echo 1 | tee old/first > old/shared/file
echo 2 | tee new/first > new/shared/file
diff -ruN old new > change.patch || [ $? = 1 ]

make_tree() {
  rm -rf tree
  cp -r old tree
  chown "$folder_owner" tree/shared
  chown "$file_owner" tree/shared/file
  chmod "$mode" tree/shared
  chmod 666 tree/shared/file
}

# The patch lands if the kernel lets the file be removed, and is refused whole if it doesn't.
# The folder is only open to its group, since the runtime is stricter where everyone may write.
for capabilities in +all -all -all,+fowner; do
  limited="setpriv --bounding-set=$capabilities --inh-caps=-all"
  for mode in 0770 1770; do
    for folder_owner in 0 5; do
      for file_owner in 0 5; do
        echo "$capabilities $mode $folder_owner $file_owner"
        make_tree
        if $limited rm -f tree/shared/file 2> /dev/null; then wanted=0 result=new; else wanted=2 result=old; fi

        make_tree
        code=0
        $limited "$PROGRAM" -C tree apply change.patch > /dev/null || code=$?
        [ "$code" = "$wanted" ]
        diff -r tree "$result"
      done
    done
  done
done

# In a folder like /tmp, another user leaves an installation for a folder that's closed to them.
rm -rf tree
cp -r old tree
for count in $(seq 1 100); do
  strace -f -o /dev/null -e "inject=fsync:signal=KILL:when=$count" \
    "$PROGRAM" -C tree apply change.patch > /dev/null 2>&1 || true
  if [ -e tree/.whole-staging/intent ]; then break; fi
done
chown -R 5 tree/.whole-staging
chmod 1777 tree
code=0
"$PROGRAM" -C tree recover 2> messages || code=$?
[ "$code" = 3 ]
grep -q 'belongs to another user' messages
diff -r tree/shared old/shared
