#!/bin/sh
# No run changes the source, even one whose destination leads into it by a link.
set -eu

mkdir -p drive/atas/vazia
echo minutes > drive/atas/junho.txt
head -c 3000000 /dev/urandom > drive/mapa.png
: > drive/empty
ln drive/mapa.png drive/again.png
ln -s atas/junho.txt drive/link
mkfifo drive/pipe
chmod 444 drive/mapa.png

# Any change to a file moves its %C, and so does a name that comes and goes in a folder.
# Access times are left out, since Linux sets them on a drive that isn't mounted read-only.
describe() {
  find drive -printf '%p %y %i %n %m %U %G %s %T@ %C@ %l\n' | sort
  find drive -type f -exec cksum {} + | sort
}
describe > before
sleep 0.1 # The disk's clock has to move on.

expect_exit() {
  wanted=$1
  shift
  code=0
  "$PROGRAM" "$@" > out 2>&1 || code=$?
  [ "$code" = "$wanted" ] || { echo "rescue $*: exit $code, not $wanted"; cat out; exit 1; }
  describe | diff before -
}

expect_exit 0 run drive --to to
expect_exit 0 run drive --to to --tries 9
expect_exit 2 map drive
expect_exit 2 history drive/atas

ln -s drive/atas inside
ln -s drive alias
for to in drive drive/new inside inside/new inside/../new alias/new drive/new/../../out .; do
  expect_exit 2 run drive --to "$to"
done
expect_exit 2 run alias --to drive/new

ln -s drive/nothing dangling
expect_exit 3 run drive --to dangling

mkdir planted
ln -s ../drive/atas planted/journal
expect_exit 3 run drive --to planted

for link in rescued:atas incomplete:atas missing.txt:atas/junho.txt; do
  rm -r planted
  cp -a to planted
  rm -r "planted/${link%:*}"
  ln -s "../drive/${link#*:}" "planted/${link%:*}"
  expect_exit 3 run drive --to planted
done
