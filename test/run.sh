#!/bin/sh
# Rescues a healthy tree that has awkward names and entries, with the built program.
set -eu

mkdir -p drive/atas/vazia 'drive/mapas/São João' drive/x.incomplete
echo minutes > drive/atas/junho.txt
head -c 3000000 /dev/urandom > 'drive/mapas/São João/rua.png'
: > drive/empty
echo latin > "drive/$(printf 'S\343o')"
echo lines > 'drive/two
lines'
echo dash > drive/-x
echo long > "drive/$(printf '%0255d' 7)"
chmod 750 drive/atas/junho.txt
touch -d '2019-06-01 12:00:00' drive/atas/junho.txt
ln -s /etc drive/link
mkfifo drive/pipe

"$PROGRAM" run drive --to to > out
grep -qF 'Files: 7 whole, 0 incomplete. Bytes: 3,000,030 recovered, 0 missing.' out
grep -qx 'link "link"' to/missing.txt
grep -qx 'special file "pipe"' to/missing.txt
rm drive/link drive/pipe
diff -r drive to/rescued
[ -z "$(ls -A to/incomplete)" ]
[ "$(stat -c %y drive/atas/junho.txt)" = "$(stat -c %y to/rescued/atas/junho.txt)" ]
[ -x to/rescued/atas/junho.txt ]
[ "$(stat -c %a to)" = 700 ]

# Whatever has been done to the copies, they're all replaced, and no link is followed.
echo mine > mine
ln -sf ../../../mine to/rescued/atas/junho.txt
ln -f mine to/rescued/-x
echo edited > to/rescued/empty
echo edited > "to/rescued/$(printf 'S\343o')"
chmod 444 to/rescued/empty
rm -r to/rescued/mapas
"$PROGRAM" run drive --to to --again '*' > again
diff out again
diff -r drive to/rescued
[ "$(cat mine)" = mine ]
[ -z "$(ls -A to/incomplete)" ]
[ -x to/rescued/atas/junho.txt ]
