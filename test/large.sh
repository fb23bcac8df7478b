#!/bin/sh
# Rescues a large file, a folder of very many small ones and a very deep one.
set -eu

mkdir -p drive/many
head -c 300000000 /dev/urandom > drive/large
seq 30000 | (cd drive/many && split -l 1 -a 5)
deep=drive/$(printf 'd/%.0s' $(seq 300))
mkdir -p "$deep"
echo bottom > "$deep/file"

"$PROGRAM" run drive --to to > out
grep -qF 'Files: 30,002 whole, 0 incomplete.' out
diff -r drive to/rescued

# A second run has nothing to do.
"$PROGRAM" run drive --to to > again
diff out again
"$PROGRAM" history to | tail -n 1 | grep -q 'start a run'

# Another drive is refused for its first name, whichever batch of the listing that comes in.
mv drive first
mv first/many drive
code=0
"$PROGRAM" run drive --to to 2> refusal || code=$?
[ "$code" = 2 ]
grep -qF 'had no "xaaaaa"' refusal

# All of its names can be left out, and forecast with the most tries that there can be.
echo '0 x*' > limits
code=0
"$PROGRAM" run drive --to limited --limits limits > out || code=$?
[ "$code" = 1 ]
grep -qxF 'Left out: 30000.' out
"$PROGRAM" forecast limited --tries 9223372036854775807 --timeout 1h > forecast
total=276701161105643274210000
[ "$(head -n 1 forecast)" = "Attempts: $total. Time if all hang: $total:00:00." ]
[ "$(wc -l < forecast)" = 30001 ]

# All the small files can be asked for again, and none is replaced that the pattern doesn't cover.
mv drive first/many
mv first drive
head -c 1000 /dev/urandom >> drive/large
for name in large many/xaaaaa many/xabaaa; do echo oops > "to/rescued/$name"; done
"$PROGRAM" run drive --to to --again /many > again
grep -qF 'Files: 30,002 whole, 0 incomplete.' again
[ "$(cat to/rescued/large)" = oops ]
"$PROGRAM" run drive --to to --again large > again
diff -r drive to/rescued
[ -z "$(ls -A to/incomplete)" ]
