#!/bin/sh
# Rescues folders that nest beyond the longest path that Linux takes, as a damaged drive's may.
set -eu

mkdir drive
trap 'rm -rf drive to' EXIT
python3 - <<'END'
import os
os.chdir("drive")
for _ in range(500):
    os.mkdir("d" * 20)
    os.chdir("d" * 20)
with open("file", "w") as file:
    file.write("bottom\n")
END

timeout -s KILL 45 "$PROGRAM" run drive --to to > out
grep -qF 'Files: 1 whole, 0 incomplete.' out
[ "$(find to/rescued -mindepth 501 -type f -execdir cat {} +)" = bottom ]

find drive -type f -execdir sh -c 'echo changed > file' \;
timeout -s KILL 45 "$PROGRAM" run drive --to to --again file > out
[ "$(find to/rescued -mindepth 501 -type f -execdir cat {} +)" = changed ]
