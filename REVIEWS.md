# Reviews

## 2027-01-07, of ebffe78

### What I tried
All of it was with the built program. Failures and hangs were injected into its system calls.
- About 70 patterns for `--again`, on names with accents, brackets, line breaks and Latin-1 bytes.
- 251 random histories (1,255 runs) of edits, changed files, bad blocks, kills and `--again`. No file
  was replaced that wasn't asked for, the map matched the copies, and each history ended with 0.
- Links, pipes and missing folders in the destination, a journal cut short or full, odd paths, times
  and lengths, many kinds of error, and 427 hangs in one run.
- 20,000 files with 2,000 lines of priorities or limits (14 s), and 30,000 files in one folder.

I didn't try a real failing drive, a real power cut, or a disk that ignores capitals.

### Bugs, worst first
Each begins with `rescue run drive --to to`, unless it says otherwise.

**1. A pattern for folders only has `--again` replace other files, and the user's edits are lost.**

    drive/atas/jan.txt  drive/atas/2019/fev.txt
    echo 'my own notes' > to/rescued/atas/jan.txt
    rescue run drive --to to --again '/atas/*/'

- Right: only `atas/2019/fev.txt` is read again, or the pattern is refused. README.md calls it a shell
  pattern, and in a shell `atas/*/` gives only `atas/2019/`. The ticket says that a file is never
  replaced that the pattern doesn't cover.
- Seen: "2 files will be read again", exit 0, and `my own notes` is gone for good. `--again 'atas/'`
  also replaces a plain file named `atas`, and the limit `0 /*/` leaves out the top folder's files.

**2. A run that stops with 3 can lose its request, and the next exits with 0 and the bad copy.** Here
the destination is full as the run begins:

    echo oops > to/rescued/atas/jan.txt
    strace -f -o /dev/null -P "$PWD/to/journal/events.0" -e inject=write,pwrite64:error=ENOSPC \
      rescue run drive --to to --again /atas/jan.txt
    rescue run drive --to to

- Right: the second run reads the file again, or else the first says that nothing was asked for and
  that the option has to be repeated. The ticket says that a later run finishes a stopped one, and
  README.md says "If the run stops or falls short, go on without `--again`". NOTES.md only excuses a
  run that's refused or killed.
- Seen: the first says only "the journal failed: it can't be saved now: full", and exits with 3. The
  second says "Files: 1 whole, 0 incomplete" and exits with 0. The copy still holds `oops`.

**3. A listing that fails with ENOENT passes for a whole one, and the rescue exits with 0.** This is
the first run, on `drive/atas/jan.txt`, `drive/atas/fev.txt` and `drive/mapa.txt`:

    strace -f -o /dev/null -P "$PWD/drive/atas" -e inject=getdents64:error=ENOENT \
      rescue run drive --to to

- Right: `not fully listed "atas"` and exit 1, as with EIO, EUCLEAN, EINVAL and ENOTDIR. README.md
  gives 0 only if every file was rescued.
- Seen: no warning, exit 0, an empty `rescued/atas`, and nothing in the map. Once the drive behaves,
  `--tries 9` still exits with 0 and reads nothing, and `--again /atas` is refused.
- I only saw this by injection, and don't know how often a damaged file system gives that error. `ls`
  takes it for the end of the folder too.

**4. A pattern with a Greek sigma misses names, even those that are spelled just as it is.**

    drive/ΧΑΡΤΗΣ.png  'drive/ΧΑΡΤΗΣ 2.png'     (then save over both copies)
    rescue run drive --to to --again 'ΧΑΡΤΗΣ*'

- Right: both are read again, since a shell matches both.
- Seen: "1 file will be read again", exit 0, and `rescued/ΧΑΡΤΗΣ.png` is still the bad copy. The limit
  `0 ΧΑΡΤΗΣ*` doesn't leave that file out, either. `--again χαρτης.png` is refused as covering
  nothing, though capitals don't matter. So is `--again 'a[[:upper:]]b'`, for the file `aZb`.

**5. `--again` takes minutes on a large folder in which many files fail.** Rescue 30,000 files of one
byte in `drive/m`, remove every third from the drive so that it fails at once, and run
`--again /m --tries 1`.

- Right: under a minute. The same files in 300 folders take 49 s. In the one folder, reading all of
  them again takes 14 s, and the 10,000 failures alone take 6 s.
- Seen: 224 s, with the right answer.

### For the owner to decide
These follow README.md, NOTES.md or the ticket, but could hurt a user. I saw each.
- **A request is lost if the run ends early.** With `--again`, and a top folder that hangs, press
  Ctrl-C during the first check of the drive, or kill the run during the look for new names. The next
  plain run exits with 0 and keeps the bad copy. README.md's advice is to go on without the option.
- **`--again` has no preview and no undo, and only says how many files it covers.** Given the real
  name `Ata [12].pdf`, it replaces the edited `Ata 1.pdf` and `Ata 2.pdf`, leaves the file that was
  meant, and exits with 0. `/atas/jan.txt` also replaces `atas/Jan.txt`. If the drive's file has been
  cut to 0 bytes, or another drive with the same top names is mounted there, that replaces the copy.
  Should it name the files, or set the old copies aside?
- **`--again` takes an old partial copy off the map.** A file lacked only 4 KiB of 3 MiB. After a fresh
  read that failed, the map said "0 recovered", and gave neither the old copy's name nor its good
  ranges. The closing line, "run it with more than --tries 4", doesn't say to drop the option.
- **A request can't be taken back.** If the drive has lost the file, later runs exit with 1, even with
  a good old copy in `rescued/`. This is the open question in NOTES.md.
- **"Afresh" may mean from Linux's cache.** A run that read 3 MiB again took no blocks from the disk.
  So the ticket's loose cable can give the same garbage, with exit 0. Only README.md warns of it.
- **Wrong bytes can reach `rescued/` with exit 0.** One way is an edit to an incomplete copy that keeps
  its length. Another is to put back an earlier `journal/` after a lost copy was replaced, and then
  the new copy's gaps pass for data.
- **If the top folder can no longer be listed, nothing more is rescued.** The run is refused, though
  its files are on record and could still be read.

I didn't try the gap that README.md names for a copy that can be neither synced nor replaced.

## 2027-01-07, a second look, of 374dc2a

The code is the same as in the review above, so its five bugs stand. I looked where it didn't.

### What I tried
All of it was with the built program. Failures were injected into its system calls. These went well:
- Damaged listings: only `.` and `..` before an error, unknown or wrong kinds, repeated names, and
  names that are empty, too long or have a slash.
- Every Unicode character in a name, with only 64 open files allowed, and 400,000 files in one folder
  (58 s, 560 MiB of memory).
- Four first runs at once, 25 times. Then about 480 runs, many with `--again`, and 107 of them stopped
  by a signal, beside 11,700 maps and forecasts. The tree ended the same as the drive. 46 of the maps
  and forecasts exited with 2, and said to try again.
- 500 random files of limits, against a model written from README.md.
- Destinations reached through `..` or a link, or that lack `renameat2`, hard links or `chmod`, kernels
  without `openat2` or `statx`, `nohup`, and options' files that are pipes.
- A copy that can be neither synced nor replaced. I then zeroed part of it, and the next run read that
  again. I had no disk that drops the blocks a second time, which is the gap that README.md names.

I didn't try a real failing drive, a real power cut, or a disk that ignores capitals.

### Bugs, worst first
None of them loses data. The long times were much the same with `stet build` and `stet release`.

**1. A sparse file takes minutes, and the files after it wait.** A virtual machine's disk is one.

    echo x > drive/a.img; truncate -s 100G drive/a.img; echo ata > drive/z.txt
    rescue run drive --to to

- Right: seconds. The folder takes up 16 KiB, `cp -r` copies it in 3 ms, and the spec has the easy
  data taken first.
- Seen: 331 s, with the right answer. `z.txt` was only read at the very end.

**2. A large file with many bad blocks slows every command.** Rescue one file of 3,000 MiB, in which a
read fails at once with EIO if it touches any of 38,400 random blocks of 4 KiB, which is 5% of them.

- Right: `map`, `forecast` and a run with nothing to try take seconds. The journal is 32 MiB, and a
  run with nothing to try on one of 110 MiB, for 400,000 good files, takes 1 s.
- Seen: each takes about a minute (55 to 64 s), and the first run used 6 minutes of processor time.
  The time grows as the square of the damage: `map` takes 0.1 s at 128 MiB, and 2.2 s at 700 MiB.

**3. The closing line can give a number of tries that tries nothing.**

    strace -f -o /dev/null -P "$PWD/drive/atas/jan.txt" -e inject=preadv2:error=EIO \
      rescue run drive --to to --tries 8
    rescue run drive --to to
    rescue run drive --to to --tries 5

- Right: the second run says "more than --tries 8", since earlier runs' tries count.
- Seen: it says "To try again, run it with more than --tries 4". The third does as it's told, reads
  nothing, and says "more than --tries 5". Both also say that "another drive needs its own
  destination". `--tries 9` rescues the file. The same advice is given when all that's left is "not
  moved" because its name is taken, which no number of tries mends.

### For the owner to decide
README.md and NOTES.md allow these, but they could hurt a user. I saw each.
- **A drive that's swapped during a run isn't noticed.** I put another folder at the source's path, with
  the same names and a new one, while a read was slow. Its `atas/jan.txt` went to `rescued/`, with no
  warning and exit 0. With the right drive back, the next run exits with 0 too, and keeps that copy.
- **A drive that has gone uses up every try, if its top folder can still be listed.** Linux may list it
  from its cache. With each read after the first failing with "no such device", one file of 200 MiB
  took 105,000 attempts and 152 s, and the run exited with 1, not 3. Once the drive was back, the same
  command read nothing, and `--tries 5` read the rest in pieces of 4 KiB. A stray file in an empty
  mount point also keeps a run from stopping.
- **A folder that once listed short can't be listed again.** If `atas/` seems empty to the first run,
  that exits with 0. Neither `--tries`, `--moved` nor `--again '*'` then finds its files, and each exits
  with 0. Only a second destination does.
- **One wrong byte in the journal ends the rescue.** `run` exits with 3, and says to restore a backup
  and see `stet doc BACKUPS`. `map` exits with 2. With the journal moved away, the run is refused, so
  the partial copies can't be finished. Damage at the very end is cut off with a warning, but that can
  drop a saved `--again`, and the run then exits with 0 and the bad copy.
- **A partial file can't be finished once its time has shifted,** as when a FAT drive is mounted under
  another time zone. One that lacked 4 KiB of 3 MiB only got "it has changed since it was first seen".
  The way on is to read all of it again, from a drive that's failing.
- **One file that doesn't fit holds up the rest.** If the destination refuses a copy's length as "disk
  full", as one without sparse files may, each run stops there with 3. Two tiny files after it were
  never examined. The message doesn't say that a limit of 0 would get past it.
- **Slow reads that succeed are never put off.** A file of 20 MiB whose reads each took 0.9 s, under
  `--timeout 1s`, was read to its end before the next name was examined.
- **Private files can become readable by all.** If `to` was made beforehand with mode 755, a file of
  mode 644 in a folder of mode 700 ends up in one of 755, with no warning.
- **A second `--limits` silently replaces the first,** so what the first left out is read.
- **A destination that can't set times may take nothing.** If it answers ENOSYS or EINVAL, a run stops
  at its first copy with 3. With EPERM or EOPNOTSUPP it goes on.
- **A failed sync fills in a copy's gaps.** A partial copy of a sparse file, with 3 MiB of data and a
  length of 2 GiB, then took up all 2 GiB, on a disk that had just failed.
