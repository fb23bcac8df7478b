# Notes

## Open questions
- **When should `--again` give up the old copy?** The fresh copy is to replace it, but recovered bytes
  are never to be replaced by a later failed read. So today the old copy stays on the disk, in
  `rescued/` or `incomplete/`, until the fresh one is whole. It no longer counts as recovered, though,
  and a request can't be taken back. If the drive has lost the file, no later run exits with 0.

## Rules that must always hold
1. Bytes that were recovered are never replaced by a later failed read.
2. Every file that can be reached, and isn't left out, gets a first try before any bad stretch is
   retried.
3. A file's recovered and missing ranges add up exactly to its length.
4. A file under its own name in the rescued tree is whole. Any other copy is named as incomplete.
5. The map never calls a byte recovered unless it's safe on the destination, even after a power cut.
   README.md gives the limits of that.
6. A read that hangs can't hang the rescue, and the next run remembers that it was tried.
7. Nothing on the failing drive is created, changed or removed. A writable mount isn't refused, so
   that leaves out access times, and a destination that the user puts there.
8. A run never ignores a new name that it sees in the top folder.
9. Bytes in a copy are never lost because the journal forgot them.
10. What has never been read gets its turn in a round before any bad stretch does, if it has a try
    left. That doesn't reach across rounds.
11. Nothing is attempted beyond its own tries, so what's left out is never touched.
12. Leaving something out never costs a recovered byte, or lets it pass for rescued.
13. The forecast is exactly what a run would attempt if the drive stayed connected and files opened,
    but every read, listing and examination failed.
14. `--again` never has a file read again, or replaced, that its pattern doesn't cover.
15. Once a run exits with 0, each file that was asked for again has been read afresh, and that copy is
    in `rescued/`.

## Other rules
- A folder, a name or a file that can't be listed, examined or opened waits for the next round, even
  if the failure was Ctrl-C. Once it can be, what's in it gets its first try before any other retry.
- An attempt that fails, or takes over a quarter of a second, is saved at once. Quick successes are
  saved each second, so a kill or a power cut may have the last second's reads done again.
- A slow read that's cut off by Ctrl-C, a kill or a power cut counts as a failure. So does one whose
  bytes the destination then can't take.
- After each failure, the run stops if the source folder is gone, empty or silent five times in a
  row. An empty source is refused at the start too, since it's probably an unmounted drive.
- A file whose length or time has changed isn't read into its old copy. The next run starts it over
  if it has no copy, so move the copy away, or use `--again`, to get the new version.
- An incomplete copy that has been removed is read again. One whose length has changed is never
  written to or moved, and no run starts until it's moved away or asked for again. A run that's going
  stops when it next has to write to such a copy. An edit that keeps its length isn't noticed.
- What's in `rescued/` is never checked again, so it may be moved away, and only `--again` replaces it.
  A whole file whose name is taken there, or isn't allowed, stays in `incomplete/`, and the map says
  "not moved".
  If a whole copy is gone before its move is on record, it's read again, unless the file under its
  name has the length and time that the copy had.
- A file with no recovered bytes is only in the map, which names no copy for it. It may have one
  that the journal doesn't know, as after a kill. At the file's next good read, that copy is kept if
  it has the file's length, and is given the file's permissions. If it has other hard links, it's
  copied first, and if it's read-only as well, the run stops.
- A copy of another length is replaced then, and so is one from before its file started over. That's
  known by its time. One with the very time of the file as it is now counts as that version's, and
  is kept.
- If the journal forgets that a file is in `rescued/`, the file is read again, and finds its name
  taken. It's then "not moved", until the one in the tree is moved away.
- A run looks at the top folder's names once, as it starts, so one that appears later is left to the
  next run. Names that have gone are no reason to refuse.
- That look isn't an attempt. It isn't in the history, costs no try, and isn't remembered if it hangs.
  If it fails, the run says so, and goes by the names that it did give.
- Until the top folder has been fully listed, new names in it join the rescue without `--moved`.
- Links, pipes, sockets and devices are listed in the map, aren't followed or copied, and don't
  count as missing. Each hard link becomes a file of its own.
- A file keeps its modification time and its permissions, less the umask, and its new owner can
  always read and write it. Owners, and folders' times and permissions, aren't kept, so a new
  destination is private to the user.
- The warning about the same file system goes by device number, and only comes from a run that isn't
  refused. Another partition of the same drive, or another Btrfs subvolume, gets none.
- A run is refused if the source and the destination overlap, if another run has the destination, if
  that has a rescue's files but no journal of a run, or if it's the rescue of another path and
  `--moved` isn't given.
- In the priorities, blank lines and those that begin with `#` are ignored. They may change from run
  to run. A line that matches nothing is reported at the end.
- In the limits, the number is plain digits, and a tab counts as a space. A line that matches nothing
  is reported by a forecast too. `/` alone matches nothing, so write `*` for everything.
- The top folder gets the most of `--tries` and of every line, so it's never left out. That number is
  the last round that a run announces, as in "round 5 of 8".
- A name that may be a folder can be examined for the sake of what might be inside it. If it turns
  out to be a file, it has only its own tries from then on.
- Limits only hold back work on the drive. A whole file that gets 0 tries still moves to the tree, and
  an incomplete one's copy is still checked. If that's gone, the file becomes a name that's left out.
- What's let in again goes on from its own round. So a file that had failed to open before it was
  left out still waits for the round after that failure.
- A refused run's limits don't count as the latest.
- A forecast takes a slow attempt that has no outcome yet as failed, as the next run would, and doesn't
  count it. The look at the top folder, and the checks that the drive is there, aren't counted either.
- A forecast checks that each copy is there, and counts a file that has lost its copy as a name.
- A forecast doesn't say whether the run would be refused. Among equal counts, `"."` comes first.
- For `--again`, a file on record is one that has been examined, even if it has since started over. A
  name that has never been examined isn't one. A run with it is refused if any option is repeated.
- The request is saved as the run begins, for all of its files at once, and the run then says how many
  there are. A run that's refused, or killed before that, has asked for nothing. Each run with the
  option starts its files over, even those that an earlier one has partly read again.
- A file that's asked for again counts as a name until it has been examined. If it's left out, the
  request waits for a run that lets it in. If it's now a folder, a link or a special file, its
  examination fails.
- A fresh copy replaces any file or link that has its very name in `rescued/`, even one that no run put
  there, and its older copies in `incomplete/` are removed. It never replaces a folder, or a file whose
  path is spelled otherwise, as on a disk that ignores capitals. It's then "not moved".
- If a whole fresh copy is gone before its move is on record, it's always read again, since the old
  copy may have the same length and time.
