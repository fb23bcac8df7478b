# Notes

## Open questions
- **Where do incomplete files go?** The spec only says that they're clearly named. They're kept out
  of the rescued tree, so that it can be handed on as it is, and so that a suffix can never collide
  with a real name.
- **Does priority outrank a first try?** No. A bad stretch of the most important file waits until
  the least important file has had its first try, as the spec's second rule demands.
- **When is a rescue over?** The spec doesn't say. Each byte gets `--tries` reads in all, counted
  over every run, so running the same command again doesn't wear the drive any further.

## Rules that must always hold
1. Bytes that were recovered are never replaced by a later failed read.
2. Every file that can be reached gets a first try before any bad stretch is retried.
3. A file's recovered and missing ranges add up exactly to its length.
4. A file under its own name in the rescued tree is whole. Any other copy is named as incomplete.
5. The map never calls a byte recovered unless it's safe on the destination, even after a power cut.
6. A read that hangs can't hang the rescue, and the next run remembers that it was tried.
7. The failing drive is never written to.
