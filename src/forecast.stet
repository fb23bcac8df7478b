// What a run would attempt if files opened, but every read, listing and examination failed. It's
// worked out a stretch at a time, since one file may have billions of pieces.
import ./catalog { Entry }
import ./coverage { Gap, Span, Stretch }
import ./limits { Limits }
import ./plan

// It's an i128, since a damaged drive can claim any length, and there may be any number of tries.
fn attempts_on(entry: Entry, limits: Limits) -> i128 {
  step = plan.next_step(entry) else return 0
  tries = limits.tries_for(entry)
  if step.round >= tries { return 0 }

  // Once a file has opened, the rounds that it missed are made up.
  file = entry.file() else return tries - step.round
  reads_in_all_rounds(file.coverage.stretches, tries)
}

fn reads_in_all_rounds(stretches: [Stretch], tries: Int) -> i128 {
  var reads: i128 = 0
  for round in 0..tries {
    in_round = i128(reads_in(Size(round), stretches))

    // From here on, each round finds the same stretches, and reads them in the same pieces.
    if plan.piece_size(Size(round)) == plan.smallest_piece
        and stretches.all(each => each.status is not :missing(gap) or gap.failures < round) {
      return reads + in_round * (tries - round)
    }

    reads += in_round
  }

  reads
}

// The stretches as that round finds them, when each round before it has failed throughout.
fn at_start_of(round: Size, stretches: [Stretch]) -> List<Stretch> {
  var found = List<Stretch>()
  for stretch in stretches {
    var now = stretch
    if now.status is :missing(gap) and gap.failures < round {
      now.status = :missing(Gap { failures: round })
    }

    if found.last() is some(before) and before.status == now.status {
      found[found.size - 1].span = Span { start: before.span.start, end: now.span.end }
    } else {
      found.push(now)
    }
  }

  found
}

// Each failure skips what follows it. Skipped bytes that lie together are then read as one stretch,
// with no more skips.
fn reads_in(round: Size, stretches: [Stretch]) -> Int {
  piece = plan.piece_size(round)
  var reads = 0, trouble_start = 0, skipped = 0
  for Stretch { span, status } in at_start_of(round, stretches) {
    if status == :missing(Gap { failures: round, is_skipped: true }) {
      skipped += span.size()
      continue
    }

    reads += replace(edit skipped, 0).ceil_div(piece)
    if status is :recovered { trouble_start = span.end }
    if status != :missing(Gap { failures: round }) { continue }

    var at = span.start
    while at < span.end {
      reads += 1 + skipped.ceil_div(piece)
      failed_until = min(span.end, at + piece)
      at = plan.end_of_skip(failed_until, trouble_start, span)
      skipped = at - failed_until
    }
  }

  reads + skipped.ceil_div(piece)
}
