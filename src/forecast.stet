// What a run would attempt if files opened, but every read, listing and examination failed. It's
// worked out a stretch at a time, since one file may have billions of pieces.
import big { Integer }
import system
import ./catalog { Catalog, Entry }
import ./coverage { Gap, Span, Stretch }
import ./destination { Destination }
import ./events { Event }
import ./limits { Limits }
import ./plan
import ./report

// The records as the next run will have them, once Session.begin has settled what was left open.
pub fn settled(take catalog: Catalog, destination: Destination) -> Catalog {
  if catalog.cut_off_attempt() is some(attempt) {
    skip = plan.skip_after(catalog, attempt.job)
    suppose(edit catalog, :tried(attempt))
    if skip is some(span) { suppose(edit catalog, :skipped(attempt.job.entry, span)) }
  }

  for id in 0..catalog.entries.size {
    if will_start_over(catalog.entries[id], destination) {
      suppose(edit catalog, :started_over(id))
    }
  }

  catalog
}

fn suppose(edit catalog: Catalog, event: Event) {
  catalog.apply(event) catch _ { panic("a run could record this event") }
}

fn will_start_over(entry: Entry, destination: Destination) -> Bool {
  file = entry.file() else return false
  if entry.is_placed { return false }
  if not file.coverage.has_any_recovered() { return entry.last_trouble is some(:changed) }
  destination.check_copy(entry, file) is :lost
}

pub fn lines(catalog: Catalog, limits: Limits, timeout: Duration) -> List<Text> {
  var counts = List<(i128, Size)>(), total = Integer.from_int(0)
  for id, entry in catalog.entries {
    count = attempts_on(entry, limits)
    if count == 0 { continue }
    counts.push((count, id))
    total = total.add(Integer.from_i128(count))
  }

  counts.sort_by(((count, id)) => (-count, system.raw_name_bytes(catalog.entries[id].path)))
  ["Attempts: {total}. Time if all hang: {time_words(total.mul_int(timeout.micros()))}."]
    + counts.map(((count, id)) => "{count} {report.name_of(catalog.entries[id])}")
}

// Rounds up to a second.
fn time_words(micros: Integer) -> Text {
  (seconds, _) = divided(micros.add_int(999_999), 1_000_000)
  (hours, rest) = divided(seconds, 3600)
  "{hours}:{(rest / 60).zero_pad(2)}:{(rest % 60).zero_pad(2)}"
}

fn divided(number: Integer, divisor: Int) -> (Integer, Int) {
  division = number.div_rem_floor(Integer.from_int(divisor)) else panic("the divisor isn't 0")
  (division.quotient, division.remainder.to_int() else panic("it's less than the divisor"))
}

// It's an i128, since a damaged drive can claim any length, and there may be any number of tries.
fn attempts_on(entry: Entry, limits: Limits) -> i128 {
  claim if limits.leaves_out(entry) { result == 0 }
  claim if entry.content is :unknown(_) | :folder(false) {
    result == max(limits.tries_for(entry) - entry.held_until, 0)
  }

  step = plan.next_step(entry) else return 0
  tries = limits.tries_for(entry)
  if step.round >= tries { return 0 }

  // Once a file has opened, the rounds that it missed are made up.
  file = entry.file() else return tries - step.round
  reads_in_all_rounds(file.coverage.stretches, tries)
}

fn reads_in_all_rounds(stretches: [Stretch], tries: Int) -> i128 {
  var reads: i128 = 0
  for round in 0..tries {
    in_round = i128(reads_in(Size(round), stretches))

    // From here on, each round finds the same stretches, and reads them in the same pieces.
    if plan.piece_size(Size(round)) == plan.smallest_piece
        and stretches.all(each => each.status is not :missing(gap) or gap.failures < round) {
      return reads + in_round * (tries - round)
    }

    reads += in_round
  }

  reads
}

// The stretches as that round finds them, when each round before it has failed throughout.
fn at_start_of(round: Size, stretches: [Stretch]) -> List<Stretch> {
  var found = List<Stretch>()
  for stretch in stretches {
    var now = stretch
    if now.status is :missing(gap) and gap.failures < round {
      now.status = :missing(Gap { failures: round })
    }

    if found.last() is some(before) and before.status == now.status {
      found[found.size - 1].span = Span { start: before.span.start, end: now.span.end }
    } else {
      found.push(now)
    }
  }

  found
}

// Each failure skips what follows it. Skipped bytes that lie together are then read as one stretch,
// with no more skips.
fn reads_in(round: Size, stretches: [Stretch]) -> Int {
  piece = plan.piece_size(round)
  var reads = 0, trouble_start = 0, skipped = 0
  for Stretch { span, status } in at_start_of(round, stretches) {
    if status == :missing(Gap { failures: round, is_skipped: true }) {
      skipped += span.size()
      continue
    }

    reads += replace(edit skipped, 0).ceil_div(piece)
    if status is :recovered { trouble_start = span.end }
    if status != :missing(Gap { failures: round }) { continue }

    var at = span.start
    while at < span.end {
      reads += 1 + skipped.ceil_div(piece)
      failed_until = min(span.end, at + piece)
      at = plan.end_of_skip(failed_until, trouble_start, span)
      skipped = at - failed_until
    }
  }

  reads + skipped.ceil_div(piece)
}
