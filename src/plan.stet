// Decides what to try next. It uses no ports.
import ./catalog { Catalog, Entry }
import ./coverage { Coverage, Gap, Span, Stretch }
import ./events { Attempt, Event, Job, Task }
import ./limits { Limits }
import ./priorities { Priorities }
import ./queue { Queue, Turn }

pub const largest_piece = 1 << 20
pub const smallest_piece = 4 << 10

// How much to read at once, of bytes that have failed this often. Linux reads a file a page at a
// time, so a smaller piece would save nothing more.
pub table piece_size(failures: Size) -> Size {
  0    => largest_piece
  1    => 64 << 10
  else => smallest_piece
}

// The next thing to do for one entry. It `is_reread` if it's a read of bytes that have failed.
pub data Step { task: Task, round: Size, is_reread: Bool = false, is_skipped: Bool = false }

spec fn is_untried(stretch: Stretch) -> Bool {
  stretch.status is :missing(gap) and gap.failures == 0
}

spec fn is_untried_at(entry: Entry, at: Int) -> Bool {
  entry.status_at(at) is some(:missing(gap)) and gap.failures == 0
}

// All or part of it has never been read, whether or not it could be reached.
spec fn is_unread(entry: Entry) -> Bool {
  match entry.content {
    :unknown(_) => true
    :folder(is_listed) => not is_listed
    :file(file) => any stretch in file.coverage.stretches { is_untried(stretch) }
    :link(_) | :special => false
  }
}

// It's unread, and can be reached as far as anyone knows.
spec fn awaits_first_try(entry: Entry) -> Bool { entry.held_until == 0 and is_unread(entry) }

proof fn awaits_by_bytes(entry: Entry) {
  claim if entry.content is :file(_) {
    awaits_first_try(entry) == (entry.held_until == 0 and any at: Int { is_untried_at(entry, at) })
  }

  if entry.content is :file(file) {
    prove every stretch in file.coverage.stretches {
      entry.status_at(stretch.span.start) == stretch.status
    }
  }
}

// It has work left that may be done in this round or an earlier one.
spec fn is_due(entry: Entry, round: Int) -> Bool {
  entry.held_until <= round and match entry.content {
    :unknown(_) => true
    :folder(is_listed) => not is_listed
    :file(file) => any stretch in file.coverage.stretches {
      stretch.status is :missing(gap) and gap.failures <= round
    }
    :link(_) | :special => false
  }
}

spec fn has_tries_left(entry: Entry, limits: Limits) -> Bool {
  is_due(entry, limits.tries_for(entry) - 1)
}

// The task is what the entry needs, and a read is of bytes that have failed at most `round` times.
spec fn suits(task: Task, entry: Entry, round: Int) -> Bool {
  match task {
    :inspect => entry.content is :unknown(_)
    :list => entry.content is :folder(false)
    :read(span) => entry.has_gap(span) and every at in span.start..span.end {
      entry.status_at(at) is some(:missing(gap))
        and gap.failures <= round
        and is_narrow_enough(span, gap.failures)
    }
  }
}

spec fn is_narrow_enough(span: Span, failures: Int) -> Bool {
  span.size() <= if failures >= 2 { 4_096 } else if failures == 1 { 65_536 } else { 1_048_576 }
}

// Of its bytes that have failed least, only skipped ones are left. That doesn't count against an
// unread file that wouldn't open.
spec fn is_put_off(entry: Entry) -> Bool {
  if entry.held_until > 0 and is_unread(entry) { return false }
  entry.content is :file(file) and any stretch in file.coverage.stretches {
    stretch.status is :missing(skipped) and every other in file.coverage.stretches {
      if other.status is :missing(gap) and not gap.is_skipped { gap.failures > skipped.failures }
    }
  }
}

spec fn rank_of(entry: Entry, priorities: Priorities) -> Int {
  priorities.rank(entry.path, may_be_folder: entry.content is :unknown(true) | :folder(_))
}

// If the task is a read, it stays inside one stretch that's missing, and that has never failed if
// it's `only_untried`.
spec fn reads_a_gap(task: Task, entry: Entry, only_untried: Bool) -> Bool {
  if task is :read(span) {
    entry.content is :file(file) and any stretch in file.coverage.stretches {
      stretch.span.start <= span.start
        and span.end <= stretch.span.end
        and stretch.status is :missing(_)
        and (is_untried(stretch) or not only_untried)
    }
  }
}

// The first of the missing stretches that have been tried least.
fn easiest_gap(coverage: Coverage) -> (Span, Gap)? {
  claim if result is some((span, gap)) {
    any stretch in coverage.stretches { stretch.span == span and stretch.status == :missing(gap) }
  }

  claim every stretch in coverage.stretches {
    if stretch.status is :missing(gap) { result is some((_, best)) and not is_easier(gap, best) }
  }

  var easiest: (Span, Gap)? = none
  for stretch in coverage.stretches {
    :missing(gap) = stretch.status else continue
    if easiest is some((_, best)) and not is_easier(gap, best) { continue }
    easiest = (stretch.span, gap)
  }

  easiest
}

fn is_easier(a: Gap, b: Gap) -> Bool { (a.failures, a.is_skipped) < (b.failures, b.is_skipped) }

pub fn next_step(entry: Entry) -> Step? {
  claim awaits_first_try(entry) == (result is some(step) and step.round == 0)
  claim if result is some(step) {
    reads_a_gap(step.task, entry, only_untried: not step.is_reread)
  }

  claim if result is some(step) { suits(step.task, entry, step.round) }
  claim every round: Int {
    is_due(entry, round) == (result is some(step) and step.round <= round)
  }

  claim if result is some(step) { step.is_reread != is_unread(entry) }
  claim if result is some(step) { step.is_skipped == is_put_off(entry) }

  match entry.content {
    :unknown(_) => Step { task: :inspect, round: entry.held_until }
    :folder(false) => Step { task: :list, round: entry.held_until }
    :file(file) => {
      (span, gap) = try easiest_gap(file.coverage)
      piece = Span { ..span, end: min(span.end, span.start + piece_size(gap.failures)) }
      round = max(entry.held_until, gap.failures)
      is_reread = gap.failures > 0
      is_skipped = gap.is_skipped and (is_reread or round == 0)
      Step { task: :read(piece), round, is_reread, is_skipped }
    }
    :folder(true) | :link(_) | :special => none
  }
}

spec fn is_fair_turn(turn: Turn?, entry: Entry, limits: Limits) -> Bool {
  (turn is not none) == has_tries_left(entry, limits)
    and if turn is some(given) {
      awaits_first_try(entry) == (given.round == 0)
        and every round: Int { is_due(entry, round) == (given.round <= round) }
    }
}

spec fn is_ranked(turn: Turn?, entry: Entry, priorities: Priorities) -> Bool {
  if turn is some(given) {
    given.is_reread != is_unread(entry)
      and given.is_skipped == is_put_off(entry)
      and given.rank == rank_of(entry, priorities)
  }
}

// What has no tries left gets no turn, so it holds up nothing else.
fn turn_of(entry: Entry, priorities: Priorities, limits: Limits) -> Turn? {
  claim is_fair_turn(result, entry, limits)
  claim is_ranked(result, entry, priorities)

  step = try next_step(entry)
  if step.round >= limits.tries_for(entry) { return none }
  rank = priorities.rank(entry.path, may_be_folder: entry.content is :unknown(true) | :folder(_))
  Turn { round: step.round, is_reread: step.is_reread, is_skipped: step.is_skipped, rank }
}

pub type Plan {
  pub readonly catalog: Catalog,
  pub readonly priorities: Priorities,
  pub readonly limits: Limits,
  queue: Queue,
}
  claim @queue.turns.size == @catalog.entries.size
  claim every id in 0..@queue.turns.size {
    is_fair_turn(@queue.turns[id], @catalog.entries[id], @limits)
  }
  claim every id in 0..@queue.turns.size {
    is_ranked(@queue.turns[id], @catalog.entries[id], @priorities)
  }

pub fn Plan.new(take catalog: Catalog, take priorities: Priorities, take limits: Limits) -> Plan {
  claim identical(result.limits, limits)

  var queue = Queue.new()
  for entry in catalog.entries { queue.push(turn_of(entry, priorities, limits)) }
  Plan { catalog, priorities, limits, queue }
}

pub fn Plan.apply(edit self, event: Event) {
  claim identical(@limits, old @limits)

  // The catalog takes the event once, so its claims hold of a plan too.
  claim Catalog.apply.calls.size == 1
  claim before Catalog.apply(before, given) { identical(before, old @catalog) and given == event }
  claim if succeeds {
    any Catalog.apply(after, _) returned _ { identical(after, @catalog) }
  }

  // Nothing misses its first try because of a skip, or of what happens to something else.
  claim every id, entry in old @catalog.entries {
    if succeeds
        and awaits_first_try(entry)
        and not (event is :tried(attempt) and attempt.job.entry == id) {
      awaits_first_try(@catalog.entries[id])
    }
  }

  claim every id in (old @catalog.entries.size)..@catalog.entries.size {
    if succeeds { awaits_first_try(@catalog.entries[id]) }
  }

  // After a read, good or bad, a file is in the first round just if other bytes of it are untried.
  // What can't be reached leaves that round.
  claim if succeeds and event is :tried(Attempt { job, outcome, .. }) {
    if outcome is :unreachable(_) {
      not awaits_first_try(@catalog.entries[job.entry])
    } else if job.task is :read(span) {
      awaits_first_try(@catalog.entries[job.entry]) == any at: Int {
        not span.has(at) and is_untried_at((old @catalog.entries)[job.entry], at)
      }
    }
  }

  @catalog.apply(event)
  subject = catalog.subject(event)
  proof awaits_by_bytes((old @catalog.entries)[subject])
  proof awaits_by_bytes(@catalog.entries[subject])
  @queue.set(subject, turn_of(@catalog.entries[subject], @priorities, @limits))
  for found in @queue.turns.size..@catalog.entries.size {
    // Every entry before this one already has the right turn.
    invariant @queue.turns.size == found
    invariant every id in 0..found {
      is_fair_turn(@queue.turns[id], @catalog.entries[id], @limits)
    }

    invariant every id in 0..found {
      is_ranked(@queue.turns[id], @catalog.entries[id], @priorities)
    }

    @queue.push(turn_of(@catalog.entries[found], @priorities, @limits))
  }
}

// Returns none when all that's left has used up its tries.
pub fn Plan.next(self) -> Job? {
  // While anything that isn't left out awaits its first try, there's a job, and it's a first try.
  claim if any entry in @catalog.entries {
    awaits_first_try(entry) and @limits.tries_for(entry) >= 1
  } {
    result is some(job)
      and awaits_first_try(@catalog.entries[job.entry])
      and reads_a_gap(job.task, @catalog.entries[job.entry], only_untried: true)
  }

  // A recovered byte is never read again.
  claim if result is some(job) {
    reads_a_gap(job.task, @catalog.entries[job.entry], only_untried: false)
  }

  // It gives up only when nothing has a try left, and never goes past anything's own last.
  claim (result is not none) == any entry in @catalog.entries { has_tries_left(entry, @limits) }
  claim if result is some(job) {
    job.round < @limits.tries_for(@catalog.entries[job.entry])
      and is_due(@catalog.entries[job.entry], job.round)
      and suits(job.task, @catalog.entries[job.entry], job.round)
  }

  // What's left out is never touched.
  claim if result is some(job) { not @limits.leaves_out(@catalog.entries[job.entry]) }

  // No round goes on while an earlier one has work left.
  claim if result is some(job) {
    every entry in @catalog.entries {
      if has_tries_left(entry, @limits) { not is_due(entry, job.round - 1) }
    }
  }

  // No bad stretch is tried while something that has never been read may have its turn.
  claim if result is some(job) and any other in @catalog.entries {
    is_unread(other)
      and other.held_until <= job.round
      and other.held_until < @limits.tries_for(other)
  } {
    is_unread(@catalog.entries[job.entry])
      and reads_a_gap(job.task, @catalog.entries[job.entry], only_untried: true)
  }

  // Apart from that, what was skipped comes last in a round, and otherwise the priorities decide.
  claim if result is some(job) {
    chosen = @catalog.entries[job.entry]
    every other in @catalog.entries {
      if has_tries_left(other, @limits)
          and is_due(other, job.round)
          and is_unread(other) == is_unread(chosen) {
        if is_put_off(chosen) == is_put_off(other) {
          rank_of(chosen, @priorities) <= rank_of(other, @priorities)
        } else {
          is_put_off(other)
        }
      }
    }
  }

  id = try @queue.first()
  step = next_step(@catalog.entries[id]) else panic("only an entry with work left has a turn")
  prove every other in @catalog.entries {
    if is_unread(other) and other.held_until <= step.round { is_due(other, other.held_until) }
  }

  Job { entry: id, task: step.task, round: step.round }
}

// What to pass over if this job's read fails. Damage comes in runs, so it's as much again as the
// trouble since the last good byte, which doubles the stride with each failure in a row. What has
// been skipped once isn't skipped again in the same round.
pub fn skip_after(catalog: Catalog, job: Job) -> Span? {
  // It's the rest of the same gap, or the start of that, so it holds no recovered byte.
  claim if result is some(skip)
      and job.task is :read(read)
      and catalog.entries[job.entry].has_gap(read) {
    skip.start == read.end
      and catalog.entries[job.entry].has_gap(Span { start: read.start, end: skip.end })
  }

  :read(piece) = job.task else return none
  stretches = (try catalog.entries[job.entry].file()).coverage.stretches
  var trouble_start = 0
  for Stretch { span, status } in stretches {
    if span.end <= piece.start {
      if status is :recovered { trouble_start = span.end }
      continue
    }

    end = end_of_skip(piece.end, trouble_start, span)
    if end <= piece.end or status is :missing(Gap { is_skipped: true, .. }) { return none }
    return Span { start: piece.end, end }
  }

  none
}

pub fn end_of_skip(failed_until: Int, trouble_start: Int, within: Span) -> Int {
  min(within.end, failed_until + (failed_until - trouble_start))
}
