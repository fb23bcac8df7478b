// One run: asks the drive for what the plan wants next, and keeps what comes back.
import system
import ./catalog { Catalog, File }
import ./coverage { Span }
import ./destination { Destination }
import ./drive { Drive }
import ./events { Attempt, EntryId, Event, Job, Name, Outcome, Trouble }
import ./interrupt { Interrupt }
import ./journal { Journal }
import ./plan { Plan }
import ./protocol { Reply, Request }
import ./report

// Quick successes are saved together, since syncing each would leave the drive idle for most of
// the time that it has left. A crash costs only those, and they're read again.
const save_interval = 1s

const progress_interval = 10s

pub fn say(message: Str) { Log.line("rescue: {system.unquoted_line(message)}") }

pub type Session {
  pub readonly plan: Plan,
  journal: Journal,
  destination: Destination,
  saved_at: MonotonicTime,
  to_place: Set<EntryId> = Set(),
}

pub fn Session.new(
  take plan: Plan,
  take journal: Journal,
  take destination: Destination,
) -> Session {
  Session { plan, journal, destination, saved_at: Clock.monotonic() }
}

// Every entry has the path and the copy that it had, and every file is the same version.
spec fn has_same_files(before: Catalog, after: Catalog) -> Bool {
  before.entries.size <= after.entries.size and every id, entry in before.entries {
    after.entries[id].path == entry.path
      and after.entries[id].times_asked == entry.times_asked
      and if entry.content is :file(was) {
        after.entries[id].content is :file(now) and now.version == was.version
      }
  }
}

fn Session.note(edit self, take event: Event) {
  claim if event is not :started_over(_) | :asked_again(_) {
    has_same_files(old @plan.catalog, @plan.catalog)
  }

  claim Plan.apply(event: event) returned _ and Journal.add(event: event) called

  @plan.apply(event) catch _ { panic("a run's own events follow from its plan") }
  id = catalog.subject(event)
  if @plan.catalog.entries[id].is_ready_to_place() { @to_place.add(id) }
  @journal.add(event)
}

// The journal may only speak of bytes that are already safe, and a file may only be placed once
// the journal knows that it's whole.
fn Session.save(edit self) {
  claim before Destination.place { Journal.save returned _ }
  claim before Destination.place {
    after Journal.add returned _ { Journal.save returned _ }
  }

  @destination.sync()
  @date_whole_copies()
  @journal.save()
  has_fresh_copy = @to_place.any(id => @plan.catalog.entries[id].times_asked > 0)
  @place_ready_entries()

  // In the tree, a fresh copy can't be told from the old one. If its move were forgotten, all of
  // the file would be read once more.
  if has_fresh_copy { @journal.save() }
  @saved_at = Clock.monotonic()
}

// A run may end between moving a copy and saying so. The next one can then only tell it from
// another file of that name by its length and time, so those have to be on record before it moves.
fn Session.date_whole_copies(edit self) {
  claim has_same_files(old @plan.catalog, @plan.catalog)

  for id in @to_place.keys() {
    entry = @plan.catalog.entries[id]
    expected = entry.copy_version() else continue
    found = @destination.version_of_copy(entry) else continue
    if found.length == expected.length and found != expected { @note(:dated(id, found)) }
  }
}

fn Session.place_ready_entries(edit self) {
  claim has_same_files(old @plan.catalog, @plan.catalog)

  if @to_place.is_empty() { return }

  ids = @to_place.keys()
  @to_place.clear()
  for i, refusal in @destination.place(ids.map(id => @plan.catalog.entries[id])) {
    if refusal is some(e) {
      say("can't move {report.name_of(@plan.catalog.entries[ids[i]])} to the rescued tree: {e}")
    } else {
      @note(:placed(ids[i]))
    }
  }
}

// A copy that someone has edited can't be built on, and may hold their work.
pub data AlteredCopy { path: Text }

// Settles whatever the last run left unfinished, and whatever has been done to its copies since.
// `new_names` have appeared in the top folder, and join the rescue. forecast.settled has to foresee
// what this records, apart from the files that are asked for `again`.
pub fn Session.begin(edit self, source: Str, new_names: [Name], again: [EntryId]) {
  claim if succeeds and not new_names.is_empty() {
    any Session.note(_, event) returned _ { event is :found(0, names) and names == new_names }
  }

  // The request is saved before the run goes on.
  claim if succeeds {
    Session.ask_again(ids: again) returned _
      and after Session.ask_again returned _ { Journal.save returned _ }
  }

  if @plan.catalog.cut_off_attempt() is some(attempt) { @record(attempt) }
  @note(:started(source, Clock.now()))
  if not @plan.limits.text.is_empty() { @note(:limited(@plan.limits.text)) }
  if not new_names.is_empty() { @note(:found(0, new_names)) }
  @ask_again(again)
  for id in 0..@plan.catalog.entries.size {
    @check_copy(id)
    if @plan.catalog.entries[id].is_ready_to_place() { @to_place.add(id) }
  }

  // A lost copy has to be on record before a new one takes its name, or after a crash the new
  // one's zeros would pass for the old one's bytes.
  @save()
  if not again.is_empty() {
    say(
      "{again.size.with_noun("file", "files")} will be read again. Later runs go on without --again"
    )
  }
}

fn Session.ask_again(edit self, ids: [EntryId]) {
  claim every id in ids { Session.note(event: :asked_again(id)) returned _ }

  for id in ids { @note(:asked_again(id)) }
}

fn Session.check_copy(edit self, id: EntryId) {
  entry = @plan.catalog.entries[id]
  file = entry.file() else return
  if entry.is_placed { return }
  if not file.coverage.has_any_recovered() {
    if entry.last_trouble is not some(:changed) { return }

    // Nothing of the old version is on record. Any copy of it mustn't be mixed with the new one.
    if @destination.version_of_copy(entry) is some(found) { @note(:dated(id, found)) }
    @note(:started_over(id))
    return
  }

  match @destination.check_copy(entry, file) {
    :intact => {}
    :resized => fail AlteredCopy { path: destination.current_copy(entry) }
    :lost => {
      say("the copy of {report.name_of(entry)} is gone, so it will be read again")
      @note(:started_over(id))
    }
  }
}

// Saves all that's left, including where the last files were placed.
pub fn Session.finish(edit self) {
  @save()
  @journal.save()
}

pub type Halt = nothing_left | interrupted | drive_gone(Trouble)

spec fn is_each_attempt_kept() -> Bool {
  after Session.attempt(_, _, job, _, _) returned outcome {
    any Session.record(_, attempt) returned _ { attempt.job == job and attempt.outcome == outcome }
  }
    and after Session.record(_, attempt) returned _ {
      attempt.outcome is :inspected(_) | :listed | :copied or Journal.save returned _
    }
}

pub fn Session.work(edit self, edit drive: Drive, edit interrupt: Interrupt) -> Halt {
  // It tries just what the plan chooses, and only says that nothing is left when the plan does.
  claim before Plan.next(plan) { identical(plan.limits, old @plan.limits) }
  claim before Session.attempt(_, _, job, _, _) {
    last Plan.next returned some(chosen) and chosen == job
  }

  claim if succeeds and result is :nothing_left { last Plan.next returned none }

  // Each outcome is recorded before the next job is chosen, and a failure is saved by then.
  claim before Plan.next { is_each_attempt_kept() }

  var round = 0, reported_at = Clock.monotonic()
  while @plan.next() is some(job) {
    invariant is_each_attempt_kept()

    if interrupt.has_come() { return :interrupted }
    if job.round > round {
      round = job.round
      say("round {round + 1} of {@plan.limits.most()}: going back to what failed")
    }

    at = Clock.now()
    began = Clock.monotonic()
    outcome = @attempt(edit drive, job, at, edit interrupt)
    now = Clock.monotonic()
    was_troubled = outcome.trouble() is not none or @plan.catalog.stalled is not none
    @record(Attempt { job, at, took: now - began, outcome })
    if was_troubled or now - @saved_at >= save_interval { @save() }

    if now - reported_at >= progress_interval {
      say(report.progress(@plan.catalog))
      reported_at = now
    }

    // Without this, a drive that has been unplugged would use up every byte's tries in moments.
    if outcome.trouble() is not none {
      _ = drive.probe(() => not interrupt.has_come()) catch drive.Absent(absent) {
        return if absent.trouble is :interrupted {
          :interrupted
        } else {
          :drive_gone(absent.trouble)
        }
      }
    }
  }

  :nothing_left
}

fn Session.record(edit self, attempt: Attempt) {
  claim Session.note(event: :tried(attempt)) called

  job = attempt.job
  skip = if attempt.outcome is :unreadable(_) { plan.skip_after(@plan.catalog, job) } else { none }
  @note(:tried(attempt))
  if skip is some(span) { @note(:skipped(job.entry, span)) }
  if attempt.outcome.trouble() is some(trouble) {
    say("couldn't {report.job_words(@plan.catalog, job)}: {trouble.words()}")
  }
}

fn Session.file_of(self, job: Job) -> read File {
  @plan.catalog.entries[job.entry].file() else panic("only files are read")
}

fn Session.request_for(self, job: Job) -> Request {
  path = @plan.catalog.entries[job.entry].path
  match job.task {
    :inspect => :inspect(path)
    :list => :list(path)
    :read(span) => :read(path, @file_of(job).version, span)
  }
}

fn Session.attempt(
  edit self,
  edit drive: Drive,
  job: Job,
  at: Moment,
  edit interrupt: Interrupt,
) -> Outcome {
  // The drive is asked once, and a read is of just the job's span.
  claim Drive.send.calls.size <= 1
  claim before Drive.send(_, request) {
    if request is :read(path, _, span) {
      job.task == :read(span) and (old @plan.catalog.entries).get(job.entry)?.path == path
    }
  }

  // What's written is the reader's latest answer, to a request for that span of that file.
  claim before Destination.write(_, entry, file, span, bytes) {
    last Drive.send(_, request) returned _
      and request == :read(entry.path, file.version, span)
      and last Drive.next_reply returned :bytes(answer)
      and answer == bytes
  }

  spec asked = @plan.catalog
  drive.send(@request_for(job))
  var is_open = false
  loop {
    invariant has_same_files(asked, @plan.catalog)

    reply = drive.next_reply(() => {
      @note_stall(job, at)
      not interrupt.has_come()
    })

    match (job.task, reply) {
      (:inspect, :inspected(finding)) if not @plan.catalog.entries[job.entry].may_be(finding) =>
        return :unreachable(:error("it's no longer a file"))
      (:inspect, :inspected(finding)) => return :inspected(finding)
      (:list, :names(names)) => @note(:found(job.entry, names))
      (:list, :listed) => return :listed
      (:read(_), :opened) => is_open = true
      (:read(span), :bytes(bytes)) => return @keep(job, span, bytes)
      (_, :failed(trouble)) if is_open and trouble is not :changed => return :unreadable(trouble)
      (_, :failed(trouble)) => return :unreachable(trouble)
      else => panic("the reader answers what it was asked")
    }
  }
}

// A read that stalls may freeze the machine, or make the user pull the plug. This keeps the next
// run from walking straight back into it.
fn Session.note_stall(edit self, job: Job, at: Moment) {
  claim has_same_files(old @plan.catalog, @plan.catalog)

  claim if succeeds and (old @plan.catalog.stalled) is none {
    Journal.add(event: :stalled(job, at)) called
  }

  claim if succeeds {
    after Session.note(_, event) returned _ {
      event is not :stalled(_, _) or Journal.save returned _
    }
  }

  if @plan.catalog.stalled is not none { return }
  @note(:stalled(job, at))
  @save()
}

fn Session.keep(edit self, job: Job, span: Span, bytes: [u8]) -> Outcome {
  entry = @plan.catalog.entries[job.entry]

  // allow(slow-guard): a file's few stretches are quick to check, beside a read from a drive.
  @destination.write(entry, @file_of(job), span, bytes) catch e {
    // One file's length, which may be nonsense, mustn't stop the others.
    if e.reason is :too_large {
      return :unreachable(:error("it's too large for the destination"))
    }

    if e.reason is :full { @save() }
    fail e
  }

  :copied
}
