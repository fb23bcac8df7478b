// All that's known about the source folder so far.
import ./coverage { Coverage, Gap, Span, Status }
import ./events { Attempt, EntryId, Event, Finding, Job, Name, Outcome, Permissions }
import ./events { Trouble, Version }

pub data File { version: Version, permissions: Permissions, coverage: Coverage }
  where coverage.length == version.length

pub type Content =
  | unknown(may_be_folder: Bool)
  | folder(is_listed: Bool)
  | file(File)
  | link(target: Text)
  | special

pub data Entry {
  path: Text,  // from the source folder, whose own path is empty
  content: Content,
  held_until: Size = 0,  // the first round in which it may be tried again
  last_trouble: Trouble? = none,
  is_placed: Bool = false,
  dated: Version? = none,     // what its copy looks like, if not like the original
  leftover: Version? = none,  // what a copy from before it started over looks like
  times_asked: Size = 0,      // how often the user has asked for it again
}

pub fn Entry.file(self) -> read File? {
  :file(file) = @content else return none
  file
}

// It's a file, or was one until it had to be examined afresh.
pub fn Entry.is_file_on_record(self) -> Bool {
  match @content {
    :file(_) => true
    :unknown(_) => @leftover is not none or @times_asked > 0
    :folder(_) | :link(_) | :special => false
  }
}

// What was asked for again has to be a file still, or it would count as done without being read.
pub fn Entry.may_be(self, finding: Finding) -> Bool { @times_asked == 0 or finding is :file(_, _) }

// The length and time by which its copy is known, once that's in the tree or left over.
pub fn Entry.copy_version(self) -> Version? { @dated else @file()?.version }

pub spec fn Entry.has_recovered(self, at: Int) -> Bool {
  @content is :file(file) and file.coverage.has_recovered(at)
}

pub spec fn Entry.status_at(self, at: Int) -> Status? {
  if @content is :file(file) { file.coverage.status_at(at) } else { none }
}

pub spec fn Entry.has_gap(self, span: Span) -> Bool {
  @content is :file(file) and file.coverage.has_gap(span)
}

spec fn Entry.is_rightly_placed(self) -> Bool {
  if @is_placed and @content is :file(file) {
    every at in 0..file.coverage.length { file.coverage.has_recovered(at) }
  }
}

spec fn is_good_read_of(attempt: Attempt, at: Int) -> Bool {
  attempt.outcome is :copied and attempt.job.task is :read(span) and span.has(at)
}

// Whether it belongs in the rescued tree, and isn't there yet.
pub fn Entry.is_ready_to_place(self) -> Bool {
  not @is_placed and match @content {
    :folder(_) => true
    :file(file) => file.coverage.is_whole()
    :unknown(_) | :link(_) | :special => false
  }
}

// An event that can't follow those before it.
pub data Impossible {}

fn Entry.mark(edit self, span: Span, status: Status) {
  if edit @content is :file(file) and file.coverage.mark(span, status) { return }
  fail Impossible {}
}

fn Entry.gap_at(self, span: Span) -> Gap { @file()?.coverage.gap_at(span) else fail Impossible {} }

fn content_of(finding: Finding) -> Content {
  match finding {
    :folder => :folder(is_listed: false)
    :file(version, permissions) =>
      :file(File { version, permissions, coverage: Coverage.new(version.length) })
    :link(target) => :link(target)
    :special => :special
  }
}

fn Entry.record(edit self, attempt: Attempt) {
  match (attempt.job.task, attempt.outcome) {
    (:inspect, :inspected(finding)) if @content is :unknown(_) and @may_be(finding) =>
      @content = content_of(finding)
    (:list, :listed) if @content is :folder(_) => @content = :folder(is_listed: true)
    (:read(span), :copied) => @mark(span, :recovered)
    (:read(span), :unreadable(_)) =>
      @mark(span, :missing(Gap { failures: @gap_at(span).failures + 1 }))
    (_, :unreachable(_)) => {}
    else => fail Impossible {}
  }

  @held_until = if attempt.outcome is :unreachable(_) { attempt.job.round + 1 } else { 0 }
  if attempt.outcome.trouble() is some(trouble) { @last_trouble = trouble }
}

fn Entry.skip(edit self, span: Span) {
  @mark(span, :missing(Gap { ..@gap_at(span), is_skipped: true }))
}

fn Entry.place(edit self) {
  if not @is_ready_to_place() { fail Impossible {} }
  @is_placed = true
}

fn Entry.start_over(edit self) {
  file = @file() else fail Impossible {}
  if @is_placed { fail Impossible {} }

  // A copy that was on record is gone, and the disk may give the next one the same wrong time.
  leftover = if file.coverage.has_any_recovered() { file.version } else { @copy_version() }
  self = Entry {
    path: @path,
    content: :unknown(may_be_folder: false),
    leftover,
    times_asked: @times_asked,
  }
}

fn Entry.ask_again(edit self) {
  if not @is_file_on_record() { fail Impossible {} }
  self = Entry {
    path: @path,
    content: :unknown(may_be_folder: false),
    times_asked: @times_asked + 1,
  }
}

pub type Catalog {
  pub readonly source: Text? = none,
  pub readonly limits: Text = "",  // the latest run's file of them
  pub readonly entries: List<Entry>,
  pub readonly stalled: (Job, Moment)? = none,  // a job whose outcome hasn't been recorded
  paths: Set<Text> = Set(),
}
  // A file that's in the rescued tree has every one of its bytes.
  claim every entry in @entries { entry.is_rightly_placed() }
  claim every entry in @entries {
    if entry.is_placed { entry.content is not :unknown(_) }
  }
  // What was asked for again can only be finished as a file.
  claim every entry in @entries {
    if entry.times_asked > 0 { entry.content is :unknown(_) | :file(_) }
  }
  // A name is only passed over as known if it has an entry.
  claim every path in @paths {
    any entry in @entries { entry.path == path }
  }

pub spec fn Catalog.has_name(self, folder: EntryId, name: Name) -> Bool {
  folder < @entries.size and any entry in @entries {
    entry.path == if folder == 0 { name.text } else { @entries[folder].path + "/" + name.text }
  }
}

pub fn Catalog.new() -> Catalog {
  Catalog { entries: [Entry { path: "", content: :folder(is_listed: false), is_placed: true }] }
}

pub fn Catalog.has_listed_top(self) -> Bool { @entries[0].content is :folder(true) }

// A job that stalled, and whose run never said how it ended, counts as a failure.
pub fn Catalog.cut_off_attempt(self) -> Attempt? {
  (job, at) = try @stalled
  outcome: Outcome = match job.task {
    :read(_) => :unreadable(:interrupted)
    :inspect | :list => :unreachable(:interrupted)
  }

  Attempt { job, at, took: 0s, outcome }
}

// Those of the top folder's names that have no entry.
pub fn Catalog.new_among(self, names: [Name]) -> List<Name> {
  claim every name in names { result.has(name) or @has_name(0, name) }

  names.filter(name => not @paths.has(name.text))
}

// The entry that an event is about.
pub fn subject(event: Event) -> EntryId {
  match event {
    :started(_, _) | :limited(_) => 0
    :stalled(job, _) => job.entry
    :tried(attempt) => attempt.job.entry
    :found(id, _) | :skipped(id, _) | :placed(id) | :started_over(id) => id
    :name_taken(id) | :dated(id, _) | :asked_again(id) => id
  }
}

// What an event does to each byte of a file. A good read recovers its span, a failed one counts
// once against each byte of it, and a skip counts against none. No other byte changes at all.
spec fn counts_each_byte(before: Entry, event: Event, after: Entry) -> Bool {
  every at: Int {
    match event {
      :tried(Attempt { job: Job { task: :read(span), .. }, outcome: :copied, .. })
        if span.has(at) => after.status_at(at) is some(:recovered)
      :tried(Attempt { job: Job { task: :read(span), .. }, outcome: :unreadable(_), .. })
        if span.has(at) => before.status_at(at) is some(:missing(was))
          and after.status_at(at) is some(:missing(now))
          and now.failures == was.failures + 1
          and not now.is_skipped
      :skipped(_, span) if span.has(at) => before.status_at(at) is some(:missing(was))
        and after.status_at(at) is some(:missing(now))
        and now.failures == was.failures
        and now.is_skipped
      else => after.status_at(at) == before.status_at(at)
    }
  }
}

// It's what the drive said, and nothing in it has been tried.
spec fn is_newly_found(entry: Entry, finding: Finding) -> Bool {
  match finding {
    :folder => entry.content is :folder(false)
    :file(version, _) => entry.content is :file(file)
      and file.version == version
      and every at in 0..version.length { entry.status_at(at) == :missing(Gap {}) }
    :link(_) => entry.content is :link(_)
    :special => entry.content is :special
  }
}

// What an event does to what's known of its entry. Nothing stops being work to do unless it's done.
spec fn learns_from(before: Entry, event: Event, after: Entry) -> Bool {
  match event {
    :tried(Attempt { outcome: :inspected(finding), .. }) =>
      before.content is :unknown(_) and is_newly_found(after, finding)
    :tried(Attempt { outcome: :listed, .. }) =>
      before.content is :folder(_) and after.content is :folder(true)
    :started_over(_) =>
      before.content is :file(_) and not before.is_placed and after.content is :unknown(_)
    :asked_again(_) => after.content is :unknown(_) and not after.is_placed
    else => if before.content is :file(was) {
      after.content is :file(now)
        and now.version == was.version
        and counts_each_byte(before, event, after)
    } else {
      after.content == before.content
    }
  }
}

// An entry that can't be reached waits for the next round, and nothing else holds one back.
spec fn round_after(before: Entry, event: Event) -> Int {
  match event {
    :tried(Attempt { job, outcome: :unreachable(_), .. }) => job.round + 1
    :tried(_) | :started_over(_) | :asked_again(_) => 0
    else => before.held_until
  }
}

// Whether the event can happen to the entry as it is.
pub spec fn Entry.allows(self, event: Event) -> Bool {
  match event {
    :started(_, _) | :limited(_) | :stalled(_, _) | :name_taken(_) | :dated(_, _) => true
    :tried(attempt) => match (attempt.job.task, attempt.outcome) {
      (_, :unreachable(_)) => true
      (:inspect, :inspected(finding)) => @content is :unknown(_) and @may_be(finding)
      (:list, :listed) => @content is :folder(_)
      (:read(span), :copied | :unreadable(_)) => @has_gap(span)
      else => false
    }
    :found(_, _) => @content is :folder(_)
    :skipped(_, span) => @has_gap(span)
    :placed(_) => @is_ready_to_place()
    :started_over(_) => @content is :file(_) and not @is_placed
    :asked_again(_) => @is_file_on_record()
  }
}

pub fn Catalog.apply(edit self, event: Event) {
  claim if fails { identical(@entries, old @entries) }
  claim @entries.size >= old @entries.size
  claim every id in 0..old @entries.size {
    if id != subject(event) { identical(@entries[id], (old @entries)[id]) }
  }

  claim every id in (old @entries.size)..@entries.size { @entries[id].content is :unknown(_) }

  // No event takes back a recovered byte, except those for a file whose copy is gone or no good.
  claim every id in 0..old @entries.size {
    every at: Int {
      if (old @entries)[id].has_recovered(at)
          and event != :started_over(id)
          and event != :asked_again(id) {
        @entries[id].has_recovered(at)
      }
    }
  }

  // Nothing but a good read of a byte makes it count as recovered.
  claim every id in 0..old @entries.size {
    every at: Int {
      if @entries[id].has_recovered(at) and not (old @entries)[id].has_recovered(at) {
        event is :tried(attempt) and attempt.job.entry == id and is_good_read_of(attempt, at)
      }
    }
  }

  // An event is refused only if it can't happen, and otherwise has exactly its effect.
  spec about = subject(event)
  claim succeeds == (about < old @entries.size and (old @entries)[about].allows(event))
  claim if succeeds { learns_from((old @entries)[about], event, @entries[about]) }
  claim if succeeds {
    @entries[about].held_until == round_after((old @entries)[about], event)
  }

  claim every id in (old @entries.size)..@entries.size { @entries[id].held_until == 0 }

  // Nothing counts as asked for again unless it was, and no request is ever forgotten.
  claim if succeeds {
    @entries[about].times_asked
      == (old @entries)[about].times_asked + if event is :asked_again(_) { 1 } else { 0 }
  }

  claim every id in (old @entries.size)..@entries.size { @entries[id].times_asked == 0 }

  // Every name that's found gets an entry, and keeps it.
  claim if succeeds and event is :found(folder, names) {
    every name in names { @has_name(folder, name) }
  }

  claim every id in 0..old @entries.size { @entries[id].path == (old @entries)[id].path }

  // A job that stalled stays on record until an attempt's outcome is.
  claim if succeeds {
    match event {
      :stalled(job, at) => @stalled == (job, at)
      :tried(_) => @stalled is none
      else => @stalled == old @stalled
    }
  }

  // A run has no limits but those that it records.
  claim if succeeds {
    match event {
      :started(_, _) => @limits.is_empty()
      :limited(text) => @limits == text
      else => @limits == old @limits
    }
  }

  id = subject(event)
  if id >= @entries.size { fail Impossible {} }
  match event {
    :started(source, _) => {
      @source = source
      @limits = ""
    }
    :limited(text) => @limits = text
    :stalled(job, at) => @stalled = (job, at)
    :tried(attempt) => {
      @entries[id].record(attempt)
      @stalled = none
    }
    :found(_, names) => @add_names(id, names)
    :skipped(_, span) => @entries[id].skip(span)
    :placed(_) => @entries[id].place()
    :started_over(_) => @entries[id].start_over()
    :asked_again(_) => @entries[id].ask_again()
    :name_taken(_) => {}
    :dated(_, version) => @entries[id].dated = version
  }
}

// A folder that's listed again gives the same names again, so those that are known are left alone.
fn Catalog.add_names(edit self, folder: EntryId, names: [Name]) {
  if @entries[folder].content is not :folder(_) { fail Impossible {} }
  prefix = if folder == 0 { "" } else { "{@entries[folder].path}/" }
  for name in names {
    path = prefix + name.text
    if @paths.add(path) {
      @entries.push(Entry { path, content: :unknown(name.may_be_folder) })
    }
  }
}
