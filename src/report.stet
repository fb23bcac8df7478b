// The words for the map of missing bytes, and for the history of attempts.
import system
import ./catalog { Catalog, Entry, File }
import ./coverage { Gap, Span, Stretch }
import ./destination
import ./events { Attempt, EntryId, Event, Job }
import ./limits { Limits }

// Writes a name so that it stays on one line, can't steer a terminal, and gives back its bytes.
pub fn quoted(name: Str) -> Text {
  var text = "\""
  for c in name.chars {
    bytes = system.raw_name_bytes("{c}")
    if c.is_unsafe_to_print() or c is '\t' | '\n' | '\r' or bytes.size != c.utf8_size() {
      for byte in bytes { text.add("\\x{Int(byte).hex(2)}") }
    } else {
      if c is '"' | '\\' { text.push('\\') }
      text.push_char(c)
    }
  }

  text + "\""
}

pub fn name_of(entry: Entry) -> Text {
  quoted(if entry.path.is_empty() { "." } else { entry.path })
}

// The bytes are i128s, since a damaged drive can claim any length for any number of files.
pub data Totals {
  whole_files: Int = 0,
  incomplete_files: Int = 0,
  left_out: Int = 0,
  unexplored: Int = 0,  // other folders that weren't fully listed, and names that weren't examined
  unplaced: Int = 0,
  not_copied: Int = 0,  // links, pipes, sockets and devices
  recovered_bytes: i128 = 0,
  missing_bytes: i128 = 0,
}

// Nothing of it is left to rescue.
pub spec fn is_done(entry: Entry) -> Bool {
  match entry.content {
    :file(file) => entry.is_placed
      and every at in 0..file.version.length { entry.has_recovered(at) }
    :folder(is_listed) => entry.is_placed and is_listed
    :unknown(_) => false
    :link(_) | :special => true
  }
}

pub fn Totals.of(entries: [Entry], limits: Limits) -> Totals {
  claim result.is_complete() == every entry in entries { is_done(entry) }
  claim result.left_out == entries.count(entry => limits.leaves_out(entry))

  var totals = Totals {}
  for entry in entries {
    is_left_out = limits.leaves_out(entry)
    if is_left_out { totals.left_out += 1 }
    if entry.is_ready_to_place() { totals.unplaced += 1 }
    match entry.content {
      :file(file) => totals.add_file(file)
      :unknown(_) | :folder(false) => if not is_left_out { totals.unexplored += 1 }
      :link(_) | :special => totals.not_copied += 1
      :folder(true) => {}
    }
  }

  totals
}

fn Totals.add_file(edit self, file: File) {
  tally = file.coverage.tally()
  @recovered_bytes += tally.recovered
  @missing_bytes += tally.missing
  if file.coverage.is_whole() { @whole_files += 1 } else { @incomplete_files += 1 }
}

pub fn Totals.is_complete(self) -> Bool {
  @incomplete_files == 0 and @left_out == 0 and @unexplored == 0 and @unplaced == 0
}

fn with_commas(count: i128) -> Text {
  if count < 1000 { return "{count}" }
  "{with_commas(count / 1000)},{Int(count % 1000).zero_pad(3)}"
}

pub fn Totals.headline(self) -> Text {
  files = "Files: {@whole_files.with_commas()} whole, {@incomplete_files.with_commas()} incomplete."
  "{files} Bytes: {with_commas(@recovered_bytes)} recovered, {with_commas(@missing_bytes)} missing."
}

// The headline is the same under any limits, so a run needn't stop to match every path for it.
pub fn progress(catalog: Catalog) -> Text {
  Totals.of(catalog.entries, Limits.same_for_all(1)).headline()
}

pub fn Totals.summary(self) -> Text {
  var text = "{@headline()}\n"
  if @left_out > 0 { text.add("Left out: {@left_out}.\n") }
  if @unexplored > 0 {
    text.add("Not fully explored, so more may be missing: {@unexplored}.\n")
  }

  if @unplaced > 0 {
    text.add("Not yet moved to {destination.tree}/: {@unplaced}.\n")
  }

  if @not_copied > 0 {
    text.add("Links and special files, which aren't copied: {@not_copied}.\n")
  }

  text
}

fn range(span: Span) -> Text { "{span.start}..{span.end}" }

fn gap_words(gap: Gap) -> Text {
  if gap.failures == 0 { "not read yet" } else { gap.failures.with_noun("failure", "failures") }
}

spec fn describes(line: Text, stretch: Stretch) -> Bool {
  Span { start, end } = stretch.span
  match stretch.status {
    :recovered => line == "recovered {start}..{end}"
    :missing(gap) => line == "missing {start}..{end} ({gap_words(gap)})"
  }
}

fn file_lines(entry: Entry, file: File) -> List<Text> {
  spec stretches = file.coverage.stretches
  spec recovered = coverage.recovered_size(stretches)
  spec length = file.version.length
  spec first_range = if file.coverage.has_any_recovered() { 2 } else { 1 }

  // The sum comes first, and after any copy's name, there's one line for each stretch, in order.
  claim result.size == first_range + stretches.size
  claim result[0] == "length {length} = {recovered} recovered + {length - recovered} missing"
  claim every i, stretch in stretches { describes(result[first_range + i], stretch) }

  tally = file.coverage.tally()
  var lines: List<Text> = [
    "length {file.coverage.length} = {tally.recovered} recovered + {tally.missing} missing",
  ]
  if file.coverage.has_any_recovered() { lines.push("copy {destination.current_copy(entry)}") }
  for stretch in file.coverage.stretches {
    lines.push(match stretch.status {
      :recovered => "recovered {range(stretch.span)}"
      :missing(gap) => "missing {range(stretch.span)} ({gap_words(gap)})"
    })
  }

  lines
}

// Returns none for an entry that's fully rescued.
fn section(entry: Entry, limits: Limits) -> Text? {
  claim if not entry.is_placed { result is not none }
  claim if result is some(text) and entry.content is :file(file) {
    every line in file_lines(entry, file) { text.contains("  {line}\n") }
  }

  var (heading, lines): (Str, List<Text>) = match entry.content {
    :file(_) | :folder(true) if entry.is_placed => return none
    :file(file) if file.coverage.is_whole() => ("not moved", file_lines(entry, file))
    :file(file) => ("incomplete", file_lines(entry, file))
    :folder(true) => ("not moved", [])
    :folder(false) => ("not fully listed", [])
    :unknown(_) => ("not examined", [])
    :link(target) => ("link", ["to {quoted(target)}"])
    :special => ("special file", [])
  }

  if limits.leaves_out(entry) { heading = "left out" }
  if entry.times_asked > 0 {
    lines.push("asked for again, so any other copy is an old one")
  }

  if entry.last_trouble is some(trouble) { lines.push("last trouble: {trouble.words()}") }
  "\n{heading} {name_of(entry)}\n{lines.map(line => "  {line}\n").join("")}"
}

pub fn map(catalog: Catalog, limits: Limits) -> Text {
  claim every entry in catalog.entries {
    if section(entry, limits) is some(text) { result.contains(text) }
  }

  var text = if catalog.source is some(source) { "Rescue of {quoted(source)}\n" } else { "" }
  text.add(Totals.of(catalog.entries, limits).summary())

  var sections = catalog.entries.filter_map(entry => (entry.path[..], try section(entry, limits)))
  sections.sort_by(((path, _)) => path)
  prove every entry in catalog.entries {
    if section(entry, limits) is some(wanted) {
      any listed in sections { listed.1 == wanted }
    }
  }

  for i, (_, each) in sections {
    invariant every done in 0..i { text.contains(sections[done].1) }

    text.add(each)
  }

  text
}

pub fn job_words(catalog: Catalog, job: Job) -> Text {
  name = name_of(catalog.entries[job.entry])
  match job.task {
    :inspect => "examine {name}"
    :list => "list {name}"
    :read(span) => "read {name} {range(span)}"
  }
}

// Returns none for an event that's only bookkeeping.
pub fn history_line(catalog: Catalog, event: Event) -> Text? {
  match event {
    :started(source, at) => "{at} start a run on {quoted(source)}"
    :tried(Attempt { job, at, took, outcome }) => {
      result = outcome.trouble()?.words() else "ok"
      "{at} round {job.round + 1}: {job_words(catalog, job)}: {result} ({took.ms()} ms)"
    }
    :skipped(id, span) => "  skip {name_of(catalog.entries[id])} {range(span)}"
    :started_over(id) => "  start {name_of(catalog.entries[id])} again from the beginning"
    :asked_again(id) => "  ask for {name_of(catalog.entries[id])} again"
    :stalled(_, _) | :found(_, _) | :placed(_) | :name_taken(_) | :dated(_, _) | :limited(_) => none
  }
}
