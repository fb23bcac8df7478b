// The command line, and the checks before a run starts.
import cli
import error
import exec
import io
import system
import ./again
import ./catalog { Catalog }
import ./destination { Destination }
import ./drive { Drive }
import ./events { Attempt, EntryId, Name }
import ./forecast
import ./interrupt { Interrupt }
import ./journal { Journal }
import ./limits { Limits, Tries }
import ./patterns { Pattern }
import ./plan { Plan }
import ./priorities { Priorities }
import ./reader
import ./report { Totals, quoted }
import ./session { AlteredCopy, Halt, Session, say }

// Salvages a folder from a failing drive, taking the easy and important data first.
type Command =
  | run(source: cli.File, Options)  // start a rescue, or go on with one
  | forecast(destination: cli.File, Proposal)  // print what a run could cost if every attempt hung
  | map(destination: cli.File)  // print what's recovered and missing so far
  | history(destination: cli.File)  // print every attempt, from every run
  | reader(source: cli.File, destination: cli.File)  // (the child process that run starts)

const default_timeout = 10s
const default_tries = 4

data Options {
  to: cli.File,  // the folder to rescue into, on another disk
  priorities: cli.File?,  // a file of patterns, one on each line, the most important first
  limits: cli.File?,  // a file with a number of tries and a pattern on each line
  timeout: Timeout = default_timeout,  // how long to wait for one read
  tries: Tries = default_tries,  // how often to try each byte, counting earlier runs
  moved: Bool,  // go on although the source is mounted somewhere else, or has new names
  again: Text?,  // read the files that this covers again, and replace their copies
}

data Proposal {
  limits: cli.File?,                   // a file with a number of tries and a pattern on each line
  timeout: Timeout = default_timeout,  // how long to wait for one read
  tries: Tries = default_tries,        // how often to try each byte, counting earlier runs
}

type Timeout = Duration where it > 0s, "has to be more than 0s"

Command is cli.Cli
Options is cli.Cli { to as "--to FOLDER", again as "--again PATTERN" }
Proposal is cli.Cli

table Ending | exit_code: u8 {
  complete   | 0
  incomplete | 1
  refused    | 2
  stopped    | 3
}

const map_name = "missing.txt"

// A file only starts over before the run has copied anything, and only if it has no recovered byte
// to lose or its copy was just found to be gone.
claim before Plan.apply(_, event) {
  if event is :started_over(_) { Destination.write never called }
}

claim before Plan.apply(plan, event) {
  if event is :started_over(id) and plan.catalog.entries.get(id) is some(entry) {
    (every at: Int { not entry.has_recovered(at) })
      or (last Destination.check_copy(_, checked, _) returned :lost
        and checked.path == entry.path
        and checked.times_asked == entry.times_asked)
  }
}

// A file is only asked for again if the pattern chose it, and before the run has saved the map or
// copied anything.
claim before Plan.apply(_, event) {
  if event is :asked_again(id) { last files_to_read_again returned ids and ids.has(id) }
}

claim before Plan.apply(_, event) {
  if event is :asked_again(_) { Destination.write never called and save_map never called }
}

// A read only counts as good once that span has been written to that file's copy.
claim before Plan.apply(plan, event) {
  if event is :tried(Attempt { job, outcome: :copied, .. }) {
    last Destination.write(_, written, _, span, _) returned _
      and plan.catalog.entries.get(job.entry) is some(entry)
      and written.path == entry.path
      and written.times_asked == entry.times_asked
      and job.task == :read(span)
  }
}

// Nothing is copied while the saved map may still describe a copy that has been given up.
claim before Destination.write { save_map returned _ }

claim before Plan.apply(_, event) {
  if event is :started_over(_) { save_map never called }
}

// The journal is only saved once all that was written is synced.
claim before Journal.save {
  after Destination.write returned _ { Destination.sync returned _ }
}

// Nothing moves to the tree except just after the journal has saved every attempt.
claim never uses Destination.place except [Session.save]

// The drive is only asked for the plan's jobs, whether it's still there, and its top folder's
// names.
claim never uses Drive.send except [Session.attempt, Drive.probe, Drive.look_at_top]
claim never uses Session.attempt except [Session.work]

// Nothing is written to a copy but the answer to a read.
claim never uses Destination.write except [Session.attempt]

// The plan and the journal only get events together.
claim never uses Plan.apply except [Session.note]
claim never uses Journal.add except [Session.note]

// Apart from starting a reader, only these may change a file. The limits in package.stet keep them
// inside the destination.
claim never uses files except [
  files.read,
  exec.start,
  prepare_destination,
  Journal.open,
  Journal.save,
  Destination.open,
  Destination.write,
  Destination.sync,
  Destination.place,
  save_map,
]

// Why a run can't start.
data Refusal { message: Text }

fn read_priorities(file: Path) -> Priorities {
  text = io.read_text(file) catch e { fail Refusal { message: "can't read the priorities: {e}" } }
  Priorities.parse(text) catch e {
    fail Refusal { message: "line {e.line_number} of the priorities: {e.reason}" }
  }
}

fn read_limits(file: Path, otherwise: Tries) -> Limits {
  text = io.read_text(file) catch e { fail Refusal { message: "can't read the limits: {e}" } }
  Limits.parse(text, otherwise) catch e {
    fail Refusal { message: "line {e.line_number} of the limits: {e.reason}" }
  }
}

fn limits_from(file: cli.File?, tries: Tries) -> Limits {
  if file is some(given) { read_limits(given.path(), tries) } else { Limits.same_for_all(tries) }
}

fn report_unmatched(limits: Limits, catalog: Catalog) {
  for line in limits.unmatched(catalog.entries) {
    say("nothing that was found matches the limit {quoted(line)}")
  }
}

fn read_again(text: Str) -> Pattern {
  again.read_pattern(text) catch e {
    fail Refusal { message: "can't use the pattern {quoted(text)}: {e.reason}" }
  }
}

fn files_to_read_again(catalog: Catalog, pattern: Pattern) -> List<EntryId> {
  ids = again.files_asked_for(pattern, catalog.entries)
  if ids.is_empty() {
    fail Refusal { message: "the pattern {quoted(pattern.line)} covers no file on record" }
  }

  ids
}

// Opening a rescue would create or write to its journal, so this only reads it.
fn check_covers_a_file(to: Path, pattern: Pattern) {
  var catalog = Catalog.new()
  if journal.exists(to) {
    catalog = journal.read(to, (_, _) => {}) catch error.Error { cause: :missing, .. } { catalog }
  }

  _ = files_to_read_again(catalog, pattern)
}

// A new destination is private, since the permissions of the source's folders aren't kept.
fn prepare_destination(to: Path) {
  if not io.exists(to) { io.make_private_folders(to) }
  names = io.list_names(to)
  for name in [destination.tree, destination.copies, map_name] {
    if names.any(each => each == name) and not journal.exists(to) { fail unaccounted_for(name) }
  }
}

// For a journal that knows of no run. A first run that crashed may have left the folders, but
// nothing in them, so anything more is someone's work, or all that's left of another rescue.
fn check_is_unused(to: Path) {
  if io.exists("{to}/{map_name}") { fail unaccounted_for(map_name) }
  for name in [destination.tree, destination.copies] {
    folder: Path = "{to}/{name}"
    if io.exists(folder) and not io.list_names(folder).is_empty() { fail unaccounted_for(name) }
  }
}

fn unaccounted_for(name: Str) -> Refusal {
  Refusal { message: "the destination already has {quoted(name)}, but no journal of a run" }
}

// Another drive that's mounted at the same path can only be told by its names. This isn't an
// attempt, so it costs no try.
fn new_names_at_top(catalog: Catalog, edit drive: Drive, edit interrupt: Interrupt) -> List<Name> {
  claim if succeeds and catalog.entries[0].content is :folder(true) {
    any Drive.look_at_top returned seen {
      every name in seen.names { result.has(name) or catalog.has_name(0, name) }
    }
  }

  if not catalog.has_listed_top() { return [] }

  look = drive.look_at_top(() => not interrupt.has_come())
  if look.trouble is some(trouble) {
    say("couldn't check all of the top folder for new names: {trouble.words()}")
  }

  catalog.new_among(look.names)
}

fn check_is_same_folder(earlier: Str, source: Str, new_names: [Name]) {
  if new_names.min_by(name => system.raw_name_bytes(name.text)) is some(first) {
    fail Refusal {
      message: "that's a rescue of {quoted(earlier)}, which had no {quoted(first.text)}. "
        + "Use another destination, or add --moved if this is the same folder",
    }
  }

  if earlier != source {
    fail Refusal {
      message: "that's a rescue of {quoted(earlier)}. If this is the same folder, add --moved",
    }
  }
}

fn open_session(
  to: Path,
  source: Str,
  take priorities: Priorities,
  take limits: Limits,
  may_have_moved: Bool,
  asked_for: Pattern?,
  edit drive: Drive,
  edit interrupt: Interrupt,
) -> Session {
  // A new name either stops the run before it has begun, or is passed on to join the rescue.
  claim before Session.begin(_, _, joining, _) {
    last new_names_at_top returned seen and joining == seen and (may_have_moved or seen.is_empty())
  }

  // It asks again for each file on record that the pattern covers, and for nothing else.
  claim before Session.begin(session, _, _, ids) {
    every id, entry in session.plan.catalog.entries {
      ids.has(id) == (asked_for is some(pattern) and again.asks_for(pattern, entry))
    }
  }

  if asked_for is some(pattern) { check_covers_a_file(to, pattern) }
  prepare_destination(to)
  (journal, catalog) = Journal.open(to) catch error.Error { cause: :busy, .. } {
    fail Refusal { message: "another rescue is using that destination" }
  }

  if catalog.source is none { check_is_unused(to) }
  new_names = new_names_at_top(catalog, edit drive, edit interrupt)
  if not may_have_moved {
    check_is_same_folder(catalog.source else source, source, new_names)
  }

  ids: List<EntryId> = if asked_for is some(pattern) {
    files_to_read_again(catalog, pattern)
  } else {
    []
  }

  var session = Session.new(Plan.new(catalog, priorities, limits), journal, Destination.open(to))
  session.begin(source, new_names, ids) catch AlteredCopy(altered) {
    fail Refusal {
      message: "{quoted(altered.path)} has been altered. Move it away to have its file read again",
    }
  }

  session
}

fn rescue(source: Path, to: Path, options: Options, edit interrupt: Interrupt) -> Ending {
  // Nothing is created until a reader has seen that the source and the destination are apart.
  claim before open_session { Drive.probe returned _ }

  // The pattern is the option's.
  claim before open_session(_, _, _, _, _, given, _, _) {
    if options.again is some(wanted) {
      last read_again(text) returned pattern and text == wanted and identical(given, some(pattern))
    } else {
      given is none
    }
  }

  // It goes by its own limits, and no earlier run's.
  claim before Plan.new(_, _, given) { last limits_from returned own and identical(given, own) }

  priorities = if options.priorities is some(file) {
    read_priorities(file.path())
  } else {
    Priorities.empty()
  }

  limits = limits_from(options.limits, options.tries)
  asked_for = options.again.map(text => read_again(text))
  var drive = Drive.new(source, to, options.timeout)
  found = drive.probe(() => not interrupt.has_come()) catch drive.Absent(absent) {
    fail Refusal { message: "can't rescue {quoted("{source}")}: {absent.trouble.words()}" }
  }

  var session = open_session(
    to,
    found.real_path,
    priorities,
    limits,
    options.moved,
    asked_for,
    edit drive,
    edit interrupt,
  )
  if io.stat(to)?.device == found.device {
    say("the destination is on the same file system as the source. Another disk would be safer")
  }

  if session.plan.next() is none {
    say("nothing was left to try, so nothing was read; another drive needs its own destination")
  }

  // The last one may describe a copy that's about to be replaced.
  save_map(session.plan, to)
  halt = session.work(edit drive, edit interrupt)
  session.finish()
  conclude(session.plan, to, halt, options)
}

fn save_map(plan: Plan, to: Path) {
  claim before io.save(_, text) { text == report.map(plan.catalog, plan.limits).bytes }
  claim if succeeds { io.save returned _ }

  io.save("{to}/missing.txt", report.map(plan.catalog, plan.limits))
}

fn conclude(plan: Plan, to: Path, halt: Halt, options: Options) -> Ending {
  claim if succeeds { save_map(plan: plan) returned _ }

  // It only exits with 0 if everything that was found is whole and in the tree.
  claim if succeeds {
    (result is :complete)
      == (halt is :nothing_left and every entry in plan.catalog.entries { report.is_done(entry) })
  }

  save_map(plan, to)
  totals = Totals.of(plan.catalog.entries, plan.limits)
  Console.print(totals.summary().trim_end())
  if not totals.is_complete() {
    Console.print("What's missing is listed in {quoted("{to}/{map_name}")}.")
  }

  command = if options.again is none {
    "the same command"
  } else {
    "the same command without --again"
  }

  match halt {
    :interrupted => say("interrupted. Run {command} to go on")
    :drive_gone(trouble) =>
      say("the source has gone ({trouble.words()}). Reconnect it, and run {command}")
    :nothing_left => {
      for line in plan.priorities.unmatched(plan.catalog.entries.map(entry => entry.path[..])) {
        say("nothing that was found matches the priority {quoted(line)}")
      }

      report_unmatched(plan.limits, plan.catalog)
      if totals.is_complete() { return :complete }
      Console.print(
        if options.limits is none {
          "To try again, run it with more than --tries {options.tries}."
        } else {
          "To try again, raise --tries or the limits."
        }
      )

      return :incomplete
    }
  }

  :stopped
}

fn run(source: Path, to: Path, options: Options, edit interrupt: Interrupt) -> Ending {
  rescue(source, to, options, edit interrupt) catch e {
    say(match e {
      Refusal(refusal) => refusal.message
      drive.NoReader(failure) => "can't start a reader process: {failure.reason}"
      io.Error(failure) => "the destination failed: {failure}"
      error.Error(failure) => "the journal failed: {failure.detail()}"
    })

    if e is Refusal(_) { :refused } else { :stopped }
  }
}

fn print_map(to: Path) {
  catalog = journal.read(to, (_, _) => {})
  limits = Limits.parse(catalog.limits, otherwise: 1) catch e {
    fail error.other("line {e.line_number} of its limits is damaged")
  }

  Console.print(report.map(catalog, limits).trim_end())
}

fn print_history(to: Path) {
  _ = journal.read(to, (catalog, event) => {
    if report.history_line(catalog, event) is some(line) { Console.print(line) }
  })
}

fn print_forecast(to: Path, proposal: Proposal) {
  // It changes nothing, and starts no reader.
  claim never uses files except [files.read]
  claim never uses programs

  limits = limits_from(proposal.limits, proposal.tries)
  catalog = forecast.settled(journal.read(to, (_, _) => {}), Destination.open_to_read(to))
  for line in forecast.lines(catalog, limits, proposal.timeout) { Console.print(line) }
  report_unmatched(limits, catalog)
}

fn show(to: Path, print: fn(Path) fails error.Error | io.Error | Refusal) -> u8 {
  print(to) catch e {
    say(match e {
      error.Error(failure) if failure.cause is :missing => "there's no rescue in {quoted("{to}")}"
      error.Error(failure) => "can't read the journal: {failure.detail()}"
      io.Error(failure) => "can't look at the copies: {failure}"
      Refusal(refusal) => refusal.message
    })

    return Ending.refused.exit_code
  }

  0
}

fn serve(source: Path, to: Path) -> u8 {
  // The process that touches the drive only reads.
  claim never uses files except [files.read]
  claim never uses programs

  reader.each_request(request => reader.answer(source, to, request, reader.send)) catch _ {
    return Ending.stopped.exit_code  // The rescue has gone, so there's nobody to tell.
  }

  0
}

// A second --again would quietly take the first one's place, and leave a bad copy as it is.
fn read_command() -> Command {
  command = cli.read<Command>("rescue")
  if command is :run(_, options) and options.again is not none {
    return cli.read<Command>("rescue", reject_repeats: true)
  }

  command
}

fn main() -> u8 {
  match read_command() catch e { return cli.report(e) } {
    :run(source, options) => interrupt.watch((edit asked) => {
      run(source.path(), options.to.path(), options, edit asked).exit_code
    })
    :forecast(to, proposal) => show(to.path(), path => print_forecast(path, proposal))
    :map(to) => show(to.path(), print_map)
    :history(to) => show(to.path(), print_history)
    :reader(source, to) => serve(source.path(), to.path())
  }
}
