// Everything that can happen in a rescue. Its state is these events, applied in order.
import ./coverage { Span }

// An entry's position in the catalog. Entries are never removed, and 0 is the source folder.
pub type EntryId = Size

pub type Task = inspect | list | read(Span)

// `round` is 0 for a first try, and rises with each retry.
pub data Job { entry: EntryId, task: Task, round: Size }

// Tells one version of a file from another, so that a copy never mixes two.
// The time is kept as the drive gave it, since a damaged one may give nanoseconds out of range.
pub data Version { length: Size, modified_seconds: Int, modified_nanos: Int }

pub type Permissions = Int where 0 <= it <= 0o777

// What a name on the drive turned out to be. A `special` one is a pipe, a socket or a device.
pub type Finding = folder | file(Version, Permissions) | link(target: Text) | special

// A name in a folder. Some file systems don't say in a listing whether it's a folder.
pub data Name { text: Text, may_be_folder: Bool }

pub type Trouble = error(Text) | hung | changed | interrupted

pub fn Trouble.words(self) -> Text {
  match self {
    :error(message) => message
    :hung => "no answer in time"
    :changed => "it has changed since it was first seen"
    :interrupted => "the run ended while waiting for it"
  }
}

// `unreadable` blames the span that was read. `unreachable` blames the whole entry, as when a file
// won't open, so that its bytes aren't narrowed down one block at a time for nothing.
pub type Outcome = inspected(Finding) | listed | copied | unreadable(Trouble) | unreachable(Trouble)

pub fn Outcome.trouble(self) -> Trouble? {
  match self {
    :unreadable(trouble) | :unreachable(trouble) => trouble
    :inspected(_) | :listed | :copied => none
  }
}

pub data Attempt { job: Job, at: Moment, took: Duration, outcome: Outcome }

pub type Event =
  | started(source: Text, at: Moment)
  | stalled(Job, at: Moment)  // The job is taking a while, and may take the machine down with it.
  | tried(Attempt)
  | found(folder: EntryId, List<Name>)  // Even a listing that then fails may find some names.
  | skipped(EntryId, Span)
  | placed(EntryId)        // It's now in the rescued tree.
  | started_over(EntryId)  // It has no copy to build on, and is to be examined afresh.
  | name_taken(EntryId)    // Only older journals have this, and it's ignored.
  // Its copy has this length and time, as when a disk can't keep the original's time.
  | dated(EntryId, Version)
  | limited(Text)         // The run that has just started goes by this file of limits.
  | asked_again(EntryId)  // Its copy is no good. It's to be examined afresh, and get a new one.
