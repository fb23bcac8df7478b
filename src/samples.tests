// Shorthands that several modules' tests share.
import ./coverage { Span }
import ./events { Attempt, EntryId, Event, Finding, Job, Name, Outcome, Task, Version }

pub fn tried(entry: EntryId, task: Task, outcome: Outcome, round: Size = 0) -> Event {
  :tried(Attempt { job: Job { entry, task, round }, at: Moment.epoch(), took: 5ms, outcome })
}

pub fn found(folder: EntryId, names: [Str]) -> Event {
  :found(folder, names.map(text => Name { text, may_be_folder: false }))
}

pub fn file_of(length: Size) -> Finding {
  :file(Version { length, modified_seconds: 1_000, modified_nanos: 0 }, 0o644)
}

pub fn reading(start: Size, end: Size) -> Task { :read(Span { start, end }) }
