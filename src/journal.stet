// Saves the events between runs. None is ever dropped, so the log has no checkpoints.
import bytes { Bytes }
import error
import io
import system { LogLevel, LogRecord }
import server/wal
import ./catalog { Catalog }
import ./events { Event }

// The events of one save, which are kept together or not at all.
pub data Batch { events: List<Event> }
pub Batch is Bytes { is_saved = true }

const log_name = "events"

fn folder_in(destination: Path) -> Path { "{destination}/journal" }

pub fn exists(destination: Path) -> Bool { io.exists(folder_in(destination)) }

// Calls `seen` after each event has been applied.
fn replay(record: [u8], edit catalog: Catalog, seen: fn(Catalog, Event)) -> Bool {
  batch = bytes.try_decode<Batch>(record) else return false
  for event in batch.events {
    catalog.apply(event) catch _ { return false }
    seen(catalog, event)
  }

  true
}

// Changes nothing, so it may be used while a rescue is running.
pub fn read(destination: Path, seen: fn(Catalog, Event)) -> Catalog {
  var catalog = Catalog.new()
  wal.read(folder_in(destination), log_name, record => replay(record, edit catalog, seen))
  catalog
}

pub type Journal { log: wal.BlockingLog, unsaved: List<Event> = [] }

// At the first record of a new log, wal warns that it had to create one. That isn't news here.
type Silence {}

Silence is Log {
  fn line(self, _line: LogLine) {}
  fn record(self, _record: LogRecord) {}
  fn is_enabled(self, _level: LogLevel) -> Bool { false }
}

fn open_log(destination: Path, edit catalog: Catalog) -> wal.BlockingLog {
  folder = folder_in(destination)
  wal.open_blocking(folder, log_name, record => replay(record, edit catalog, (_, _) => {}))
}

// Creates the journal if there's none, and returns it with the state that it holds.
pub fn Journal.open(destination: Path) -> (Journal, Catalog) {
  var catalog = Catalog.new()
  log = if exists(destination) {
    open_log(destination, edit catalog)
  } else {
    with Log = Silence {} {
      var created = open_log(destination, edit catalog)
      created.append(bytes.encode(Batch { events: [] }))
      created
    }
  }

  (Journal { log }, catalog)
}

pub fn Journal.add(edit self, take event: Event) {
  claim @unsaved == old @unsaved + [event]

  @unsaved.push(event)
}

// Makes the events that were added durable.
pub fn Journal.save(edit self) {
  claim if succeeds and not (old @unsaved).is_empty() {
    any wal.BlockingLog.append(_, record) returned _ {
      record == bytes.encode(Batch { events: old @unsaved })
    }
  }

  claim @unsaved == if succeeds { [] } else { old @unsaved }

  if @unsaved.is_empty() { return }
  @log.append(bytes.encode(Batch { events: @unsaved }))
  @unsaved.clear()
}
