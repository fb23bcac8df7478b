// The child process, and the only code that touches the failing drive. Any call here may never
// return, so it keeps nothing between requests, and can be abandoned at any point.
import file_details
import io
import system
import unix { FileInfo }
import ./coverage { Span }
import ./events { Finding, Name, Permissions, Trouble, Version }
import ./protocol { Reply, Request, Source }

// Passes each request on standard input to `handle`, until the input ends.
pub fn each_request(handle: fn(Request) fails io.Error) {
  var received = List<u8>()
  while io.read_stdin_chunk() is some(chunk) {
    received.extend(chunk)
    while protocol.take_message<Request>(edit received) is some(request) { handle(request) }
  }
}

pub fn send(reply: Reply) { io.write_stdout(protocol.encode(reply)) }

pub fn answer(source: Path, destination: Path, request: Request, reply: fn(Reply) fails io.Error) {
  FileInfo.forget_causes()
  last = carry_out(source, destination, request, reply) catch e {
    match e {
      Trouble(trouble) => Reply.failed(trouble)
      io.Error(error) => Reply.failed(trouble_of(error.reason))
    }
  }

  reply(last)
}

// The system's own words tell an I/O error from a damaged file system, where Stet's don't.
fn trouble_of(reason: system.FsError) -> Trouble {
  :error(if FileInfo.take_cause(reason) is some(cause) { "{cause}" } else { "{reason}" })
}

// The source is opened anew each time, so that a drive that's mounted again is found again. A
// Folder follows no link, so nothing outside the source is ever read.
fn carry_out(
  source: Path,
  destination: Path,
  request: Request,
  progress: fn(Reply) fails io.Error,
) -> Reply {
  top = io.Folder.open_to_read(source)
  match request {
    :probe => {
      if io.is_within(destination, source) or io.is_within(source, destination) {
        fail Trouble.error("it overlaps the destination")
      }

      check_is_mounted(names_seen: next_names(top, is_first: true).size)
      device = file_details.metadata_of(top).device
      :present(Source { real_path: io.real_path(source), device })
    }
    :list(path) => {
      if path.is_empty() {
        check_is_mounted(names_seen: list(top, progress))
      } else {
        _ = list(top.subfolder(path), progress)
      }

      :listed
    }
    :inspect(path) => :inspected(inspect(top, path))
    :read(path, version, span) => {
      file = top.open(path)
      progress(:opened)
      :bytes(read_span(file, version, span))
    }
  }
}

// A drive that has gone often leaves an empty folder where it was mounted.
fn check_is_mounted(names_seen: Size) {
  if names_seen == 0 { fail Trouble.error("it's empty") }
}

fn next_names(folder: io.Folder, is_first: Bool) -> List<Name> {
  match FileInfo.read_names(folder.handle, is_first) {
    :ok(entries) => entries.map(entry => {
      Name { text: entry.text(), may_be_folder: entry.kind is :folder | :unknown }
    })
    :failed(reason) => fail trouble_of(reason)
  }
}

// Returns how many names it found.
fn list(folder: io.Folder, progress: fn(Reply) fails io.Error) -> Size {
  var seen = Set<Text>()
  loop {
    names = next_names(folder, is_first: seen.is_empty())
    if names.is_empty() { return seen.size }

    // A damaged folder can lead back to its own start.
    if names.all(name => seen.has(name.text)) { fail Trouble.error("its listing repeats itself") }
    for name in names { seen.add(name.text) }
    progress(:names(names.sorted_by(name => name.text[..])))
  }
}

fn inspect(top: io.Folder, path: Str) -> Finding {
  metadata = file_details.metadata_in(top, path) else fail trouble_of(:missing)
  match metadata.kind {
    :folder => :folder
    :file => :file(version_in(metadata), Permissions(metadata.mode & 0o777))
    :link => :link(system.decode_file_name(file_details.link_target_in(top, path)))
    :pipe | :socket | :char_device | :block_device | :unknown => :special
  }
}

fn version_in(metadata: unix.Metadata) -> Version {
  Version {
    length: Size.of(metadata.size) else fail Trouble.error("its length is impossible"),
    modified_seconds: metadata.modified.seconds,
    modified_nanos: metadata.modified.subsecond_nanos,
  }
}

fn read_span(file: io.File, version: Version, span: Span) -> List<u8> {
  contents = file.read_exact(span.start, span.size())

  // This comes after the read, so that it also notices a change that was made during it.
  if version_in(file_details.metadata_of(file)) != version { fail Trouble.changed }
  contents else fail Trouble.error("it ends before its stated length")
}
