// The copies on the good disk. Each is built in incomplete/, and moves to rescued/ once it's whole.
import codec
import file_details
import io
import sha256
import system { FileTime }
import unicode
import unix { Metadata }
import ./catalog { Entry, File }
import ./coverage { Span }
import ./events { Permissions, Version }

pub const tree = "rescued"
pub const copies = "incomplete"

// The name keeps enough of the original to be recognized, in characters that any disk accepts. The
// hash keeps it apart from every other file's, whatever they're called. The number keeps a fresh
// copy apart from the old ones, so that a failed read costs them nothing.
pub fn copy_path(path: Str, times_asked: Size = 0) -> Text {
  (folder, name) = path.cut_last('/')
  var stem = ""
  for c in (name else folder).first_bytes(100).chars {
    is_safe = unicode.is_letter(c) or c is '0'..='9' | '-' or (c == '.' and not stem.is_empty())
    stem.push_char(if is_safe { c } else { '_' })
  }

  var hash = sha256.Sha256.new()
  hash.add(path)
  number = if times_asked == 0 { "" } else { ".{times_asked}" }
  "{copies}/{stem}.{codec.hex(hash.digest()[..8])}{number}.incomplete"
}

// The copy that its records describe.
pub fn current_copy(entry: Entry) -> Text { copy_path(entry.path, entry.times_asked) }

fn tree_path(path: Str) -> Text { "{tree}/{path}" }

pub type Destination { top: io.Folder, unsynced: Set<Text> = Set() }
  // Only a sync takes a copy off the list of those that need one.
  claim every method except [sync] {
    every name in old @unsynced { @unsynced.has(name) }
  }

pub fn Destination.open(path: Path) -> Destination {
  top = io.Folder.open_to_edit(path)
  top.make_folders(tree)
  top.make_folders(copies)
  Destination { top }
}

// Anything that would change this one fails.
pub fn Destination.open_to_read(path: Path) -> Destination {
  Destination { top: io.Folder.open_to_read(path) }
}

// The bytes aren't safe until `sync` has returned.
pub fn Destination.write(edit self, entry: Entry, file: File, span: Span, bytes: [u8]) {
  // Only missing bytes are ever written.
  require file.coverage.gap_at(span) is not none, bytes.size == span.size()

  // A copy that has recovered bytes is never made anew, and changes only within the span.
  claim before Destination.create(_, name, _) {
    name == current_copy(entry) and not file.coverage.has_any_recovered()
  }

  // Nor is one of the file's length that the journal doesn't know, unless it's the leftover.
  claim before Destination.create(_, name, _) {
    last Destination.version_at(_, asked) returned there
      and asked == name
      and if there is some(found) and found.length == file.version.length {
        found == entry.leftover and found != file.version
      }
  }

  claim before io.Folder.open_to_write(_, name) { name == current_copy(entry) }
  claim before io.File.write_at(_, at, written) { at == span.start and written == bytes }
  claim never uses files except [
    files.read,
    Destination.create,
    Destination.adopt,
    io.Folder.open_to_write,
    io.File.write_at,
    keep_time,
  ]

  // The bytes are written, unless they were read back from there, and the next sync covers them.
  claim if succeeds {
    io.File.write_at returned _ or any io.File.read_exact(_, at, _) returned some(there) {
      at == span.start and there == bytes
    }
  }

  claim if succeeds { @unsynced.has(current_copy(entry)) }

  name = current_copy(entry)
  target = if file.coverage.has_any_recovered() {
    @top.open_to_write(name, create: false)
  } else if @version_at(name) is some(found) and may_hold_bytes_of(file, found, entry.leftover) {
    @adopt(name, file)
    @top.open_to_write(name, create: false)
  } else {
    @create(name, file)
  }

  // Writing on would fill out a copy that someone has cut short, and hide what it has lost.
  if target.size() != file.version.length { fail target.error(:changed) }
  @unsynced.add(name)

  // Zeros that are already there aren't written, or a sparse file could fill the disk.
  is_there = bytes.all(byte => byte == 0) and target.read_exact(span.start, bytes.size) == bytes
  if not is_there { target.write_at(span.start, bytes) }
  keep_time(target, file.version)
  target.close()
}

// Whether a copy that the journal doesn't know may hold bytes that it has forgotten. One that was
// made after the file started over has the file's own time, or at least not the leftover's.
fn may_hold_bytes_of(file: File, found: Version, leftover: Version?) -> Bool {
  found.length == file.version.length and (found == file.version or found != leftover)
}

fn mode_for(file: File) -> Permissions { file.permissions | 0o600 }

// Makes a copy that the journal doesn't know like a new one, in all but its bytes.
fn Destination.adopt(self, name: Str, file: File) {
  // Its other name could be anything, even a file on the drive.
  if @metadata(name).links > 1 { @renew(name) }

  // The umask can't be read, but the folder was made under it.
  mode = mode_for(file) & @metadata(copies).mode
  file_details.set_metadata(@top, name, mode: mode) catch io.Error {
    reason: :denied | :unsupported,
    ..,
  } {}
}

fn Destination.metadata(self, name: Str) -> Metadata {
  file_details.metadata_in(@top, name) else fail @top.error(name, :missing)
}

fn Destination.create(self, name: Str, file: File) -> io.File {
  mode = mode_for(file)
  target = @top.create_new(
    name,
    replacing: none,
    mode: mode,
  ) catch io.Error { reason: :exists, .. } {
    @top.remove(name, durable: false)
    @top.create_new(name, replacing: none, mode: mode)
  }

  target.resize(file.version.length) catch e {
    @top.remove(name, durable: false)
    fail e
  }

  target
}

fn keep_time(target: io.File, version: Version) {
  if not 0 <= version.modified_nanos < 1_000_000_000 { return }  // The timestamp is damaged.
  modified = FileTime.from_seconds(version.modified_seconds, version.modified_nanos)

  // Some disks only let their owner set times, which is no reason to give up on the bytes.
  file_details.set_metadata(target, modified: modified) catch io.Error {
    reason: :denied | :unsupported,
    ..,
  } {}
}

pub fn Destination.sync(edit self) {
  claim every name in old @unsynced {
    if succeeds {
      any io.Folder.sync_all(_, names) returned _ { names.has(name) }
    }
  }

  claim if fails { identical(@unsynced, old @unsynced) }

  if @unsynced.is_empty() { return }

  names = @unsynced.keys()
  @top.sync_all(names + [Text(copies)]) catch e {
    // Linux may never again save the blocks of a sync that failed, even if the next run writes them
    // anew. Only a new file is safe to go on with.
    for name in names { @renew(name) }
    fail e
  }

  @unsynced.clear()
}

fn Destination.renew(self, name: Str) {
  doubtful = @top.open(name)
  @top.save_with(name, fill: add => doubtful.read_with(add))
}

pub type CopyState = intact | lost | resized

// Checks a file that has recovered bytes, and that the journal doesn't know to be placed.
pub fn Destination.check_copy(self, entry: Entry, file: File) -> CopyState {
  // A copy is only lost if the disk says that there's none, and never because of an error.
  claim if succeeds and result is :lost {
    any io.Folder.stat(_, name) returned none { name == current_copy(entry) }
  }

  if @top.stat(current_copy(entry)) is some(stat) {
    return if stat.size == file.version.length { :intact } else { :resized }
  }

  // The last run may have ended between moving it and saying so.
  if file.coverage.is_whole() and @is_in_tree(entry) { :intact } else { :lost }
}

pub fn Destination.version_of_copy(self, entry: Entry) -> Version? {
  @version_at(current_copy(entry))
}

// Returns none unless there's a file of that name.
fn Destination.version_at(self, name: Str) -> Version? {
  stat = try @top.stat(name)
  if stat.kind is not :file { return none }
  Version {
    length: Size(stat.size),
    modified_seconds: stat.modified.seconds,
    modified_nanos: stat.modified.subsecond_nanos,
  }
}

// Whether the file under its name is its copy. Any empty file will do for an empty one.
fn Destination.is_in_tree(self, entry: Entry) -> Bool {
  // A copy that's no good may have the very length and time of the fresh one.
  if entry.times_asked > 0 { return false }

  // Nothing can have been moved to a name that this disk doesn't allow, or by way of a link.
  there = @version_at(tree_path(entry.path)) catch io.Error { reason: :invalid | :link, .. } {
    none
  }

  found = there else return false
  found == entry.copy_version() or (found.length == 0 and entry.file()?.version.length == 0)
}

// Puts folders and whole files in the rescued tree, durably. Only a file that was asked for again
// replaces what's there. Returns why for each that the tree can't take, as when this disk doesn't
// allow its name.
pub fn Destination.place(self, entries: [Entry]) -> List<io.Error?> {
  require @unsynced.is_empty(), entries.all(entry => entry.is_ready_to_place())

  // The folders are made safe first, or a power cut could take a file away with its new folder.
  var folders = Set<Text>()
  var refusals = entries.map(entry => refusal_of(() => @make_folders_for(entry, edit folders)))
  @top.sync_all(folders.keys())

  var changed = Set.of([Text(copies)]), listings = Listings()
  for i, entry in entries {
    if refusals[i] is none and entry.file() is some(file) {
      refusals[i] = refusal_of(() => @move(entry, file, edit changed, edit listings))
    }
  }

  @top.sync_all(changed.keys())
  refusals
}

// Disks refuse a name with all sorts of errors, and one name mustn't stop a rescue. If the disk
// itself is in trouble, the next sync or write says so.
fn refusal_of(change: fn() fails io.Error) -> io.Error? {
  change() catch e { return e }
  none
}

fn parent_of(path: Str) -> Str { path.cut_last('/').0 }

fn made_subfolder(above: io.Folder, name: Str) -> io.Folder {
  above.make_folders(name, durable: false)
  above.subfolder(name)
}

// Adds each folder on the way to `made`.
fn Destination.make_folders_for(self, entry: Entry, edit made: Set<Text>) {
  path = tree_path(entry.path)
  var folder = if entry.content is :folder(_) { path[..] } else { parent_of(path) }
  if made.has(folder) { return }

  // Given a very long path whole, make_folders would start from the top again for each name in it.
  var above = made_subfolder(@top, tree)
  for name in folder.split('/').list()[1..] { above = made_subfolder(above, name) }
  while made.add(folder) { folder = parent_of(folder) }
}

// Adds what has to be synced to `changed`.
fn Destination.move(
  self,
  entry: Entry,
  file: File,
  edit changed: Set<Text>,
  edit listings: Listings,
) {
  // Only a file that was asked for again replaces or removes anything, and only under its own
  // names.
  claim before io.Folder.rename(_, from, to) {
    entry.times_asked > 0 and from == current_copy(entry) and to == tree_path(entry.path)
  }

  claim before io.Folder.remove(_, name) {
    entry.times_asked > 0
      and any number in 0..=entry.times_asked { name == copy_path(entry.path, number) }
  }

  claim never uses files except [
    files.read,
    io.Folder.rename,
    io.Folder.rename_new,
    io.Folder.remove,
    io.Folder.create_new,
    io.File.resize,
    keep_time,
  ]

  // Whatever is in the tree already, it only succeeds by moving the fresh copy there.
  claim if succeeds and entry.times_asked > 0 {
    io.Folder.rename returned _ or any io.Folder.rename_new(_, from, to) returned _ {
      from == current_copy(entry) and to == tree_path(entry.path)
    }
  }

  (name, target) = (current_copy(entry), tree_path(entry.path))
  if entry.times_asked > 0 {
    @replace_old_copies(entry, file, edit listings)
  } else if file.version.length == 0 {
    if not @is_in_tree(entry) {
      empty = @top.create_new(target, replacing: none, mode: mode_for(file))
      keep_time(empty, file.version)
    }
  } else if @top.stat(name) is some(stat) {
    if stat.size != file.version.length { fail @top.error(name, :changed) }
    @top.rename_new(name, target, durable: false)
  } else if not @is_in_tree(entry) {
    fail @top.error(name, :missing)
  }

  if file.version.length == 0 { changed.add(target) }
  changed.add(parent_of(target))
}

// The names in each folder of the tree that has been listed.
type Listings = Map<Text, Set<Text>>

fn Destination.replace_old_copies(self, entry: Entry, file: File, edit listings: Listings) {
  (name, target) = (current_copy(entry), tree_path(entry.path))
  if file.version.length == 0 { keep_time(@create(name, file), file.version) }
  stat = @top.stat(name) else fail @top.error(name, :missing)
  if stat.size != file.version.length { fail @top.error(name, :changed) }

  for earlier in 0..entry.times_asked {
    @top.remove(copy_path(entry.path, earlier), durable: false)
  }

  if @has_very_path(entry.path, edit listings) {
    @top.rename(name, target, durable: false)
  } else {
    @top.rename_new(name, target, durable: false)
  }
}

// Only a listing can tell, since a disk that ignores capitals finds another file under that path.
fn Destination.has_very_path(self, path: Str, edit listings: Listings) -> Bool {
  var folder = Text(tree)
  for name in path.split('/') {
    names = listings.get_or_insert_by(folder, () => Set.of(@top.list_names(folder)))
    if not names.has(name) { return false }
    folder.add("/{name}")
  }

  true
}
