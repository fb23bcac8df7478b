import system { FakeDisk }
import ./coverage { Coverage }

with Fs, Disk, FileInfo, FileControl = FakeDisk.new()

fn new_destination() -> Destination {
  io.make_folders("to")
  Destination.open("to")
}

fn new_file(length: Size) -> File {
  version = Version { length, modified_seconds: 1_000, modified_nanos: 5 }
  File { version, permissions: 0o440, coverage: Coverage.new(length) }
}

fn Destination.recover(
  edit self,
  path: Str,
  edit file: File,
  start: Size,
  text: Str,
  times_asked: Size = 0,
) {
  span = Span { start, end: start + text.size }
  @write(Entry { path, content: :file(file), times_asked }, file, span, text)
  expect file.coverage.mark(span, :recovered)
  @sync()
}

fn Destination.whole(edit self, path: Str, text: Str, times_asked: Size = 0) -> Entry {
  var file = new_file(text.size)
  if not text.is_empty() { @recover(path, edit file, 0, text, times_asked) }
  Entry { path, content: :file(file), times_asked }
}

fn Destination.state_of(self, path: Str, file: File) -> CopyState {
  @check_copy(Entry { path, content: :file(file) }, file)
}

test "a copy has its full length from the start, with zeros for what's missing" {
  var to = new_destination(), file = new_file(6)
  to.recover("a/b", edit file, 4, "ef")
  to.recover("a/b", edit file, 0, "a")
  expect to.top.read(copy_path("a/b")) == "a\0\0\0ef".bytes
  expect to.top.list_names(tree).is_empty()
}

test "a copy that the journal doesn't know is kept just if it has its file's length" {
  var to = new_destination(), file = new_file(6)
  unknown = each("", "XXXXX", "XXXXXX", "XXXXXXX")
  to.top.save(copy_path("a"), unknown)
  to.recover("a", edit file, 1, "b")
  to.recover("a", edit file, 3, "\0")
  expect to.top.read_text(copy_path("a"))
    == if unknown.size == 6 { "XbX\0XX" } else { "\0b\0\0\0\0" }
}

test "a copy that's kept gets the permissions of a new one" {
  var to = new_destination(), file = new_file(6)
  file.permissions = each(0o400, 0o777)
  to.top.save(copy_path("a"), "XXXXXX", mode: each(0o444, 0o755))
  var twin = copy file
  to.recover("a", edit file, 0, "a")
  to.recover("b", edit twin, 0, "a")
  expect to.metadata(copy_path("a")).mode == to.metadata(copy_path("b")).mode
}

test "a link in place of a copy is replaced, and not followed" {
  var to = new_destination(), file = new_file(6)
  io.save("to/abc", "XXXXXX")
  file_details.make_symlink("../abc", "to/incomplete/{copy_path("a").trim_prefix("incomplete/")}")
  to.recover("a", edit file, 0, "a")
  expect io.read_text("to/abc") == "XXXXXX" and to.top.read_text(copy_path("a")) == "a\0\0\0\0\0"
}

test "a copy that's kept is first parted from its other names" {
  var to = new_destination(), file = new_file(6)
  mode = each(0o444, 0o644)
  to.top.save("other", "XXXXXX", mode: mode)
  file_details.make_hard_link_in(to.top, "other", copy_path("a"))
  if mode == 0o444 {
    // It can't be replaced, and making it writable would change the other file too.
    expect to.recover("a", edit file, 0, "a") fails io.Error { reason: :denied, .. }
  } else {
    to.recover("a", edit file, 0, "a")
    expect to.top.read_text(copy_path("a")) == "aXXXXX"
  }

  expect to.top.read_text("other") == "XXXXXX" and to.metadata("other").mode == mode
}

test "whatever the disk does, a copy that the journal doesn't know keeps its bytes" {
  var to = new_destination(), file = new_file(6)
  to.top.save(copy_path("a"), "abcdef")
  simulate(() => to.recover("a", edit file, 0, "a") catch io.Error(_) {})
  expect to.top.read_text(copy_path("a")) == "abcdef"
}

test "whatever stops a new copy from having its length, none is left" {
  var to = new_destination(), file = new_file(6)
  Disk.resize.answer_next(:failed(each(:too_large, :full, :other)))
  expect to.recover("a", edit file, 0, "a") fails io.Error { .. }
  expect to.top.list_names(copies).is_empty()
}

test "zeros take no room, unless they have to replace what a crash left" {
  var to = new_destination(), file = new_file(100_000)
  to.recover("a", edit file, 0, "a")
  to.top.open_to_write(copy_path("a")).write_at(1, "?")
  to.recover("a", edit file, 1, "\0")

  Fs.free_bytes = 0
  to.recover("a", edit file, 2, "\0".repeat(99_998))
  expect to.top.read_text(copy_path("a")) == "a" + "\0".repeat(99_999)
}

test "what's placed outlasts a power cut, with its time and permissions" {
  var to = new_destination()
  folder = Entry { path: "x/empty", content: :folder(true) }
  entries: List<Entry> = [to.whole("a/b/c", "text"), to.whole("nothing", ""), folder]
  expect to.place(entries).all(refusal => refusal is none)

  Disk.restart(each(0..10))
  expect io.read_text("to/rescued/a/b/c") == "text" and io.read("to/rescued/nothing").is_empty()
  expect Fs.is_folder("to/rescued/x/empty") and io.list_names("to/incomplete").is_empty()
  expect file_details.metadata("to/rescued/a/b/c", false) is some(found)
    and found.mode == 0o640
    and found.modified == FileTime.from_seconds(1_000, 5)
}

fn opens() -> Int { Disk.open.calls.size + Disk.open_above.calls.size }

test "placing a folder opens each one above it only a few times, however long its path is" {
  var to = new_destination()
  (depth, name) = (50, "d".repeat(each(1, 250)))
  entries = List.filled_by(depth, i => {
    Entry { path: List.filled(i + 1, name).join("/"), content: :folder(true) }
  })

  before = opens()
  expect to.place(entries).all(refusal => refusal is none)
  expect opens() - before <= 5 * entries.sum(entry => entry.path.count("/") + 1)
}

test "placing can be done again after a crash" {
  var to = new_destination()
  entry = to.whole("a", each("", "text"))
  for _ in 0..2 { expect to.place([entry]) == [none] }
  expect entry.file() is some(file) and to.check_copy(entry, file) == :intact
}

test "names that this disk can't tell apart don't replace each other" {
  Fs.ignores_case = true
  var to = new_destination()
  entries: List<Entry> = [to.whole("ata", "first"), to.whole("ATA", "other")]
  expect to.place(entries) is [none, some(io.Error { reason: :exists, .. })]
  expect to.top.read_text("rescued/ata") == "first"
  expect to.top.read_text(copy_path("ATA")) == "other"
}

test "a name that's refused for any reason keeps its copy, and doesn't stop the others" {
  var to = new_destination()
  entries: List<Entry> = [to.whole("a", "first"), to.whole("b", "other")]
  FileControl.rename_new_in.answer_next(:failed(each(:other, :denied)))
  expect to.place(entries) is [some(_), none]
  expect to.top.read_text(copy_path("a")) == "first" and to.top.read_text("rescued/b") == "other"
}

type Obstacle =
  | long_name
  | long_folder
  | file_above
  | link_above
  | file_there
  | folder_there
  | link_there

// Returns a path that the tree can't take.
fn Obstacle.put_in_the_way(self) -> Text {
  if self is :file_there | :folder_there | :link_there { io.make_folders("to/rescued/a") }
  match self {
    :long_name => return "a/" + "ã".repeat(200)
    :long_folder => return "ã".repeat(200) + "/b"
    :file_above => io.save("to/rescued/a", "text")
    :link_above => file_details.make_symlink("..", "to/rescued/a")
    :file_there => io.save("to/rescued/a/b", "text")
    :folder_there => io.make_folders("to/rescued/a/b")
    :link_there => file_details.make_symlink("..", "to/rescued/a/b")
  }

  "a/b"
}

test "whatever keeps a file out of the tree, its copy waits, and is lost if it's removed" {
  var to = new_destination()
  entry = to.whole(each(Obstacle.all).put_in_the_way(), "text")
  file = entry.file() else panic("it's a file")
  expect to.place([entry]) is [some(_)] and to.check_copy(entry, file) == :intact
  to.top.remove(copy_path(entry.path))
  expect to.check_copy(entry, file) == :lost
}

test "a copy that someone removed or cut short is noticed" {
  var to = new_destination(), file = new_file(6)
  to.recover("a", edit file, 0, "abc")
  expect to.state_of("a", file) == :intact
  to.top.save(copy_path("a"), "abc")
  expect to.state_of("a", file) == :resized
  to.top.remove(copy_path("a"))
  expect to.state_of("a", file) == :lost
}

type NewLength = Int where 0 <= it <= 9
type Meddling = leave_alone | remove | resize(NewLength)

fn Meddling.carry_out(self, name: Str) {
  top = io.Folder.open_to_edit("to")
  if not top.exists(name) { return }
  match self {
    :leave_alone => {}
    :remove => top.remove(name)
    :resize(length) => top.open_to_write(name).resize(length)
  }
}

test "whenever a copy is removed or resized, only the original reaches the tree" (
  meddling: Meddling,
) {
  var to = new_destination(), file = new_file(6)
  starts = each([0, 2, 4], [4, 0, 2], [2, 4, 0])
  meddled_after = each(0..3)
  is_placed = {
    for i, start in starts {
      to.recover("a", edit file, start, "abcdef"[start..start + 2])
      if i == meddled_after { meddling.carry_out(copy_path("a")) }
    }

    to.place([Entry { path: "a", content: :file(file) }]) == [none]
  } catch io.Error(_) {
    false
  }

  expect is_placed == (meddling is :leave_alone | :resize(6))
  expect Fs.files.get("to/rescued/a") == if is_placed { "abcdef".bytes } else { none }
}

test "another file in the tree doesn't pass for a copy that's gone" {
  var to = new_destination(), file = new_file(6)
  is_whole = each(true, false)
  to.recover("a", edit file, 0, if is_whole { "abcdef" } else { "abc" })
  to.top.remove(copy_path("a"))
  to.top.save("rescued/a", if is_whole { "short" } else { "mended" })
  expect to.state_of("a", file) == :lost
}

test "a fresh copy is built beside the old ones, and takes none of their bytes" {
  var to = new_destination()
  for times_asked, text in ["abcde", "XY", "z"] {
    var file = new_file(6)
    to.recover("a", edit file, 0, text, times_asked)
  }

  expect [0, 1, 2].map(times_asked => to.top.read_text(copy_path("a", Size(times_asked))))
    == ["abcde\0", "XY\0\0\0\0", "z\0\0\0\0\0"]
}

test "a whole fresh copy replaces the old ones for good, and nothing else" {
  var to = new_destination(), partial = new_file(6)
  expect to.place([to.whole("a/b", each("junk", "", "longer junk")), to.whole("a/c", "other")])
    == [none, none]
  to.recover("a/b", edit partial, 0, "abc", times_asked: 1)
  match each("kept", "removed", "linked") {
    "removed" => io.remove("to/rescued/a/b")
    "linked" => {
      io.remove("to/rescued/a/b")
      file_details.make_symlink("c", "to/rescued/a/b")
    }
    else => {}
  }

  text = each("text", "")
  expect to.place([to.whole("a/b", text, times_asked: 2)]) == [none]

  Disk.restart(each(0..10))
  expect io.read_text("to/rescued/a/b") == text and io.read_text("to/rescued/a/c") == "other"
  expect io.list_names("to/incomplete").is_empty()
  expect file_details.metadata("to/rescued/a/b", false) is some(found)
    and found.mode == 0o640
    and found.modified == FileTime.from_seconds(1_000, 5)
}

test "a fresh copy that has been cut short replaces nothing" {
  var to = new_destination()
  expect to.place([to.whole("a", "junk")]) == [none]
  _ = to.whole("a", "more", times_asked: 1)
  entry = to.whole("a", "text", times_asked: 2)
  to.top.save(current_copy(entry), "te")
  expect to.place([entry]) is [some(io.Error { reason: :changed, .. })]
  expect to.top.read_text("rescued/a") == "junk" and to.top.read_text(copy_path("a", 1)) == "more"
}

test "a fresh copy doesn't replace another file that this disk can't tell from it" {
  Fs.ignores_case = true
  var to = new_destination()
  (first, twin) = each(("ata", "ATA"), ("atas/a", "ATAS/a"))
  if each(true, false) { expect to.place([to.whole(first, "junk")]) == [none] }
  entries: List<Entry> = [to.whole(first, "first", 1), to.whole(twin, each("other", ""), 1)]
  expect to.place(entries) is [none, some(io.Error { reason: :exists, .. })]
  expect to.place(entries[1..]) is [some(io.Error { reason: :exists, .. })]
  expect to.top.read_text(tree_path(first)) == "first"
}

test "a fresh copy waits if anything but a file or a link is in its way" {
  var to = new_destination()
  obstacle = each(Obstacle.all)
  entry = to.whole(obstacle.put_in_the_way(), "fresh", times_asked: 1)
  is_placed = to.place([entry]) == [none]
  expect is_placed == (obstacle is :file_there | :link_there)
  expect to.top.read_text(if is_placed { "rescued/a/b" } else { current_copy(entry) }) == "fresh"
}

test "an old copy of the same length and time doesn't pass for a fresh one that's gone" {
  var to = new_destination()
  expect to.place([to.whole("a", "junk")]) == [none]
  entry = to.whole("a", "text", times_asked: 1)
  to.top.remove(current_copy(entry))
  expect entry.file() is some(file) and to.check_copy(entry, file) == :lost
  expect to.place([entry]) is [some(io.Error { reason: :missing, .. })]
}

test "a damaged timestamp doesn't cost a file its bytes" {
  var to = new_destination(), file = new_file(3)
  file.version.modified_nanos = each(-1, 0, 1_000_000_000)
  file.version.modified_seconds = each(Int.min_value(), -1, Int.max_value())
  to.recover("a", edit file, 0, "abc")
  expect to.top.read_text(copy_path("a")) == "abc"
}

test "bytes that are written again after a failed sync are really saved" {
  var to = new_destination(), file = new_file(8192)
  (first, second) = ("a".repeat(4096), "b".repeat(4096))
  to.recover("a", edit file, 0, first)
  Fs.failing_syncs = 1
  var unrecorded = copy file
  expect to.recover("a", edit unrecorded, 4096, second) fails io.Error { .. }
  to.recover("a", edit file, 4096, second)

  Disk.restart(0)
  expect io.Folder.open_to_read("to").read_text(copy_path("a")) == first + second
}

test "any path gives a copy a short, visible name that says what it is" (path: Text) {
  name = copy_path(path.repeat(30)).trim_prefix("incomplete/")
  expect name.ends_with(".incomplete") and name.size < 255 and not name.has('/')
}

expect copy_path("mapas/São João: 1.png").starts_with("incomplete/São_João__1.png.")
expect copy_path("a/.x").starts_with("incomplete/_x.") and copy_path("a/.x") != copy_path("b/.x")

// A later version has to find the copies that this one made.
expect copy_path("mapas/rua.png") == "incomplete/rua.png.783ec1640a78895c.incomplete"
expect copy_path("mapas/rua.png", 2) == "incomplete/rua.png.783ec1640a78895c.2.incomplete"
