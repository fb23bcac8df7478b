import system { FakeDisk }

fn sample_disk() -> FakeDisk {
  var disk = FakeDisk.new()
  disk.files["drive/b.txt"] = "0123456789".bytes
  disk.files["drive/a/c.txt"] = []
  disk.files["secret/key"] = "outside".bytes
  disk
}

with Fs, Disk, FileInfo, FileControl = sample_disk()

fn replies(request: Request, source: Path = "drive") -> List<Reply> {
  var all = List<Reply>()
  answer(source, "to", request, reply => all.push(reply))
  all
}

fn version_of(path: Str) -> Version {
  [:inspected(:file(version, _))] = replies(:inspect(path)) else panic("it isn't a file")
  version
}

fn read_middle(version: Version) -> List<Reply> {
  replies(:read("b.txt", version, Span { start: 2, end: 5 }))
}

test "lists a folder, and reads part of a file" {
  names: List<Name> = [
    Name { text: "a", may_be_folder: true },
    Name { text: "b.txt", may_be_folder: false },
  ]
  expect replies(:list("")) == [:names(names), :listed]
  expect replies(:inspect("a")) == [:inspected(:folder)]
  expect read_middle(version_of("b.txt")) == [:opened, :bytes("234".bytes)]
}

test "a file that has changed gives no bytes" {
  version = version_of("b.txt")
  io.save("drive/b.txt", each("0", "another version of it"))
  expect read_middle(version) == [:opened, :failed(:changed)]
}

test "a file that ends before its stated length gives no bytes" {
  version = version_of("b.txt")
  Disk.read_at.answer_next(:ok(0))
  expect read_middle(version) == [:opened, :failed(:error("it ends before its stated length"))]
}

test "whatever the disk does, a read gives the right bytes or none" {
  version = version_of("b.txt")
  got = simulate(() => read_middle(version))
  expect got == [:opened, :bytes("234".bytes)] or got is [:failed(_)] | [:opened, :failed(_)]
}

test "a failed open is told from a failed read" {
  version = version_of("b.txt")
  Disk.read_at.answer_next(:failed(:other))
  expect read_middle(version) is [:opened, :failed(:error(_))]
  io.remove("drive/b.txt")
  expect read_middle(version) is [:failed(:error(_))]
}

test "a listing that fails or loops keeps the names that it had" {
  batch: List<unix.Entry> = [unix.Entry { name: "x".bytes, kind: :unknown }]
  FileInfo.read_names.answer_next(:ok(batch))
  FileInfo.read_names.answer_next(if each(true, false) { :ok(batch) } else { :failed(:other) })
  expect replies(:list("a")) is [:names([Name { may_be_folder: true, .. }]), :failed(_)]
}

test "a link is described, and never followed" {
  file_details.make_symlink("../secret", "drive/out")
  expect replies(:inspect("out")) is [:inspected(:link(target))] and target.ends_with("secret")
  expect replies(:list("out")) is [:failed(_)]
  expect replies(:inspect("out/key")) is [:failed(_)]
}

test "a source that's missing or empty isn't present" {
  io.make_folders("unmounted")
  device = io.stat("drive")?.device else panic("it's there")
  expect replies(:probe) == [:present(Source { real_path: "/here/drive", device })]
  expect replies(:probe, "unmounted") == [:failed(:error("it's empty"))]
  expect replies(:probe, "nowhere") is [:failed(_)]
}
