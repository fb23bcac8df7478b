import system { FakeDisk }
import ./samples { found }

with Fs, Disk, FileInfo, FileControl = FakeDisk.new()

fn run_with(saved: [Event], unsaved: [Event] = []) {
  var (journal, _) = Journal.open("to")
  for event in saved { journal.add(event) }
  journal.save()
  for event in unsaved { journal.add(event) }
}

fn paths_in(catalog: Catalog) -> List<Text> { catalog.entries.map(entry => entry.path) }

test "what was saved is remembered after a power cut" {
  run_with([found(0, ["a"])])
  run_with([found(0, ["b"])], unsaved: [found(0, ["c"])])
  Disk.restart(each(0..5))

  var events = List<Event>()
  expect paths_in(read("to", (_, event) => events.push(event))) == ["", "a", "b"]
  expect events == [found(0, ["a"]), found(0, ["b"])]
  expect paths_in(Journal.open("to").1) == ["", "a", "b"]
}

test "a journal that makes no sense is refused" {
  run_with([:placed(7)])
  expect Journal.open("to") fails error.Error { cause: :damaged, .. }
}

fn append_nonsense() {
  var (journal, _) = Journal.open("to")
  journal.log.append("not a batch")
}

test "a record that can't be decoded isn't passed over" {
  append_nonsense()
  expect Journal.open("to") fails error.Error { cause: :damaged, .. }
}

test "only one run at a time has the journal" {
  first = Journal.open("to")
  expect Journal.open("to") fails error.Error { cause: :busy, .. }
  expect first.0.unsaved.is_empty()
}
