// These tests run the real main on a simulated machine.
import file_details
import tasks
import server/scenarios { CommandResult, power_loss, read_file, read_file_bytes, remove_file }
import server/scenarios { run_command, set_disk_fault, start_command, wait, write_file }
import ./machine { block, on_machine, pattern, run_rescue }
import ./maps { section_in }

const map_size = 100_000

const nothing_read =
  "rescue: nothing was left to try, so nothing was read; another drive needs its own destination\n"

fn with_drive(scene: fn()) {
  picture = pattern(map_size)
  files: List<(Str, [u8])> = [
    ("drive/atas/junho.txt", "ata de junho"),
    ("drive/mapa.png", picture),
    ("drive/vazio", ""),
  ]
  on_machine(main, files, scene)
}

fn copy_of(path: Str) -> List<u8>? { read_file_bytes("to/{destination.copy_path(path)}") }

fn move(from: Path, to: Path) {
  scenarios.main_host().run_function(() => io.rename(from, to))
}

fn expect_all_rescued() {
  expect read_file("to/rescued/atas/junho.txt") == "ata de junho"
  expect read_file_bytes("to/rescued/mapa.png") == pattern(map_size)
  expect read_file("to/rescued/vazio") == ""
  expect copy_of("mapa.png") is none and copy_of("atas/junho.txt") is none
}

test "a healthy drive is copied whole" with scenarios {
  with_drive(() => {
    mount("drive")
    summary = "Files: 3 whole, 0 incomplete. Bytes: 100,012 recovered, 0 missing.\n"
    expect run_rescue() == CommandResult { stdout: summary }
    expect_all_rescued()
    expect read_file("to/missing.txt") == "Rescue of \"/here/drive\"\n{summary}"
  })
}

test "a block that fails or hangs is all that's lost" with scenarios {
  with_drive(() => {
    write_file("faults", "{each("fail", "hang")} read mapa.png 70000")
    expect run_rescue().exit_code == 1

    var expected = pattern(map_size)
    for at in 17 * block..18 * block { expected[at] = 0 }
    expect copy_of("mapa.png") == expected and read_file_bytes("to/rescued/mapa.png") is none
    expect read_file("to/rescued/atas/junho.txt") == "ata de junho"
    expect read_file("to/missing.txt") is some(map)
      and map.contains("0..69632\n  missing 69632..73728 (4 failures)\n  recovered 73728..100000\n")
  })
}

test "a later run tries only what's missing, and only if it has more tries" with scenarios {
  with_drive(() => {
    mount("drive")
    write_file("faults", "fail read mapa.png 70000")
    expect run_rescue().exit_code == 1

    // The drive now reads that block, and has lost others that were recovered.
    write_file("faults", "fail read mapa.png 0\nhang open atas/junho.txt")
    expect run_rescue() is CommandResult { exit_code: 1, stderr, .. } and stderr == nothing_read
    expect run_rescue("--tries 5").exit_code == 0
    expect_all_rescued()
  })
}

test "what can't be listed, examined or opened doesn't hold up the rest" with scenarios {
  with_drive(() => {
    fault = each("list atas", "inspect atas", "inspect atas/junho.txt", "open atas/junho.txt")
    write_file("faults", "{each("fail", "hang")} {fault}")
    result = run_rescue()
    expect result.exit_code == 1 and result.stderr.count("couldn't") == 4
    expect read_file_bytes("to/rescued/mapa.png") == pattern(map_size)
    expect read_file("to/missing.txt") is some(map) and map.contains("\"atas")

    write_file("faults", "")
    expect run_rescue("--tries 5").exit_code == 0
    expect_all_rescued()
  })
}

test "a rescue onto the source's own file system is warned of, and goes on" with scenarios {
  with_drive(() => {
    result = run_rescue()
    expect result.exit_code == 0 and result.stderr.count("same file system") == 1
    expect_all_rescued()
  })
}

fn mount(path: Str) {
  scenarios.main_host().edit_disk(disk => {
    disk.folders[path] = true
    disk.mount(path)
  })
}

test "each run warns once, before it copies, just if the file system is the same" with scenarios {
  on_machine(main, [("old/drive/a", "text"), ("old/x", ""), ("new/x", "")], () => {
    scenarios.main_host().run_function(() => {
      file_details.make_symlink("../old", "new/back")
      file_details.make_symlink("../new", "old/forth")
    })

    mounted = each("", "old", "new", "old/drive")
    if not mounted.is_empty() { mount(mounted) }
    (to, is_beside) =
      each(("old/to", true), ("new/back/a/to", true), ("new/a/to", false), ("old/forth/to", false))
    warnings = if mounted.is_empty() or (is_beside and mounted != "old/drive") { 1 } else { 0 }

    // The first run has failures, after each of which it asks for the drive again.
    write_file("faults", "hang read a 0")
    process = start_command("run old/drive --to {to} --tries 2")
    wait(5s)
    expect process.stderr().count("same file system") == warnings
    expect process.wait_for_exit(1m) == 1 and process.stderr().count("same file system") == warnings

    write_file("faults", "")
    later = run_command("run old/drive --to {to}")
    expect later.exit_code == 0 and later.stderr.count("same file system") == warnings
  })
}

fn refusal(arguments: Str) -> Text {
  result = run_command("run {arguments}")
  expect result.exit_code == 2 and result.stdout.is_empty()
  result.stderr
}

test "a mistaken command is refused before anything is written" with scenarios {
  with_drive(() => {
    write_file("wishes", "atas\n!mapa")
    write_file("mine/missing.txt", "not the rescue's")
    expect refusal("nowhere --to to").contains("can't rescue \"nowhere\"")
    expect refusal("drive --to drive/atas/new").contains("it overlaps the destination")
    expect refusal("drive/atas --to drive").contains("it overlaps the destination")
    expect refusal("drive --to mine").contains("already has \"missing.txt\"")
    expect refusal("drive --to to --priorities wishes").contains("line 2 of the priorities")
    expect refusal("drive --to to --limits wishes").contains("line 1 of the limits")
    expect refusal("drive --to to --limits nowhere").contains("can't read the limits")
    expect refusal("drive --to to --tries 0").contains("at least 1")
    expect refusal("drive --to to --timeout 0s").contains("more than 0s")
    expect not scenarios.main_host().edit_disk(disk => {
      disk.is_folder("to") or disk.is_folder("drive/atas/new") or disk.is_folder("mine/journal")
    })
  })
}

// Leaves mapa.png with one block missing, on a drive that has since become healthy.
fn rescue_all_but_a_block() {
  write_file("faults", "fail read mapa.png 70000")
  expect run_rescue("--tries 3").exit_code == 1
  write_file("faults", "")
}

test "a journal folder that has been emptied doesn't cost a copy its bytes" with scenarios {
  with_drive(() => {
    rescue_all_but_a_block()
    before = copy_of("mapa.png")
    for name in ["events.0", "events.1"] { remove_file("to/journal/{name}") }
    write_file("faults", "fail read mapa.png 0")
    result = run_rescue()
    expect copy_of("mapa.png") == before
    expect result.exit_code == 2 and result.stderr.contains("but no journal")
  })
}

// Keeps this many thirds of the journal's records, which are followed by zeros.
fn cut_journal(thirds: Int) {
  log = read_file_bytes("to/journal/events.0") else panic("there's no journal")
  used = (log.find_last_where(byte => byte != 0) else panic("it's empty")) + 1
  write_file("to/journal/events.0", log[..used * thirds / 3])
}

test "a journal that has lost its end doesn't cost a copy its bytes" with scenarios {
  mib = 1 << 20
  contents = pattern(8 * mib)
  on_machine(main, [("drive/mapa.png", contents)], () => {
    write_file("faults", "fail read mapa.png {7 * mib}")
    expect run_rescue("--tries 1").exit_code == 1
    cut_journal(thirds: 2)

    write_file("faults", List.filled_by(7, i => "fail read mapa.png {(i + 1) * mib}").join("\n"))
    expect run_rescue("--tries 1").exit_code == 1
    expect run_command("map to").stdout.contains("recovered 0..{mib}\n  missing {mib}..{8 * mib} (")
    expect copy_of("mapa.png") is some(kept)
      and kept.find(0) == 7 * mib
      and kept[..7 * mib] == contents[..7 * mib]
  })
}

fn saved_events() -> List<events.Event> {
  scenarios.main_host().run_function(() => {
    var all = List<events.Event>()
    _ = journal.read("to", (_, event) => all.push(event))
    all
  })
}

fn forget_events(after: Int) {
  kept = copy saved_events()[..after]
  scenarios.main_host().run_function(() => {
    io.remove_tree("to/journal")
    var (shorter, _) = Journal.open("to")
    for event in kept { shorter.add(event) }
    shorter.save()
  })
}

type Past = fresh | copy_was_lost | file_was_changed

// Leaves mapa.png with no copy, and with the journal ready for its first read.
fn Past.carry_out(self) {
  if self is :copy_was_lost {
    rescue_all_but_a_block()
    remove_file("to/{destination.copy_path("mapa.png")}")
  }

  if self is :file_was_changed {
    write_file("faults", "fail open mapa.png")
    _ = run_rescue("--tries 1")
    wait(1m)
    write_file("drive/mapa.png", pattern(map_size))
    write_file("faults", "")
    expect run_rescue("--tries 2").stderr.contains("it has changed")
  }

  write_file("faults", "fail inspect mapa.png")
  expect run_rescue("--tries 1").exit_code == 1
}

type Percent = Int where 0 <= it <= 100
data ForgottenRun { bad_at: Percent, narrows_down: Bool, remembered: Percent }
type ForgottenRuns = List<ForgottenRun> where it.size <= 3

test "wherever the journal is cut, a copy keeps every byte, and the journal is honest" (
  past: Past,
  first: ForgottenRun,
  later: ForgottenRuns,
) with scenarios {
  with_drive(() => {
    past.carry_out()
    (source, at_first) = (pattern(map_size), saved_events().size)
    var had = List.filled(map_size, u8(0))
    for run in [first] + later {
      write_file("faults", "fail read mapa.png {(map_size - 1) * run.bad_at / 100}")
      _ = run_rescue(if run.narrows_down { "--tries 4" } else { "--tries 3" })
      now = copy_of("mapa.png") else return expect_all_rescued()
      for at, byte in now { expect byte == source[at] or (byte == 0 and had[at] == 0) }
      had = now

      forget_events(after: at_first + (saved_events().size - at_first) * run.remembered / 100)
      expect_honest_journal()
    }

    write_file("faults", "")
    expect run_rescue("--tries 5").exit_code == 0
    expect_all_rescued()
  })
}

// Leaves a copy of mapa.png that the journal knows nothing of, and a new version on the drive.
fn change_a_forgotten_file() {
  write_file("faults", "fail open mapa.png")
  _ = run_rescue("--tries 1")
  before = saved_events().size
  rescue_all_but_a_block()
  forget_events(after: before)

  wait(1m)
  write_file("drive/mapa.png", List.filled(map_size, u8(7)))
  wait(1m)
  expect run_rescue().stderr.contains("it has changed")
}

fn sevens_after_a_bad_block() -> List<u8> {
  List.filled_by(map_size, at => u8(if at < block { 0 } else { 7 }))
}

test "a copy from before its file started over is replaced, even by a later run" with scenarios {
  with_drive(() => {
    change_a_forgotten_file()

    // This gives the copy a time of its own, as a disk that can't keep the original's does.
    if each(true, false) {
      write_file("to/{destination.copy_path("mapa.png")}", pattern(map_size))
    }

    if each(true, false) {
      write_file("faults", "fail open mapa.png")
      expect run_rescue("--tries 1").exit_code == 1
    }

    write_file("faults", "fail read mapa.png 0")
    expect run_rescue().exit_code == 1 and copy_of("mapa.png") == sevens_after_a_bad_block()
  })
}

test "the new version's copy is kept, even if the journal forgets that it started over"
    with scenarios {
  with_drive(() => {
    change_a_forgotten_file()
    before = saved_events().size
    write_file("faults", "fail read mapa.png 0")
    _ = run_rescue()
    forget_events(after: before)

    write_file("faults", "fail read mapa.png 0\nfail read mapa.png 70000")
    expect run_rescue().exit_code == 1 and copy_of("mapa.png") == sevens_after_a_bad_block()
  })
}

fn files_outside_the_journal() -> List<(Text, List<u8>)> {
  scenarios.main_host().edit_disk(disk => {
    disk.files.filter_map((path, bytes) => {
      if path.starts_with("to/journal/") { none } else { (Text(path), bytes) }
    })
  })
}

test "no run changes a rescue's files unless the journal knows of a run" with scenarios {
  with_drive(() => {
    copy_path = destination.copy_path("mapa.png")
    write_file("to/{each("missing.txt", "rescued/mapa.png", copy_path[..])}", "someone's work")
    match each("none", "another's", "emptied", "unused") {
      "another's" => write_file("to/journal/janeiro.txt", "dear diary")
      "emptied" => for name in ["events.0", "events.1"] { write_file("to/journal/{name}", "") }
      "unused" => scenarios.main_host().run_function(() => { _ = Journal.open("to") })
      else => {}
    }

    before = files_outside_the_journal()
    for _ in 0..2 { expect refusal("drive --to to").contains("but no journal") }
    expect files_outside_the_journal() == before
  })
}

test "a read that was hanging when the power went is remembered" with scenarios {
  with_drive(() => {
    mount("drive")
    write_file("faults", "hang read mapa.png 0")
    _ = start_command("run drive --to to")
    wait(5s)
    power_loss()

    result = run_rescue("--tries 1")
    expect result.stderr
      == "rescue: couldn't read \"mapa.png\" 0..100000: the run ended while waiting for it\n"
    expect result.stdout.starts_with("Files: 2 whole, 1 incomplete.")
    expect run_command("map to").stdout.contains("missing 0..100000 (1 failure)")
  })
}

test "a listing that was hanging when the power went waits for the next round" with scenarios {
  with_drive(() => {
    write_file("faults", "hang list atas")
    _ = start_command("run drive --to to")
    wait(5s)
    power_loss()

    write_file("faults", "")
    expect run_rescue("--tries 1").exit_code == 1
    expect run_command("map to").stdout.contains("not fully listed \"atas\"")
    expect run_rescue("--tries 2").exit_code == 0
    expect_all_rescued()
  })
}

test "a slow read that succeeds is saved at once" with scenarios {
  with_drive(() => {
    mount("drive")
    write_file("faults", "500 read mapa.png 0\nhang inspect vazio")
    _ = start_command("run drive --to to")
    wait(650ms)
    power_loss()

    write_file("faults", "fail open mapa.png")
    expect run_rescue() is CommandResult { exit_code: 0, stderr: "", .. }
    expect_all_rescued()
  })
}

test "a power cut forgets only the last second of quick successes" with scenarios {
  with_drive(() => {
    for i in 0..20 { write_file("drive/{i}", "x") }
    write_file("faults", "200 anything")
    _ = start_command("run drive --to to")
    attempts = each(10..15)
    wait(200ms * (1 + attempts) + 100ms)  // The first request only asks if the drive is there.
    power_loss()
    expect attempts - 5 <= run_command("history to").stdout.count(": ok") <= attempts
  })
}

test "a copy that was removed is read again, and one that was edited is left alone" with scenarios {
  with_drive(() => {
    rescue_all_but_a_block()
    copy_path = "to/{destination.copy_path("mapa.png")}"
    write_file(copy_path, "mended by hand")
    expect refusal("drive --to to").contains("has been altered")
    expect read_file(copy_path) == "mended by hand"

    remove_file(copy_path)
    expect run_rescue().exit_code == 0
    expect_all_rescued()
  })
}

test "a copy that's cut short during a run stops it, and is left alone" with scenarios {
  with_drive(() => {
    write_file("faults", "hang read mapa.png 70000")
    process = start_command("run drive --to to")
    wait(15s)
    expect copy_of("mapa.png") is not none
    write_file("to/{destination.copy_path("mapa.png")}", "mended by hand")
    write_file("faults", "")

    expect process.wait_for_exit(1m) == 3 and read_file_bytes("to/rescued/mapa.png") is none
    expect copy_of("mapa.png") == "mended by hand".bytes
    expect refusal("drive --to to").contains("has been altered")
  })
}

test "a copy never mixes two versions of a file" with scenarios {
  with_drive(() => {
    rescue_all_but_a_block()
    before = copy_of("mapa.png")
    write_file("drive/mapa.png", List.filled(map_size, u8(7)))
    expect run_rescue().stderr.contains("it has changed since it was first seen")
    expect copy_of("mapa.png") == before
    expect run_command("map to").stdout.contains("missing 69632..73728 (3 failures)")

    remove_file("to/{destination.copy_path("mapa.png")}")
    expect run_rescue().exit_code == 0
    expect read_file_bytes("to/rescued/mapa.png") == List.filled(map_size, u8(7))
  })
}

test "a file that changed before any of it was read is rescued as it is now" with scenarios {
  with_drive(() => {
    write_file("faults", "fail open mapa.png")
    _ = run_rescue("--tries 1")
    write_file("faults", "")
    write_file("drive/mapa.png", "redrawn")
    expect run_rescue().exit_code == 1
    expect run_rescue().exit_code == 0 and read_file("to/rescued/mapa.png") == "redrawn"
  })
}

test "another source is refused, unless it's the same one moved" with scenarios {
  with_drive(() => {
    rescue_all_but_a_block()
    move("drive", "again")
    expect refusal("again --to to").contains("that's a rescue of \"/here/drive\"")
    expect run_command("run again --to to --moved").exit_code == 0
    expect_all_rescued()
  })
}

test "another drive at the same path doesn't pass for the one that was rescued" with scenarios {
  on_machine(main, [("drive/a.txt", "a"), ("drive/b/c.txt", "c")], () => {
    expect run_rescue().exit_code == 0
    move("drive", "first")
    for path in ["x.txt", "y/z.txt"] { write_file("drive/{path}", "another's") }

    message = refusal("drive --to to")
    expect message.contains("\"x.txt\"") and not message.contains("\"y\"")
    expect message.contains("another destination") and message.contains("--moved")
  })
}

fn complete_run(source: Str, files: Int, bytes: Int, options: Str = "") -> Text {
  result = run_command("run {source} --to to {options}")
  expect result.exit_code == 0
  expect result.stdout
    == "Files: {files} whole, 0 incomplete. Bytes: {bytes} recovered, 0 missing.\n"
  result.stderr
}

test "new names at the top join with --moved, and deeper ones aren't noticed" with scenarios {
  on_machine(main, [("drive/atas/jan.txt", "hello\n"), ("drive/mapa.txt", "rua A")], () => {
    expect complete_run("drive", files: 2, bytes: 11).contains("same file system")
    expect complete_run("drive", files: 2, bytes: 11).contains("nothing was read")

    write_file("drive/novo/b.txt", "1234567")
    write_file("drive/zeta.txt", "zz")
    expect refusal("drive --to to").contains("novo")

    write_file("to/incomplete/b.txt.4c79e06354f0b471.incomplete", "XXXXXXX")
    _ = complete_run("drive", files: 4, bytes: 20, options: "--moved")
    expect read_file("to/rescued/novo/b.txt") == "1234567"
    expect read_file("to/rescued/zeta.txt") == "zz"
    expect scenarios.main_host().run_function(() => io.list_names("to/incomplete")).is_empty()

    write_file("drive/atas/fev.txt", "late\n")
    expect complete_run("drive", files: 4, bytes: 20).contains("nothing was read")

    write_file("other/mapa.txt", "rua A")
    expect complete_run("other", files: 4, bytes: 20, options: "--moved")
      .contains("nothing was read")
  })
}

test "another source with a new name is refused for that name" with scenarios {
  with_drive(() => {
    expect run_rescue().exit_code == 0
    write_file("other/x.txt", "another's")
    expect refusal("other --to to").contains("a rescue of \"/here/drive\", which had no \"x.txt\"")
  })
}

test "a top folder that was never fully listed takes its new names without --moved" with scenarios {
  with_drive(() => {
    write_file("faults", "fail finish .")
    expect run_rescue("--tries 1").exit_code == 1
    write_file("faults", "")
    write_file("drive/late", "found at last")
    expect run_rescue().exit_code == 0 and read_file("to/rescued/late") == "found at last"
  })
}

test "a look that's cut off by Ctrl-C or a power cut costs no try" with scenarios {
  with_drive(() => {
    rescue_all_but_a_block()
    before = attempts()
    write_file("faults", "hang list .")
    process = start_command("run drive --to to --timeout 1h")
    wait(5s)
    if each(true, false) {
      process.signal(:int)
      expect process.wait_for_exit(1s) == 130
    } else {
      power_loss()
    }

    expect run_rescue("--tries 3").stderr.contains("couldn't check all of the top folder")
    expect attempts() == before
  })
}

// In byte order. `no_utf8` stands for the byte 0x80, and "junho.txt" is only known further down.
table Newcomer | name_on_disk: Str {
  capital      | "Z"
  prefix       | "ata"
  deeper       | "junho.txt"
  no_utf8      | "\u{10fe80}"
  accent       | "é"
}

table Listing | fault: Str      | gives_names: Bool {
  sound       | ""              | true
  fails_late  | "fail finish ." | true
  hangs_late  | "hang finish ." | true
  fails       | "fail list ."   | false
  hangs       | "hang list ."   | false
}

data LaterRun { added: List<Newcomer>, has_lost_a_name: Bool, listing: Listing, is_moved: Bool }
type LaterRuns = List<LaterRun> where it.size <= 3

fn attempts() -> List<Text> {
  run_command("history to").stdout
    .lines()
    .filter(line => line.contains(" round "))
    .map(each => { Text(each) })
}

test "a run refuses or rescues each new name that the top folder gives, and no other" (
  runs: LaterRuns,
  is_unfinished: Bool,
) with scenarios {
  with_drive(() => {
    if is_unfinished { rescue_all_but_a_block() } else { expect run_rescue().exit_code == 0 }

    var added = Set<Newcomer>(), joined = Set<Newcomer>()
    for run in runs {
      added.extend(run.added)
      for each in run.added { write_file("drive/{each.name_on_disk}", each.name) }
      if run.has_lost_a_name { remove_file("drive/vazio") }
      write_file("faults", run.listing.fault)
      new = Newcomer.all.filter(each => {
        run.listing.gives_names and added.has(each) and not joined.has(each)
      })

      if not run.is_moved and new.first() is some(first) {
        before = (files_outside_the_journal(), run_command("history to"))
        expect refusal("drive --to to").contains(quoted(first.name_on_disk))
        expect (files_outside_the_journal(), run_command("history to")) == before
        continue
      }

      // The only attempts are an examination and a read for each new name.
      before = attempts().size
      result = run_rescue(if run.is_moved { "--tries 1 --moved" } else { "--tries 1" })
      joined.extend(new)
      expect result.exit_code == if is_unfinished { 1 } else { 0 }
      expect attempts().size == before + 2 * new.size
      expect result.stderr.contains("nothing was read") == new.is_empty()
      for each in Newcomer.all {
        expect read_file("to/rescued/{each.name_on_disk}")
          == if joined.has(each) { each.name } else { none }
      }
    }
  })
}

test "of several runs at once, one does the work" with scenarios {
  with_drive(() => {
    write_file("faults", "hang list atas")
    results = tasks.map_index(3, _ => run_rescue())
    expect results.count(result => result.exit_code == 1) == 1
    expect results.count(result => result.stderr.contains("another rescue is using")) == 2

    write_file("faults", "")
    expect run_rescue("--tries 5").exit_code == 0
    expect_all_rescued()
  })
}

// Whatever the journal calls recovered is really there, and the tree holds only whole files.
fn expect_honest_journal() {
  whole = read_file_bytes("to/rescued/mapa.png")
  expect whole is none or whole == pattern(map_size)
  expect read_file("to/rescued/atas/junho.txt") is none | "ata de junho"

  catalog = scenarios.main_host().run_function(() => {
    journal.read("to", (_, _) => {}) catch error.Error { cause: :missing, .. } { return none }
  }) else return

  entry = catalog.entries.first_where(each => each.path == "mapa.png") else return
  expect whole is not none or not entry.is_placed
  for stretch in (entry.file() else return).coverage.stretches {
    if stretch.status is not :recovered { continue }
    (start, end) = (stretch.span.start, stretch.span.end)
    expect (whole else copy_of("mapa.png")) is some(kept)
      and kept[start..end] == pattern(map_size)[start..end]
  }
}

test "whatever fails in a first run, the journal is honest and a second finishes" with scenarios {
  with_drive(() => {
    _ = simulate(() => run_rescue())
    power_loss()
    expect_honest_journal()

    expect run_rescue("--tries 9").exit_code == 0
    power_loss()
    expect_all_rescued()
  })
}

test "whatever fails in a later run, no recovered byte is lost" with scenarios {
  with_drive(() => {
    rescue_all_but_a_block()
    write_file("faults", "fail read mapa.png 0\nfail open atas/junho.txt")
    _ = simulate(() => run_rescue())
    if each(true, false) {
      power_loss()
      expect_honest_journal()
    }

    expect run_rescue("--tries 9").exit_code == 0
    power_loss()
    expect_all_rescued()
  })
}

test "whatever fails while a lost copy is replaced, its zeros never pass for data" with scenarios {
  with_drive(() => {
    rescue_all_but_a_block()
    remove_file("to/{destination.copy_path("mapa.png")}")
    write_file("faults", "fail read mapa.png 0")
    _ = simulate(() => run_rescue("--tries 2"))
    if copy_of("mapa.png") is some(kept) and read_file("to/missing.txt") is some(map) {
      for range in section_in(map, "mapa.png")?.ranges else [] {
        if range.failures is not none { continue }
        expect kept.slice(range.start, range.end) == pattern(map_size)[range.start..range.end]
      }
    }

    write_file("faults", "")
    expect run_rescue("--tries 9").exit_code == 0
    expect_all_rescued()
  })
}

test "missing.txt doesn't describe a lost copy once a new one has its name" with scenarios {
  with_drive(() => {
    rescue_all_but_a_block()
    remove_file("to/{destination.copy_path("mapa.png")}")
    write_file("faults", "hang read mapa.png 70000")
    _ = start_command("run drive --to to")
    wait(15s)
    power_loss()

    // The first map had this as recovered, and the new copy doesn't have it yet.
    expect copy_of("mapa.png") is some(kept) and kept[map_size - 1] == 0
    expect read_file("to/missing.txt") is some(map) and not map.contains("recovered 73728..100000")
  })
}

test "Ctrl-C during a hang saves the work and writes the map at once" with scenarios {
  with_drive(() => {
    write_file("faults", "hang read mapa.png 0")
    process = start_command("run drive --to to --timeout 1h")
    wait(5s)
    process.signal(:int)
    expect process.wait_for_exit(1s) == 130
    expect read_file("to/missing.txt") is some(map)
      and map.contains("missing 0..100000 (1 failure)")

    write_file("faults", "")
    expect run_rescue().exit_code == 0
    expect_all_rescued()
  })
}

test "a drive that goes away or freezes stops the run, with its tries unspent" with scenarios {
  with_drive(() => {
    write_file("faults", "hang read mapa.png 0")
    process = start_command("run drive --to to")
    wait(5s)
    is_unplugged = each(true, false)
    if is_unplugged { move("drive", "away") } else { set_disk_fault(:stalled("drive")) }
    expect process.wait_for_exit(2m) == 3 and process.stderr().contains("the source has gone")
    expect process.stderr().count("couldn't") == 1

    if is_unplugged { move("away", "drive") } else { set_disk_fault(:ok) }
    write_file("faults", "")
    expect run_rescue("--tries 2").exit_code == 0
    expect_all_rescued()
  })
}

// Unmounts the drive just after it has answered this many requests, and returns the run's exit
// code.
fn run_until_unmounted(requests: Int) -> Int? {
  write_file("faults", "200 anything")
  process = start_command("run drive --to to")
  wait(200ms * requests + 100ms)
  move("drive", "away")
  scenarios.main_host().run_function(() => io.make_folders("drive"))
  code = process.wait_for_exit(1m)

  write_file("faults", "")
  move("away", "drive")
  code
}

test "the empty folder that an unmounted drive leaves isn't taken for the source" with scenarios {
  with_drive(() => {
    expect run_until_unmounted(requests: 1) == 3
    expect run_rescue().exit_code == 0
    expect_all_rescued()
  })
}

test "whenever the drive is unmounted, the run stops, and the next one rescues it all"
    with scenarios {
  with_drive(() => {
    // A healthy run makes nine requests: a probe, two listings, four examinations and two reads.
    expect run_until_unmounted(requests: each(1..9)) == 3
    expect run_rescue().exit_code == 0
    expect_all_rescued()
  })
}

test "a source that hangs from the start doesn't hang the command" with scenarios {
  with_drive(() => {
    set_disk_fault(:stalled("drive"))
    expect refusal("drive --to to").contains("no answer in time")
  })
}

test "a file that's too large for the destination doesn't stop the others" with scenarios {
  with_drive(() => {
    scenarios.main_host().edit_disk(disk => disk.max_file_size = map_size - 1)
    result = run_rescue()
    expect result.exit_code == 1 and result.stderr.contains("too large for the destination")
    expect copy_of("mapa.png") is none
    expect read_file("to/rescued/atas/junho.txt") == "ata de junho"
  })
}

test "a full destination stops the run, and isn't blamed on the drive" with scenarios {
  with_drive(() => {
    scenarios.main_host().edit_disk(disk => disk.free_bytes = map_size)
    result = run_rescue()
    expect result.exit_code == 3 and result.stderr.contains("the destination failed")

    scenarios.main_host().edit_disk(disk => disk.free_bytes = 100 * map_size)
    expect run_rescue("--tries 1").exit_code == 0
    expect_all_rescued()
  })
}

test "what was read before the destination filled up is kept" with scenarios {
  with_drive(() => {
    write_file("wishes", "/atas")
    scenarios.main_host().edit_disk(disk => disk.free_bytes = map_size)
    expect run_rescue("--priorities wishes").exit_code == 3

    scenarios.main_host().edit_disk(disk => disk.free_bytes = 100 * map_size)
    write_file("faults", "fail open atas/junho.txt")
    expect run_rescue().exit_code == 0
    expect_all_rescued()
  })
}

test "the history has every run's attempts, in the order of the priorities" with scenarios {
  with_drive(() => {
    write_file("wishes", "*.PNG\nfotos")
    write_file("faults", "fail read mapa.png 70000")
    expect run_rescue("--priorities wishes --tries 1").stderr.contains("the priority \"fotos\"")
    _ = run_rescue("--tries 2")

    // This leaves out when each began, and how long it took.
    lines = run_command("history to").stdout
      .lines()
      .map(line => { Text((line.cut(' ').1 else "").cut_text(" (").0) })
    expect lines.join("\n") == """
      start a run on "/here/drive"
      round 1: list ".": ok
      round 1: examine "mapa.png": ok
      round 1: read "mapa.png" 0..100000: Input/output error
      round 1: examine "atas": ok
      round 1: list "atas": ok
      round 1: examine "vazio": ok
      round 1: examine "atas/junho.txt": ok
      round 1: read "atas/junho.txt" 0..12: ok
      start a run on "/here/drive"
      round 2: read "mapa.png" 0..65536: ok
      round 2: read "mapa.png" 65536..100000: Input/output error
      """
  })
}

test "a run jumps past a failure, and reads what it skipped last" with scenarios {
  with_drive(() => {
    write_file("drive/mapa.png", pattern(200_000))
    write_file("faults", "fail read mapa.png 0")
    _ = run_rescue("--tries 2")
    history = run_command("history to").stdout
    reads = history.lines().filter_map(line => {
      Text((try line.cut_text("round 2: read \"mapa.png\" ").1).cut(':').0)
    })

    expect history.contains("skip \"mapa.png\" 65536..131072")
    expect reads == ["0..65536", "131072..196608", "196608..200000", "65536..131072"]
  })
}

test "a folder that failed to list once comes before a more important bad stretch" with scenarios {
  picture = pattern(2 << 20)
  on_machine(main, [("drive/mapa.png", picture)], () => {
    for i in 0..100 { write_file("drive/atas/{i}.txt", "ata {i}") }
    dead = List.filled_by(10, i => "fail read mapa.png {i * 16 * block}").join("\n")
    write_file("wishes", "mapa.png")
    write_file("faults", "{dead}\nfail list atas")
    _ = run_rescue("--priorities wishes --tries 1")
    in_first_round = attempts().size

    write_file("faults", dead)
    expect run_rescue("--priorities wishes --tries 2").stdout.starts_with("Files: 100 whole, 1 inc")
    later = copy attempts()[in_first_round..]
    expect later[0].contains("round 2: list \"atas\": ok")
    expect later.find_where(line => line.contains("mapa.png")) == 1 + 2 * 100
  })
}

test "what has been moved out of the tree isn't read again" with scenarios {
  with_drive(() => {
    mount("drive")
    expect run_rescue().exit_code == 0
    move("to/rescued", "handed_on")
    expect run_rescue("--tries 9") is CommandResult { exit_code: 0, stderr, .. }
      and stderr == nothing_read
    expect read_file_bytes("to/rescued/mapa.png") is none
  })
}

test "a whole file whose name is taken waits in incomplete/, and isn't called rescued"
    with scenarios {
  with_drive(() => {
    rescue_all_but_a_block()
    write_file("to/rescued/mapa.png", "mended by hand")
    expect run_rescue().exit_code == 1 and copy_of("mapa.png") == pattern(map_size)
    expect read_file("to/rescued/mapa.png") == "mended by hand"
    expect run_command("map to").stdout.contains("not moved \"mapa.png\"")

    remove_file("to/rescued/mapa.png")
    write_file("faults", "fail open mapa.png")
    expect run_rescue().exit_code == 0
    expect_all_rescued()
  })
}

test "a copy that couldn't be moved, and is then taken away, doesn't stop later runs"
    with scenarios {
  with_drive(() => {
    write_file("faults", "fail open atas/junho.txt")
    _ = run_rescue("--tries 1")
    write_file("faults", "")
    move("to/rescued/atas", "to/elsewhere")
    scenarios.main_host()
      .run_function(() => { file_details.make_symlink("../elsewhere", "to/rescued/atas") })

    expect run_rescue().exit_code == 1
    remove_file("to/{destination.copy_path("atas/junho.txt")}")
    expect run_rescue().exit_code == 1 and copy_of("atas/junho.txt") == "ata de junho".bytes
  })
}

fn take_the_name() {
  wait(1m)
  write_file("to/rescued/mapa.png", List.filled(map_size, u8(7)))
}

test "a file of the same length that took its name never passes for it" with scenarios {
  with_drive(() => {
    rescue_all_but_a_block()
    take_the_name()
    expect run_rescue() is CommandResult { exit_code: 1, stderr, .. }
      and stderr.count("can't move") == 1

    copy_path = "to/{destination.copy_path("mapa.png")}"
    remove_file(copy_path)
    expect run_rescue().exit_code == 1 and copy_of("mapa.png") == pattern(map_size)

    // The copy itself is known, if the user moves it there.
    move("to/incomplete/{copy_path.cut_last('/').1 else ""}", "to/rescued/mapa.png")
    write_file("faults", "fail open mapa.png")
    expect run_rescue().exit_code == 0
    expect_all_rescued()
  })
}

test "another file doesn't pass for a copy after a run was killed" with scenarios {
  with_drive(() => {
    write_file("faults", "fail open mapa.png\nfail inspect vazio")
    _ = run_rescue("--tries 1")
    take_the_name()
    write_file("faults", "hang inspect vazio")
    process = start_command("run drive --to to")
    wait(5s)
    process.signal(:kill)
    expect process.wait_for_exit(1s) is not none and copy_of("mapa.png") == pattern(map_size)

    remove_file("to/{destination.copy_path("mapa.png")}")
    write_file("faults", "")
    expect run_rescue().exit_code == 1 and copy_of("mapa.png") == pattern(map_size)
  })
}

test "however a run ends, and whenever its name is taken, only the original counts as rescued"
    with scenarios {
  with_drive(() => {
    rescue_all_but_a_block()
    is_taken_first = each(true, false)
    if is_taken_first { take_the_name() }
    _ = simulate(() => run_rescue())
    if read_file_bytes("to/rescued/mapa.png") == pattern(map_size) { return }
    if not is_taken_first { take_the_name() }

    remove_file("to/{destination.copy_path("mapa.png")}")
    expect run_rescue("--tries 9").exit_code == 1 and copy_of("mapa.png") == pattern(map_size)
  })
}

test "a moved copy is known after a kill, even if the disk gave it another time" with scenarios {
  with_drive(() => {
    write_file("faults", "fail open mapa.png\nfail inspect vazio")
    _ = run_rescue("--tries 1")
    take_the_name()
    write_file("faults", "fail inspect vazio")
    _ = run_rescue("--tries 2")
    remove_file("to/rescued/mapa.png")
    write_file("to/{destination.copy_path("mapa.png")}", pattern(map_size))

    write_file("faults", "hang inspect vazio")
    process = start_command("run drive --to to")
    wait(200ms)
    process.signal(:kill)
    expect process.wait_for_exit(1s) is not none and copy_of("mapa.png") is none
    expect run_command("map to").stdout.contains("not moved \"mapa.png\"")

    write_file("faults", "fail open mapa.png")
    expect run_rescue().exit_code == 0
    expect_all_rescued()
  })
}

test "the map can be seen during a run, and afterward without the drive" with scenarios {
  with_drive(() => {
    expect run_command("map to")
      == CommandResult { exit_code: 2, stderr: "rescue: there's no rescue in \"to\"\n" }

    write_file("faults", "hang read mapa.png 0")
    process = start_command("run drive --to to")
    wait(5s)
    expect run_command("map to").stdout.contains("missing 0..100000 (not read yet)")

    expect process.wait_for_exit(1m) == 1
    move("drive", "away")
    expect read_file("to/missing.txt") == run_command("map to").stdout
  })
}

table Victim | path: Str        | size: Size {
  minutes    | "atas/junho.txt" | 3 * block
  picture    | "mapas/rua.png"  | 49 * block + 5
  twin       | "rua.png"        | 49 * block + 5
}

// No two files have the same byte at any place.
fn Victim.contents(self) -> List<u8> { copy pattern(@size + Int(self))[Int(self)..] }

type BlockNumber = Int where 0 <= it < 50
type Fault = bad_block(Victim, BlockNumber) | wont_open(Victim) | wont_inspect(Victim) | wont_list
type Faults = List<(Fault, Bool)> where it.size <= 4  // It hangs if the Bool is true.
type Cut = finished | ctrl_c | killed | power_cut
type FewTries = Int where 1 <= it <= 4
data Visit { faults: Faults, tries: FewTries, cut: Cut, seconds: BlockNumber }
type Visits = List<Visit> where 1 <= it.size <= 3

fn Fault.words(self) -> Text {
  match self {
    :bad_block(victim, number) => "read {victim.path} {number * block % victim.size}"
    :wont_open(victim) => "open {victim.path}"
    :wont_inspect(victim) => "inspect {victim.path}"
    :wont_list => "list mapas"
  }
}

// Returns the run's exit code, unless it was cut off.
fn Visit.run(self, options: Str) -> Int? {
  lines = @faults.map(((fault, hangs)) => "{if hangs { "hang" } else { "fail" }} {fault.words()}")
  write_file("faults", lines.join("\n"))
  process = start_command("run drive --to to --timeout 5s --tries {@tries} {options}")
  if process.wait_for_exit(if @cut is :finished { 10m } else { 1s * (@seconds / 4 + 1) })
      is some(code) {
    return code
  }

  expect @cut is not :finished
  if @cut is :killed { process.signal(:kill) }
  if @cut is :ctrl_c { process.signal(:int) }
  if @cut is :power_cut { power_loss() } else { expect process.wait_for_exit(2s) is not none }
  none
}

fn Visit.carry_out(self, options: Str = "") {
  code = @run(options) else return
  is_all_there = Victim.all.all(victim => read_file_bytes("to/rescued/{victim.path}") is not none)
  expect code == if is_all_there { 0 } else { 1 }
}

// Returns the ranges that the map calls recovered, having compared them with the source.
fn checked_ranges(
  map: Str,
  victim: Victim,
  max_tries: Int,
  is_left_out: Bool = false,
) -> List<(Int, Int)> {
  whole = read_file_bytes("to/rescued/{victim.path}")
  section = section_in(map, victim.path)
  if whole is some(bytes) {
    expect bytes == victim.contents() and section?.heading is none | "not moved"
    return [(0, victim.size)]
  }

  listed = section else {
    expect map.contains("Not fully explored") or (is_left_out and map.contains("Left out"))
    return []
  }

  expect (listed.heading == "left out") == (is_left_out and listed.heading != "not moved")
  expect listed.heading == "not examined"
    or (is_left_out and listed.ranges.is_empty())
    or listed.length == victim.size
  expect listed.ranges.all(range => (range.failures else 0) <= max_tries)
  recovered = listed.ranges.filter(range => range.failures is none)
  if listed.copy_path is some(path) {
    (kept, source) = (read_file_bytes("to/{path}") else [], victim.contents())
    expect path.ends_with(".incomplete") and kept.size == victim.size
    expect recovered.all(range => kept[range.start..range.end] == source[range.start..range.end])
  }

  recovered.map(range => (range.start, range.end))
}

fn source_files() -> List<(Text, List<u8>)> {
  scenarios.main_host().edit_disk(disk => {
    disk.files.filter_map((path, bytes) => (Text(try path.strip_prefix("drive/")), bytes)).sorted()
  })
}

fn with_victims(scene: fn([(Text, List<u8>)])) {
  source = Victim.all.map(victim => (Text(victim.path), victim.contents()))
  paths = source.map(((path, _)) => "drive/{path}")
  on_machine(
    main,
    List.filled_by(paths.size, i => (paths[i][..], source[i].1[..])),
    () => scene(source),
  )
}

test "however the drive fails and the runs end, the map is true and nothing is lost" (
  visits: Visits,
) with scenarios {
  set_time_limit(120s)
  with_victims(source => {
    var had = List.filled(Victim.all.size, List<(Int, Int)>()), max_tries = 0
    for visit in visits {
      visit.carry_out()
      max_tries = max(max_tries, visit.tries)
      map = run_command("map to").stdout
      for i, victim in Victim.all {
        now = checked_ranges(map, victim, max_tries)
        expect had[i].all(((start, end)) => now.any(each => each.0 <= start and end <= each.1))
        had[i] = now
      }

      expect source_files() == source
    }

    write_file("faults", "")
    expect run_rescue("--tries 5").exit_code == 0
    for (path, contents) in source { expect read_file_bytes("to/rescued/{path}") == contents }
  })
}

fn run_with_limits(limits: Str, options: Str = "") -> CommandResult {
  write_file("limits", limits)
  run_rescue("--limits limits {options}")
}

fn attempts_on(path: Str) -> Int { attempts().count(line => line.contains(" \"{path}\"")) }

test "each thing gets its own tries, counting earlier runs, and only for that run" with scenarios {
  with_drive(() => {
    write_file("faults", "fail open atas/junho.txt\nfail inspect mapa.png\nfail inspect vazio")
    _ = run_rescue("--tries 1")
    result = run_with_limits("6 /atas\n2 *.png\n3 /mapsa")
    expect result.exit_code == 1
    expect result.stdout.ends_with("\nTo try again, raise --tries or the limits.\n")
    expect result.stderr.contains("round 6 of 6") and result.stderr.count("matches") == 1
    expect result.stderr.contains("matches the limit \"3 /mapsa\"")
    paths = ["atas/junho.txt", "mapa.png", "vazio"]
    expect paths.map(path => attempts_on(path)) == [1 + 6, 2, 4]

    expect run_rescue().stdout.ends_with("\nTo try again, run it with more than --tries 4.\n")
    expect paths.map(path => attempts_on(path)) == [1 + 6, 4, 4]
  })
}

test "a file that's left out keeps its copy, and the map goes by the latest run" with scenarios {
  with_drive(() => {
    rescue_all_but_a_block()
    before = (copy_of("mapa.png"), attempts())
    map = run_command("map to").stdout
    expect run_with_limits("0 *.png").exit_code == 1
    expect (copy_of("mapa.png"), attempts()) == before

    left_out =
      map.replace("incomplete \"", "left out \"").replace("missing.\n", "missing.\nLeft out: 1.\n")
    remove_file("limits")
    expect refusal("drive/atas --to to").contains("--moved")
    expect run_command("map to").stdout == left_out and read_file("to/missing.txt") == left_out

    expect run_rescue("--tries 3").exit_code == 1
    expect run_command("map to").stdout == map and read_file("to/missing.txt") == map
  })
}

test "a lost copy's bytes don't pass for recovered because its file is left out" with scenarios {
  with_drive(() => {
    rescue_all_but_a_block()
    remove_file("to/{destination.copy_path("mapa.png")}")
    before = attempts()
    expect run_with_limits("0 *.png").exit_code == 1 and attempts() == before
    expect run_command("map to").stdout
      .ends_with("0 missing.\nLeft out: 1.\n\nleft out \"mapa.png\"\n")
    expect run_rescue().exit_code == 0
    expect_all_rescued()
  })
}

test "whatever fails in a run that leaves a file out, that file loses nothing" with scenarios {
  with_drive(() => {
    rescue_all_but_a_block()
    before = (copy_of("mapa.png"), attempts())
    write_file("limits", "0 *.png")
    _ = simulate(() => run_rescue("--limits limits"))
    power_loss()
    expect (copy_of("mapa.png"), attempts()) == before
    expect run_command("map to").stdout.contains("Bytes: 95,916 recovered, 4,096 missing.")
  })
}

fn expect_run(options: Str, exit_code: Int, stdout: Str) -> Text {
  result = run_rescue(options)
  expect result.exit_code == exit_code and result.stdout == stdout
  result.stderr
}

test "the trash is left out, forecast and let in by degrees" with scenarios {
  files: List<(Str, [u8])> = [
    ("drive/atas/jan.txt", "hello\n"),
    ("drive/festa.mp4", "0123456789"),
    ("drive/lixo/velho.iso", "iso"),
    ("drive/lixo/recibo.pdf", "pdf!"),
    ("drive/lixo/sub/x.txt", "xx"),
    ("first", "# not now\n0 /lixo\n\n0  *.MP4\n8 /atas\n2 /mapsa\n"),
    ("second", "7 /lixo/recibo.pdf\n0 /lixo\n9 /lixo/sub\n"),
    ("none", "0 *\n"),
    ("bad", "4 /atas\n\n-1 /lixo\n"),
  ]
  rest = "Left out: 2.\nWhat's missing is listed in \"to/missing.txt\".\n"
    + "To try again, raise --tries or the limits.\n"
  one_file = "Files: 1 whole, 0 incomplete. Bytes: 6 recovered, 0 missing.\n{rest}"
  three_files = "Files: 3 whole, 0 incomplete. Bytes: 20 recovered, 0 missing.\n{rest}"
  on_machine(main, files, () => {
    expect expect_run("--limits first", 1, one_file).contains("mapsa")
    expect forecast_with("--limits second --tries 3 --timeout 1250ms")
      == "Attempts: 10. Time if all hang: 0:00:13.\n7 \"lixo\"\n3 \"festa.mp4\"\n"

    _ = expect_run("--limits second", 1, three_files)
    expect scenarios.main_host().run_function(() => io.list_names("to/rescued/lixo"))
      == ["recibo.pdf"]
    expect run_command("map to").stdout
      .ends_with("\nleft out \"lixo/sub\"\n\nleft out \"lixo/velho.iso\"\n")
    expect forecast_with("")
      == "Attempts: 8. Time if all hang: 0:01:20.\n4 \"lixo/sub\"\n4 \"lixo/velho.iso\"\n"

    expect expect_run("--limits none", 1, three_files).contains("nothing was read")
    expect refusal("drive --to to --limits bad").contains("line 3")
    _ = complete_run("drive", files: 5, bytes: 25)
    expect forecast_with("") == "Attempts: 0. Time if all hang: 0:00:00.\n"

    write_file("drive/novo.mp4", "new")
    expect refusal("drive --to to --limits none").contains("novo.mp4")
  })
}

fn forecast_with(options: Str) -> Text {
  result = run_command("forecast to {options}")
  expect result.exit_code == 0
  result.stdout
}

fn all_files() -> List<(Text, List<u8>)> {
  scenarios.main_host().edit_disk(disk => disk.files.map((path, bytes) => (Text(path), bytes)))
}

test "a forecast needs a rescue and good limits, but no drive, and changes nothing" with scenarios {
  with_drive(() => {
    expect run_command("forecast to")
      == CommandResult { exit_code: 2, stderr: "rescue: there's no rescue in \"to\"\n" }
    expect not scenarios.main_host().edit_disk(disk => disk.is_folder("to"))

    rescue_all_but_a_block()
    move("drive", "away")
    write_file("bad", "\n4")
    write_file("limits", "9 *.png\n1 mapsa")
    before = all_files()
    for (options, words) in [
      ("--limits bad", "line 2"),
      ("--limits no", "can't read"),
      ("--tries 0", "at least 1"),
    ] {
      result = run_command("forecast to {options}")
      expect result.exit_code == 2 and result.stdout.is_empty() and result.stderr.contains(words)
    }

    expect run_command("forecast to --limits limits") == CommandResult {
      stdout: "Attempts: 6. Time if all hang: 0:01:00.\n6 \"mapa.png\"\n",
      stderr: "rescue: nothing that was found matches the limit \"1 mapsa\"\n",
    }

    expect all_files() == before
  })
}

test "forecasts during a run take the read that's hanging as failed" with scenarios {
  with_drive(() => {
    write_file("faults", "hang read mapa.png 0")
    write_file("wishes", "atas\nvazio")
    process = start_command("run drive --to to --priorities wishes")
    wait(5s)
    for text in tasks.map_index(3, _ => forecast_with("--tries 3")) {
      expect text == "Attempts: 27. Time if all hang: 0:04:30.\n27 \"mapa.png\"\n"
    }

    expect process.wait_for_exit(1m) == 1
  })
}

// What each pattern covers, and where else it could match, is written out by hand.
table Scope  | pattern: Str     | covered: Str                                      | reaches_into: Str {
  minutes    | "/atas"          | "atas atas/junho.txt"                             | ""
  maps       | "/mapas/"        | "mapas mapas/rua.png"                             | ""
  picture    | "/mapas/rua.png" | "mapas/rua.png"                                   | "mapas"
  pictures   | "*.PNG"          | "mapas/rua.png rua.png"                           | "atas mapas"
  everything | "*"              | "atas atas/junho.txt mapas mapas/rua.png rua.png" | ""
}

type OwnTries = Int where 0 <= it <= 4
type LimitLines = List<(OwnTries, Scope)> where it.size <= 3

fn write_limits(lines: LimitLines) {
  write_file("limits", lines.map(((tries, scope)) => "{tries} {scope.pattern}").join("\n"))
}

fn tries_by_hand(path: Str, lines: LimitLines, otherwise: Int) -> Int {
  first = lines.find_where(((_, scope)) => scope.covered.words().has(path))
  var tries = if first is some(at) { Int(lines[at].0) } else { otherwise }
  for (more, scope) in lines[..first else lines.size] {
    if path == "." or scope.reaches_into.words().has(path) { tries = max(tries, more) }
  }

  tries
}

// The round and the path of each attempt since the latest run started.
fn latest_attempts() -> List<(Int, Text)> {
  history = run_command("history to").stdout.split_text("start a run").last() else ""
  history.lines().filter_map(line => {
    round = try (try line.cut_text(" round ").1).cut(':').0.to_int()
    (round, Text(try line.split('"').get(1)))
  })
}

type LimitedVisits = List<(Visit, LimitLines)> where 1 <= it.size <= 3

test "whatever the limits, nothing is tried beyond its own, lost or taken for rescued" (
  visits: LimitedVisits,
) with scenarios {
  set_time_limit(120s)
  with_victims(source => {
    var had = List.filled(Victim.all.size, List<(Int, Int)>())
    for (visit, lines) in visits {
      write_limits(lines)
      visit.carry_out("--limits limits")
      for (round, path) in latest_attempts() {
        expect round <= tries_by_hand(path, lines, visit.tries)
      }

      map = run_command("map to").stdout
      for i, victim in Victim.all {
        is_left_out = tries_by_hand(victim.path, lines, visit.tries) == 0
        now = checked_ranges(map, victim, 4, is_left_out)
        expect had[i].all(((start, end)) => now.any(each => each.0 <= start and end <= each.1))
        had[i] = now
      }
    }

    write_file("faults", "")
    expect run_rescue("--tries 5").exit_code == 0
    for (path, contents) in source { expect read_file_bytes("to/rescued/{path}") == contents }
  })
}

// Returns the forecast's first line, having compared it all with a run in which everything fails.
fn checked_forecast(options: Str) -> Text {
  foretold = forecast_with(options).lines().map(line => Text(line))
  write_file("faults", "fail read *\nfail list *\nfail inspect *")
  expect run_rescue(options).exit_code <= 1

  var counts = Map<Text, Int>()
  for (_, path) in latest_attempts() { counts.increment(path) }
  made = counts.map((path, count) => (-count, Text(path))).sorted()
  expect foretold[1..] == made.map(((count, path)) => "{-count} \"{path}\"")
  expect foretold[0].starts_with("Attempts: {counts.values().sum()}. ")
  foretold[0]
}

test "however earlier runs went, the forecast is what a failing run attempts" (
  visits: LimitedVisits,
  lines: LimitLines,
  tries: FewTries,
  loses_copy: Victim?,
) with scenarios {
  set_time_limit(120s)
  with_victims(_ => {
    for (visit, earlier) in visits {
      write_limits(earlier)
      visit.carry_out("--limits limits")
    }

    if loses_copy is some(victim) { remove_file("to/{destination.copy_path(victim.path)}") }
    write_limits(lines)
    _ = checked_forecast("--limits limits --tries {tries}")
  })
}

test "the forecast foresees that a file starts over" with scenarios {
  with_drive(() => {
    if each(true, false) {
      rescue_all_but_a_block()
      remove_file("to/{destination.copy_path("mapa.png")}")
    } else {
      write_file("faults", "fail open mapa.png")
      _ = run_rescue("--tries 1")
      write_file("faults", "")
      write_file("drive/mapa.png", "redrawn")
      expect run_rescue().stderr.contains("it has changed")
    }

    expect checked_forecast("").starts_with("Attempts: 4. ")
  })
}

test "the forecast foresees the skip after a read that was cut off" with scenarios {
  with_drive(() => {
    write_file("drive/mapa.png", pattern(5 << 20))
    write_file("faults", "hang read mapa.png {each(0, 1 << 20)}")
    _ = start_command("run drive --to to")
    wait(5s)
    power_loss()
    _ = checked_forecast("--tries 2")
  })
}

fn names_in(folder: Path) -> List<Text> {
  scenarios.main_host().run_function(() => io.list_names(folder))
}

test "a file is read again as the drive has it now, and no other is" with scenarios {
  files: List<(Str, [u8])> = [
    ("drive/atas/jan.txt", "hello\n"),
    ("drive/atas/fev.txt", "hi\n"),
    ("drive/mapas/rua.png", "0123456789"),
  ]
  on_machine(main, files, () => {
    _ = complete_run("drive", files: 3, bytes: 19)

    write_file("to/rescued/atas/jan.txt", "oops")
    write_file("to/rescued/mapas/rua.png", "my own notes")
    expect complete_run("drive", files: 3, bytes: 19, options: "--again /atas/jan.txt")
      .contains("1 file will be read again")
    expect read_file("to/rescued/atas/jan.txt") == "hello\n"
    expect run_command("run to/rescued --to count1") is CommandResult { exit_code: 0, stdout, .. }
      and stdout == "Files: 3 whole, 0 incomplete. Bytes: 21 recovered, 0 missing.\n"

    write_file("drive/atas/fev.txt", "hi there\n")
    write_file("drive/atas/mar.txt", "new")
    write_file("drive/mapas/rua.png", "01234")
    _ = complete_run("drive", files: 3, bytes: 25, options: "--again ATAS")
    expect names_in("to/rescued/atas") == ["fev.txt", "jan.txt"]
      and names_in("to/incomplete").is_empty()
    expect read_file("to/rescued/atas/fev.txt") == "hi there\n"
    expect read_file("to/rescued/mapas/rua.png") == "my own notes"

    expect refusal("drive --to to --again /mapsa").contains("mapsa")
    expect complete_run("drive", files: 3, bytes: 25).contains("nothing was read")
    expect run_command("run to/rescued --to count2") is CommandResult { exit_code: 0, stdout, .. }
      and stdout == "Files: 3 whole, 0 incomplete. Bytes: 27 recovered, 0 missing.\n"

    // Each has been examined and read once for each time.
    expect ["atas/jan.txt", "atas/fev.txt", "mapas/rua.png", "atas"].map(path => attempts_on(path))
      == [6, 4, 2, 2]
    expect run_command("history to").stdout.count("  ask for \"atas/jan.txt\" again\n") == 2
  })
}

fn everything() -> (List<(Text, List<u8>)>, List<Text>) {
  (all_files(), scenarios.main_host().edit_disk(disk => disk.folders.keys()))
}

test "with no rescue yet, asking for a file again is refused, and creates nothing" with scenarios {
  on_machine(main, [("drive/ata.txt", "hello\n")], () => {
    in_the_way = each("elsewhere", "to", "to/notes", "to/journal/diary")
    write_file(in_the_way, "someone's work")
    before = everything()
    expect refusal("drive --to to --again ata.txt").contains("\"ata.txt\"")
    expect everything() == before
  })
}

test "a pattern that covers no file on record is refused, and changes nothing" with scenarios {
  with_drive(() => {
    write_file("faults", "fail inspect atas/junho.txt")
    expect run_rescue().exit_code == 1
    write_file("drive/new", "new")
    before = everything()
    for wanted in ["/atas", "junho.txt", "new", "/", "!mapa.png"] {
      expect refusal("drive --to to --moved --again {wanted}").contains(quoted(wanted))
    }

    expect refusal("drive --to to --moved --again vazio --again mapa.png").contains("twice")
    expect everything() == before
  })
}

test "a run that's refused for another reason has asked for nothing" with scenarios {
  with_drive(() => {
    rescue_all_but_a_block()
    before = saved_events()
    write_file(each("drive/new", "to/{destination.copy_path("mapa.png")}"[..]), "in the way")
    _ = refusal("drive --to to --again atas")
    expect saved_events() == before
  })
}

test "what's no longer a file on the drive keeps its old copy, and isn't called rescued"
    with scenarios {
  with_drive(() => {
    expect run_rescue().exit_code == 0
    move("drive/atas/junho.txt", "aside")
    match each("gone", "folder", "link") {
      "folder" => write_file("drive/atas/junho.txt/inside", "text")
      "link" => scenarios.main_host().run_function(() => {
        file_details.make_symlink("../vazio", "drive/atas/junho.txt")
      })
      else => {}
    }

    expect run_rescue("--again atas").exit_code == 1 and run_rescue().exit_code == 1
    expect read_file("to/rescued/atas/junho.txt") == "ata de junho"

    scenarios.main_host().run_function(() => io.remove_tree("drive/atas/junho.txt"))
    write_file("drive/atas/junho.txt", "back")
    expect run_rescue(each("--tries 5", "--again atas")).exit_code == 0
    expect read_file("to/rescued/atas/junho.txt") == "back"
  })
}

fn stat_of(name: Str) -> system.Stat? {
  scenarios.main_host().run_function(() => io.Folder.open_to_read("to").stat(name))
}

fn junk() -> List<u8> { List.filled(map_size, u8(7)) }

// Gives a copy other bytes, but its file's own length and time, as a loose cable does.
fn garble(name: Str, bytes: [u8]) {
  before = stat_of(name)
  scenarios.main_host().edit_disk(disk => disk.files["to/{name}"] = bytes)
  expect stat_of(name) == before
}

// Leaves mapa.png with a copy that's no good, and returns that copy's name.
fn rescue_junk(is_whole: Bool) -> Text {
  if is_whole { expect run_rescue().exit_code == 0 } else { rescue_all_but_a_block() }
  name = if is_whole { "rescued/mapa.png" } else { destination.copy_path("mapa.png") }
  garble(name, junk())
  name
}

test "the old copy is kept until the fresh one is whole, and isn't counted" with scenarios {
  with_drive(() => {
    old_copy = rescue_junk(is_whole: each(true, false))
    write_file("faults", "fail read mapa.png 0")
    for times_asked in 1..=2 {
      expect run_rescue("--again *.png").exit_code == 1
      expect read_file_bytes("to/{old_copy}") == junk()
      expect read_file("to/missing.txt") == """
        Rescue of "/here/drive"
        Files: 2 whole, 1 incomplete. Bytes: 95,916 recovered, 4,096 missing.

        incomplete "mapa.png"
          length 100000 = 95904 recovered + 4096 missing
          copy {destination.copy_path("mapa.png", times_asked)}
          missing 0..4096 (4 failures)
          recovered 4096..100000
          asked for again, so any other copy is an old one
          last trouble: Input/output error

        """
    }

    write_file("faults", "")
    expect run_rescue("--tries 5").exit_code == 0 and names_in("to/incomplete").is_empty()
    expect_all_rescued()
  })
}

test "whatever has become of a file's copy, asking for it again gives a good one" with scenarios {
  with_drive(() => {
    rescue_all_but_a_block()
    copy_path = "to/{destination.copy_path("mapa.png")}"
    match each("cut short", "gone", "started over", "name taken", "tree gone") {
      "cut short" => write_file(copy_path, "saved over")
      "gone" => remove_file(copy_path)
      "started over" => {
        remove_file(copy_path)
        expect run_with_limits("0 *.png").exit_code == 1
      }
      "name taken" => {
        take_the_name()
        expect run_rescue().exit_code == 1
      }
      else => {
        expect run_rescue().exit_code == 0
        move("to/rescued", "handed_on")
      }
    }

    expect run_rescue("--again * --tries 1").exit_code == 0 and names_in("to/incomplete").is_empty()
    expect_all_rescued()
  })
}

test "a file that's asked for again and left out waits, with its old copy" with scenarios {
  with_drive(() => {
    old_copy = rescue_junk(is_whole: each(true, false))
    before = attempts()
    expect run_with_limits("0 *.png", "--again mapa.png").exit_code == 1
    expect attempts() == before and read_file_bytes("to/{old_copy}") == junk()
    expect run_command("map to").stdout.contains("\nleft out \"mapa.png\"\n  asked for again")
    expect checked_forecast("").starts_with("Attempts: 4. ")

    write_file("faults", "")
    expect run_rescue("--tries 5").exit_code == 0
    expect_all_rescued()
  })
}

test "however a run with --again is stopped, the next one finishes without it" with scenarios {
  with_drive(() => {
    old_copy = rescue_junk(is_whole: each(true, false))
    write_file("faults", "hang {each("inspect mapa.png", "read mapa.png 70000")}")
    process = start_command("run drive --to to --again mapa.png")
    wait(15s)
    match each(Cut.ctrl_c, :killed, :power_cut) {
      :ctrl_c => {
        process.signal(:int)
        expect process.wait_for_exit(1s) == 130
          and process.stderr().contains("command without --again")
      }
      :killed => {
        process.signal(:kill)
        expect process.wait_for_exit(1s) is not none
      }
      else => power_loss()
    }

    expect read_file_bytes("to/{old_copy}") == junk()
    write_file("faults", "")
    expect run_rescue().exit_code == 0 and names_in("to/incomplete").is_empty()
    expect_all_rescued()
  })
}

test "a fresh copy's move is saved at once, so a power cut doesn't cost another read"
    with scenarios {
  with_drive(() => {
    _ = rescue_junk(is_whole: true)
    write_file("faults", "500 read mapa.png 0\nhang inspect vazio")
    _ = start_command("run drive --to to --again \{mapa.png,vazio}")
    wait(650ms)
    power_loss()

    write_file("faults", "fail open mapa.png")
    expect run_rescue().exit_code == 0
    expect_all_rescued()
  })
}

test "whatever fails, a file has its old copy or a whole fresh one, and only that ends the job"
    with scenarios {
  set_time_limit(120s)
  with_drive(() => {
    old_copy = rescue_junk(is_whole: each(true, false))
    write_file("to/rescued/atas/junho.txt", "my own notes")
    result = simulate(() => run_rescue("--again mapa.png"))
    power_loss()

    fresh_copy = "to/{destination.copy_path("mapa.png", 1)}"
    is_replaced = read_file_bytes("to/rescued/mapa.png") == pattern(map_size)
    expect is_replaced or result.exit_code != 0
    expect is_replaced
      or read_file_bytes("to/{old_copy}") == junk()
      or read_file_bytes(fresh_copy) == pattern(map_size)
    is_asked = saved_events().any(event => event is :asked_again(_))
    expect is_asked or not result.stderr.contains("will be read again")
    if not is_asked { return }

    // The old copy mustn't pass for this one.
    if each(true, false) { remove_file(fresh_copy) }
    expect run_rescue("--tries 9").exit_code == 0
    power_loss()
    expect read_file_bytes("to/rescued/mapa.png") == pattern(map_size)
      and names_in("to/incomplete").is_empty()
    expect read_file("to/rescued/atas/junho.txt") == "my own notes"
  })
}

test "of several runs that ask for a file at once, one reads it again" with scenarios {
  with_drive(() => {
    _ = rescue_junk(is_whole: true)
    write_file("faults", "200 anything")
    results = tasks.map_index(3, _ => run_rescue("--again mapa.png"))
    expect results.count(result => result.exit_code == 0) == 1
    expect results.count(result => result.stderr.contains("another rescue is using")) == 2
    expect attempts_on("mapa.png") == 4
    expect_all_rescued()
  })
}

type Growth = Int where -2 <= it <= 2
data Return { visit: Visit, limits: LimitLines, again: Scope?, grows_by: Growth? }
type Returns = List<Return> where 1 <= it.size <= 3

fn Victim.in_tree(self) -> List<u8>? { read_file_bytes("to/rescued/{@path}") }
fn Victim.on_drive(self) -> List<u8> { read_file_bytes("drive/{@path}") else panic("it's gone") }

// The files that the history shows to have been examined, and that the scope covers.
fn on_record(scope: Scope) -> List<Victim> {
  history = run_command("history to").stdout
  Victim.all.filter(victim => {
    scope.covered.words().has(victim.path) and history.contains("examine \"{victim.path}\": ok")
  })
}

test "however the runs go, just what's asked for is read again, and it's fresh by the exit with 0" (
  first: Visit,
  returns: Returns,
) with scenarios {
  set_time_limit(120s)
  with_victims(_ => {
    first.carry_out()
    var waiting = Set<Victim>()
    for Return { visit, limits, again, grows_by } in returns {
      for victim in Victim.all {
        if victim.in_tree() is some(bytes) {
          garble("rescued/{victim.path}", bytes.map(_ => u8(0)))
        }
      }

      asked: List<Victim> = if again is some(scope) { on_record(scope) } else { [] }
      for victim in asked {
        waiting.add(victim)
        if grows_by is some(more) {
          write_file("drive/{victim.path}", pattern(victim.size + more))
        }
      }

      before = Victim.all.map(victim => victim.in_tree())
      write_limits(limits)
      code = visit.run("--limits limits {again.map(scope => "--again {scope.pattern}") else ""}")
      expect (code == 2) == (again is not none and asked.is_empty())
      if code == 2 { continue }

      map = run_command("map to").stdout
      for i, victim in Victim.all {
        is_fresh = victim.in_tree() == victim.on_drive()
        tries = latest_attempts().filter(((_, path)) => path == victim.path)
        expect tries.all(((round, _)) => round <= tries_by_hand(victim.path, limits, visit.tries))
        expect is_fresh or victim.in_tree() == before[i]
        if not waiting.has(victim) {
          expect before[i] is none or (tries.is_empty() and not is_fresh)
        } else if section_in(map, victim.path) is none {
          expect is_fresh
          _ = waiting.swap_remove(victim)
        }
      }

      expect code != 0 or waiting.is_empty()
    }

    _ = checked_forecast("")
    write_file("faults", "")
    expect run_rescue("--tries 5").exit_code == 0 and names_in("to/incomplete").is_empty()
    for victim in waiting { expect victim.in_tree() == victim.on_drive() }
  })
}
