import ./maps { section_in }
import ./samples { file_of, found, reading, tried }

fn catalog_after(events: [Event]) -> Catalog {
  var catalog = Catalog.new()
  for event in events { catalog.apply(event) }
  catalog
}

fn no_limits() -> Limits { Limits.same_for_all(4) }

fn one_of_each_kind() -> Catalog {
  catalog_after([
    :started("/mnt/old", Moment.epoch()),
    found(0, ["whole", "torn", "dark", "box", "link", "stuck"]),
    tried(0, :list, :listed),
    tried(1, :inspect, :inspected(file_of(5_000))),
    tried(1, reading(0, 5_000), :copied),
    :placed(1),
    tried(2, :inspect, :inspected(file_of(100))),
    tried(2, reading(0, 40), :copied),
    tried(2, reading(40, 50), :unreadable(:hung)),
    tried(3, :inspect, :unreachable(:error("Input/output error"))),
    tried(4, :inspect, :inspected(:folder)),
    :placed(4),
    tried(5, :inspect, :inspected(:link("whole"))),
    tried(6, :inspect, :inspected(file_of(0))),
  ])
}

test "the map accounts for everything that isn't in the rescued tree" {
  catalog = one_of_each_kind()
  expect not Totals.of(catalog.entries, no_limits()).is_complete()
  expect map(catalog, no_limits()) == """
    Rescue of "/mnt/old"
    Files: 2 whole, 1 incomplete. Bytes: 5,040 recovered, 60 missing.
    Not fully explored, so more may be missing: 2.
    Not yet moved to rescued/: 1.
    Links and special files, which aren't copied: 1.

    not fully listed "box"

    not examined "dark"
      last trouble: Input/output error

    link "link"
      to "whole"

    not moved "stuck"
      length 0 = 0 recovered + 0 missing

    incomplete "torn"
      length 100 = 40 recovered + 60 missing
      copy {destination.copy_path("torn")}
      recovered 0..40
      missing 40..50 (1 failure)
      missing 50..100 (not read yet)
      last trouble: no answer in time

    """
}

test "what's unfinished and gets no tries is left out, and nothing else is" {
  expect map(one_of_each_kind(), Limits.parse("0 *", 4)) == """
    Rescue of "/mnt/old"
    Files: 2 whole, 1 incomplete. Bytes: 5,040 recovered, 60 missing.
    Left out: 3.
    Not yet moved to rescued/: 1.
    Links and special files, which aren't copied: 1.

    left out "box"

    left out "dark"
      last trouble: Input/output error

    link "link"
      to "whole"

    not moved "stuck"
      length 0 = 0 recovered + 0 missing

    left out "torn"
      length 100 = 40 recovered + 60 missing
      copy {destination.copy_path("torn")}
      recovered 0..40
      missing 40..50 (1 failure)
      missing 50..100 (not read yet)
      last trouble: no answer in time

    """
}

test "what has only used up its tries isn't left out" {
  expect map(one_of_each_kind(), Limits.parse("0 box\n1 *", 4))
    .contains("missing.\nLeft out: 1.\nNot fully explored, so more may be missing: 1.\n")
}

type Offset = Int where 0 <= it <= 12
type Happening = good_read | failed_read | skip
data Change { is_first_file: Bool, start: Offset, size: Offset, what: Happening }

test "the map gives each byte's fate, whatever has happened" (
  lengths: [Offset; 2],
  changes: List<Change>,
) {
  names = ["b", "a"]
  var catalog = catalog_after([found(0, names)])
  var failures = List<List<Int?>>()  // for each byte of each file, until it's recovered
  for i, length in lengths {
    catalog.apply(tried(i + 1, :inspect, :inspected(file_of(length))))
    failures.push(List.filled(length, some(0)))
  }

  for change in changes {
    i = if change.is_first_file { 0 } else { 1 }
    if lengths[i] == 0 { continue }
    start = change.start % lengths[i]
    end = min(start + 1 + change.size / 3, lengths[i])
    event: Event = match change.what {
      :good_read => tried(i + 1, reading(start, end), :copied)
      :failed_read => tried(i + 1, reading(start, end), :unreadable(:hung))
      :skip => :skipped(i + 1, Span { start, end })
    }

    catalog.apply(event) catch _ { continue }
    for edit count in failures[i][start..end] {
      if change.what is :good_read { count = none }
      if change.what is :failed_read { count = count.map(n => n + 1) }
    }
  }

  text = map(catalog, no_limits())
  for i, name in names {
    section = section_in(text, name) else panic("the map leaves out {name}")
    expect section.ranges.flat_map(each => List.filled(each.end - each.start, each.failures))
      == failures[i]
    is_whole = failures[i].all(count => count is none)
    expect section.heading == if is_whole { "not moved" } else { "incomplete" }
  }

  missing = failures.sum(file => file.count(count => count is not none))
  expect text.contains("Bytes: {lengths.sum() - missing} recovered, {missing} missing.")
}

test "absurd lengths still add up" {
  var events: List<Event> = []
  for id in 1..=200 {
    events.extend([found(0, ["{id}"]), tried(id, :inspect, :inspected(file_of(1 << 56)))])
  }

  expect Totals.of(catalog_after(events).entries, no_limits())
    .headline()
    .ends_with(" 14,411,518,807,585,587,200 missing.")
}

test "an attempt's line says when, what and how it went" {
  catalog = catalog_after([found(0, ["a"])])
  expect history_line(catalog, tried(1, reading(0, 9), :unreadable(:hung), round: 1))
    == `1970-01-01T00:00:00.000Z round 2: read "a" 0..9: no answer in time (5 ms)`
}

expect quoted("São \"x\"\\\n\u{1b}") == `"São \"x\"\\\x0a\x1b"`
expect quoted(system.decode_file_name(['S', 0xe3, 'o'])) == `"S\xe3o"`
