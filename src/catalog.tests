import ./coverage { Tally }
import ./samples { file_of, found, reading, tried }

// Entry 1 is a file of 100 bytes, of which the first 40 are recovered.
fn half_read() -> Catalog {
  var catalog = Catalog.new()
  catalog.apply(found(0, ["a"]))
  catalog.apply(tried(1, :inspect, :inspected(file_of(100))))
  catalog.apply(tried(1, reading(0, 40), :copied))
  catalog
}

fn Catalog.tally(self) -> Tally? { @entries[1].file()?.coverage.tally() }

test "recovered bytes can't be failed, skipped or inspected away" {
  var catalog = half_read()
  event = each(
    tried(1, reading(0, 40), :unreadable(:hung)),
    tried(1, reading(30, 50), :unreadable(:hung)),
    tried(1, :inspect, :inspected(file_of(100))),
    Event.skipped(1, Span { start: 39, end: 41 }),
  )
  expect catalog.apply(event) fails Impossible {}
  expect catalog.tally() == Tally { recovered: 40, missing: 60 }
}

test "a file is only placed once it's whole" {
  var catalog = half_read()
  expect catalog.apply(:placed(1)) fails Impossible {}
  catalog.apply(tried(1, reading(40, 100), :copied))
  catalog.apply(:placed(1))
  expect catalog.entries[1].is_placed
}

test "a file that won't open is held back, and its bytes aren't blamed" {
  var catalog = half_read()
  catalog.apply(tried(1, reading(40, 100), :unreachable(:hung), round: 2))
  expect catalog.entries[1].held_until == 3
  expect catalog.entries[1].gap_at(Span { start: 40, end: 100 }) == Gap {}
}

test "a file whose copy was lost starts over" {
  var catalog = half_read()
  if each(true, false) {
    catalog.apply(:dated(1, Version { length: 100, modified_seconds: 0, modified_nanos: 0 }))
  }

  catalog.apply(:started_over(1))
  leftover = half_read().entries[1].file()?.version
  expect catalog.entries[1] == Entry { path: "a", content: :unknown(false), leftover }
}

test "a file that's asked for again is a name with all its tries, whatever had become of it" {
  var catalog = half_read()
  past: List<Event> = each(
    [],
    [tried(1, reading(40, 100), :unreachable(:changed), round: 3)],
    [tried(1, reading(40, 100), :copied), :placed(1)],
    [:started_over(1)],
  )
  for event in past { catalog.apply(event) }
  for times_asked in 1..=2 {
    catalog.apply(:asked_again(1))
    expect catalog.entries[1] == Entry { path: "a", content: :unknown(false), times_asked }
  }
}

test "only a file can be asked for again, and then it can't turn out to be anything else" {
  var catalog = half_read()
  catalog.apply(found(0, ["b"]))
  for id in [0, 2] { expect catalog.apply(:asked_again(id)) fails Impossible {} }

  catalog.apply(:asked_again(1))
  catalog.apply(tried(1, :inspect, :inspected(file_of(7))))
  catalog.apply(:started_over(1))
  finding = each(Finding.folder, :link("b"), :special)
  expect catalog.apply(tried(1, :inspect, :inspected(finding))) fails Impossible {}
}

test "listing a folder again adds only the new names" {
  var catalog = half_read()
  catalog.apply(found(0, ["b", "a", "b"]))
  catalog.apply(tried(2, :inspect, :inspected(:folder)))
  catalog.apply(found(2, ["a"]))
  expect catalog.entries.map(entry => entry.path) == ["", "a", "b", "b/a"]
  expect catalog.tally() == Tally { recovered: 40, missing: 60 }
}

test "an event about an entry that doesn't exist is refused" {
  var catalog = half_read()
  expect catalog.apply(:placed(2)) fails Impossible {}
}
