import ./events { Job, Outcome }
import ./limits { Tries }
import ./plan { Plan }
import ./priorities { Priorities }
import ./samples { file_of, found, reading, tried }

fn with_a_file(length: Size, later: [Event] = []) -> Catalog {
  var catalog = Catalog.new()
  catalog.apply(found(0, ["a"]))
  catalog.apply(tried(1, :inspect, :inspected(file_of(length))))
  for event in later { catalog.apply(event) }
  catalog
}

fn Catalog.count(self, id: Size, tries: Tries) -> i128 {
  attempts_on(@entries[id], Limits.same_for_all(tries))
}

test "an untried file costs each of its pieces in each round" {
  catalog = with_a_file(3 << 20)
  expect [1, 2, 3, 4].map(tries => catalog.count(1, Tries(tries))) == [3, 51, 819, 1587]
}

test "a skip that ends within a piece costs one more read" {
  catalog = with_a_file(10 << 20, [tried(1, reading(0, 100), :unreadable(:hung))])

  // Three reads skip 1 MiB + 100, 3 MiB + 200 and 3 MiB - 400 bytes.
  expect catalog.count(1, tries: 1) == 3 + 2 + 4 + 3
}

test "a file that wouldn't open costs nothing until it has another try, and then every round" {
  catalog = with_a_file(9, [tried(1, reading(0, 9), :unreachable(:hung), round: 2)])
  expect catalog.count(1, tries: 3) == 0 and catalog.count(1, tries: 4) == 4
}

test "the longest file and the most tries are counted at once" {
  most = Int.max_value()
  expect with_a_file(1 << 56).count(1, most)
    == i128((1 << 36) + (1 << 40)) + i128(1 << 44) * (most - 2)
}

test "the largest count comes first, and then the paths' bytes decide" {
  var catalog = Catalog.new()
  catalog.apply(found(0, [
    "é",
    system.decode_file_name([0x80]),
    "a b",
    "a",
    "Z",
    "-",
    "most",
    "out",
  ]))
  expect lines(catalog, Limits.parse("1000 most\n0 out", 2), 2m).join("\n") == """
    Attempts: 2012. Time if all hang: 67:04:00.
    1000 "."
    1000 "most"
    2 "-"
    2 "Z"
    2 "a"
    2 "a b"
    2 "\\x80"
    2 "é"
    """
}

test "no total is too large" {
  expect lines(with_a_file(1 << 56), Limits.same_for_all(1 << 62), 1000h)[0]
    == "Attempts: 81129638414611293347791291547648. Time if all hang: 81129638414611293347791291547648000:00:00."
}

expect [0, 1, 59_000_000, 59_000_001, 3_599_000_001].map(n => time_words(Integer.from_int(n)))
  == ["0:00:00", "0:00:01", "0:00:59", "0:01:00", "1:00:00"]

fn Plan.note(edit self, job: Job, outcome: Outcome) {
  skip = plan.skip_after(@catalog, job)
  @apply(tried(job.entry, job.task, outcome, job.round))
  if outcome is :unreadable(_) and skip is some(span) { @apply(:skipped(job.entry, span)) }
}

fn failure_of(job: Job) -> Outcome {
  if job.task is :read(_) { :unreadable(:hung) } else { :unreachable(:hung) }
}

// Expects each count to be what the real plan asks for, one failure at a time.
fn expect_exact(catalog: Catalog, limits: Limits) {
  var failing = Plan.new(catalog, Priorities.empty(), limits)
  var made = List.filled(catalog.entries.size, i128(0))
  while failing.next() is some(job) {
    made[job.entry] += 1
    failing.note(job, failure_of(job))
  }

  expect catalog.entries.map(entry => attempts_on(entry, limits)) == made
}

type Few = Int where 0 <= it <= 5
type Luck = works | fails_once | fails_for_a_while | wont_open
data Sample { chunks: u8, odd_bytes: Few, tries: Few }

test "after any earlier run, each count is what a failing run attempts" (
  samples: [Sample; 2],
  earlier: List<Luck>,
  tries: Few,
) {
  var catalog = Catalog.new()
  catalog.apply(found(0, ["0", "1", "name"]))
  for i, sample in samples {
    length = Size(Int(sample.chunks) * (16 << 10) + sample.odd_bytes)
    catalog.apply(tried(i + 1, :inspect, :inspected(file_of(length))))
  }

  var before = Plan.new(catalog, Priorities.empty(), Limits.same_for_all(5))
  for luck in earlier {
    for _ in 0..if luck is :fails_for_a_while { 11 } else { 1 } {
      job = before.next() else break
      before.note(job, match luck {
        :works if job.task is :read(_) => :copied
        :wont_open => :unreachable(:hung)
        else => failure_of(job)
      })
    }
  }

  lines = "{samples[0].tries} /0\n{samples[1].tries} /1"
  expect_exact(before.catalog, Limits.parse(lines, Tries(tries + 1)))
}

data Patch { size: u16, scale: Few, is_recovered: Bool, failures: Few, is_skipped: Bool }

test "however a file's stretches lie, its count is what a failing run attempts" (
  patches: List<Patch>,
  tries: Few,
) {
  var events = List<Event>(), length = 0
  for patch in patches.first_items(8) {
    span = Span { start: Size(length), end: Size(length + 1 + (Int(patch.size) << patch.scale)) }
    length = span.end
    for _ in 0..patch.failures { events.push(tried(1, :read(span), :unreadable(:hung))) }
    if patch.is_skipped { events.push(:skipped(1, span)) }
    if patch.is_recovered { events.push(tried(1, :read(span), :copied)) }
  }

  expect_exact(with_a_file(Size(length), events), Limits.same_for_all(Tries(tries + 2)))
}
