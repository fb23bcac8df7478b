import ./events { Name, Outcome }
import ./limits { Tries }
import ./samples { file_of, found, reading, tried }

const block = 4096

// A file on a pretend drive. It fails to open at first, and its bad blocks never read.
data Sample { path: Text, length: Size, bad_blocks: List<Int> = [], failed_opens: Int = 0 }

data Read { path: Text, span: Span, outcome: Outcome }

fn names_in(folder: Str, files: [Sample]) -> List<Name> {
  prefix = if folder.is_empty() { "" } else { "{folder}/" }
  files.filter_map(file => {
    (text, below) = (try file.path.strip_prefix(prefix)).cut('/')
    Name { text, may_be_folder: below is not none }
  })
}

fn Sample.read(edit self, span: Span) -> Outcome {
  if @failed_opens > 0 {
    @failed_opens -= 1
    return :unreachable(:hung)
  }

  is_bad = @bad_blocks.any(number => span.start <= number * block < span.end)
  if is_bad { :unreadable(:hung) } else { :copied }
}

// Carries out a whole rescue, and returns its reads.
fn Plan.carry_out(edit self, take files: List<Sample>) -> List<Read> {
  var reads = List<Read>()
  while @next() is some(job) {
    path = copy @catalog.entries[job.entry].path
    index = files.find_where(file => file.path == path)
    skip = skip_after(@catalog, job)
    outcome: Outcome = match job.task {
      :list => {
        @apply(:found(job.entry, names_in(path, files)))
        :listed
      }
      :inspect => :inspected(if index is some(i) { file_of(files[i].length) } else { :folder })
      :read(span) => files[index else panic("only files are read")].read(span)
    }

    @apply(tried(job.entry, job.task, outcome, job.round))
    if outcome is :unreadable(_) and skip is some(span) { @apply(:skipped(job.entry, span)) }
    if job.task is :read(span) { reads.push(Read { path, span, outcome }) }
  }

  reads
}

fn plan_with(priorities: Str, limits: Str = "", tries: Tries = 4) -> Plan {
  Plan.new(Catalog.new(), Priorities.parse(priorities), Limits.parse(limits, tries))
}

fn Plan.next_run(self, limits: Str = "", tries: Tries = 4) -> Plan {
  Plan.new(@catalog, @priorities, Limits.parse(limits, tries))
}

fn Plan.missing_blocks(self, path: Str) -> List<Int> {
  entry = @catalog.entries.first_where(each => each.path == path) else panic("it wasn't found")
  file = entry.file() else panic("it isn't a file")
  var blocks = List<Int>()
  for Stretch { span, status } in file.coverage.stretches {
    if status is :missing(_) {
      for at in span.start..span.end by block { blocks.push(at / block) }
    }
  }

  blocks
}

test "important files come first, wherever they are" {
  var plan = plan_with("z/atas\n*.png")
  files = ["a.txt", "m/rua.png", "z/atas/1.odt", "z/b.txt"].map(path => Sample { path, length: 9 })
  expect plan.carry_out(files).map(each => each.path)
    == ["z/atas/1.odt", "m/rua.png", "a.txt", "z/b.txt"]
}

test "the stride doubles through a bad stretch, and the rest is read before going back" {
  var plan = plan_with("", tries: 1)
  bad_blocks = List.filled_by(8, i => 256 * (i + 1))
  reads = plan.carry_out([Sample { path: "a", length: 17 << 20, bad_blocks }])
  expect reads.map(each => each.span.start >> 20)
    == [0, 1, 3, 7, 15, 16, 2, 4, 5, 6, 8, 9, 10, 11, 12, 13, 14]
}

test "one bad block is narrowed down in three rounds, and then retried" {
  var plan = plan_with("")
  reads = plan.carry_out([Sample { path: "a", length: 3 << 20, bad_blocks: [300] }])
  failures = reads.filter(each => each.outcome is not :copied)
  expect failures.map(each => each.span.size()) == [1 << 20, 64 << 10, block, block]
  expect plan.missing_blocks("a") == [300]
  expect plan.carry_out([]).is_empty()
}

test "a file that never opens costs one read for each try" {
  var plan = plan_with("")
  expect plan.carry_out([Sample { path: "a", length: 1 << 40, failed_opens: 99 }]).size == 4
}

test "what has never been read comes first in a later round, by priority, even if it was skipped" {
  var plan = plan_with("/bad\n/skipped\n/name\n/folder", tries: 3)
  paths = ["folder", "name", "skipped", "bad"]
  plan.apply(found(0, paths))
  plan.apply(tried(0, :list, :listed))
  plan.apply(tried(1, :inspect, :inspected(:folder)))
  plan.apply(tried(1, :list, :unreachable(:hung)))
  plan.apply(tried(2, :inspect, :unreachable(:hung)))
  for id in 3..=4 { plan.apply(tried(id, :inspect, :inspected(file_of(20)))) }
  plan.apply(tried(3, reading(0, 10), :unreadable(:hung)))
  plan.apply(:skipped(3, Span { start: 10, end: 20 }))
  plan.apply(tried(3, reading(10, 20), :unreachable(:hung)))
  plan.apply(tried(4, reading(0, 20), :unreadable(:hung)))
  expect plan.next_run(tries: 1).next() is none

  var order = List<Text>()
  while plan.next() is some(job) {
    order.push(plan.catalog.entries[job.entry].path)
    plan.apply(tried(job.entry, job.task, :unreachable(:hung), job.round))
  }

  // In round 3, "bad" has failed to open too, but none of its bytes is untried.
  round: List<Text> = ["skipped", "name", "folder", "bad"]
  expect order == round + round
}

test "what has no tries left holds up nothing else" {
  var plan = plan_with("/out\n/once", limits: "0 out\n1 once\n6 often")
  files = ["out", "once", "often", "plain"].map(path => Sample { path, length: 9, bad_blocks: [0] })
  expect plan.carry_out(files).map(each => each.path).join(" ")
    == "once often plain often plain often plain often plain often often"
}

test "what a later run lets in comes before any retry" {
  var plan = plan_with("/bad", limits: "0 /lixo", tries: 1)
  files = [Sample { path: "bad", length: 9, bad_blocks: [0] }, Sample { path: "lixo/a", length: 9 }]
  expect plan.carry_out(files).map(each => each.path) == ["bad"]

  plan = plan.next_run(tries: 2)
  expect plan.carry_out(files).map(each => each.path) == ["lixo/a", "bad"]
}

type BlockNumber = Int where 0 <= it < 1000
type Length = Int where 0 <= it <= 1000 * block

data Damage { length: Length, bad_blocks: List<BlockNumber>, fails_to_open: Bool, is_deep: Bool }

test "whatever the damage, just the bad blocks are lost, and no retry comes early" (
  damages: List<Damage>,
) {
  var files = List<Sample>()
  for i, damage in damages.first_items(5) {
    bad_blocks = damage.bad_blocks.map(n => Int(n)).filter(n => n * block < damage.length)
    files.push(Sample {
      path: if damage.is_deep { "x/y/{i}" } else { "{i}" },
      length: damage.length,
      bad_blocks: Set.of(bad_blocks).keys().sorted(),
      failed_opens: if damage.fails_to_open { 1 } else { 0 },
    })
  }

  var plan = plan_with("1\nx/y/3")
  reads = plan.carry_out(files)
  for file in files { expect plan.missing_blocks(file.path) == file.bad_blocks }

  for i, each in reads {
    same_bytes = reads[..i].filter(earlier => {
      earlier.path == each.path
        and earlier.span.start < each.span.end
        and each.span.start < earlier.span.end
    })

    expect same_bytes.all(earlier => earlier.outcome is not :copied)
    expect same_bytes.count(earlier => earlier.outcome is :unreadable(_)) < 4
    if not same_bytes.is_empty() {
      expect files.all(file => file.length == 0 or reads[..i].any(one => one.path == file.path))
    }
  }
}
