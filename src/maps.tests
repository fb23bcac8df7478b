// Reads a map back from its text, as a user would, with none of the code that wrote it.

pub data Range { start: Int, end: Int, failures: Int? }  // It has no failures if it's recovered.

pub data Section {
  heading: Text,
  length: Int = 0,
  copy_path: Text? = none,
  ranges: List<Range> = [],
}

fn number(word: Str) -> Int { word.to_int() else panic("{word} isn't a number") }

fn range(ends: Str, failures: Int?) -> Range {
  (start, end) = ends.cut_text("..")
  Range { start: number(start), end: number(end else panic("{ends} isn't a range")), failures }
}

// Expects a file's ranges to lie end to end, and to add up to the sums above them.
pub fn section_in(map: Str, path: Str) -> Section? {
  lines = map.split_text("\n\n").list().map(part => part.lines()).first_where(part => {
    part[0].ends_with(" \"{path}\"") and not part[0].starts_with("Rescue of")
  }) else return none

  var section = Section { heading: lines[0].cut_text(" \"").0 }, sums = (0, 0)
  for line in lines[1..] {
    match line.words().list() {
      ["length", length, "=", recovered, "recovered", "+", missing, "missing"] => {
        section.length = number(length)
        sums = (number(recovered), number(missing))
      }
      ["copy", name] => section.copy_path = name
      ["recovered", ends] => section.ranges.push(range(ends, none))
      ["missing", ends, "(not", "read", "yet)"] => section.ranges.push(range(ends, 0))
      ["missing", ends, count, "failure)" | "failures)"] =>
        section.ranges.push(range(ends, number(count[1..])))
      ["last", "trouble:", ..] | ["asked", "for", "again,", ..] => {}
      else => panic("the map has an unknown line: {line}")
    }
  }

  var reached = 0, recovered = 0
  for each in section.ranges {
    expect each.start == reached and each.end > each.start
    reached = each.end
    if each.failures is none { recovered += each.end - each.start }
  }

  expect reached == section.length and sums == (recovered, section.length - recovered)
  expect (section.copy_path is not none) == (recovered > 0)
  section
}
