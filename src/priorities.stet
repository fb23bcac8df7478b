// The user's list of what matters most: one pattern on each line, the most important first.
import ./patterns { Pattern, spelled_plainly }

pub type Priorities { list: List<Pattern> = [] }

pub fn Priorities.empty() -> Priorities { Priorities {} }

pub fn Priorities.parse(text: Str) -> Priorities {
  Priorities { list: patterns.lines_of(text).map(line => Pattern.read(line.text, line)) }
}

// Lower ranks are rescued first. Each pattern has two: one for what it covers, and the next for
// folders in which it might find more.
pub fn Priorities.rank(self, path: Str, may_be_folder: Bool) -> Int {
  // It's the first line that wants the path, or else it comes after them all.
  claim 0 <= result <= 2 * @list.size
  claim every index, priority in @list {
    if 2 * index <= result {
      (result == 2 * index) == priority.covers(spelled_plainly(path))
    }
  }

  claim every index, priority in @list {
    if 2 * index < result {
      (result == 2 * index + 1)
        == (may_be_folder and priority.may_match_inside(spelled_plainly(path)))
    }
  }

  if @list.is_empty() { return 0 }

  plain_path = spelled_plainly(path)
  for index, priority in @list {
    if priority.covers(plain_path) { return 2 * index }
    if may_be_folder and priority.may_match_inside(plain_path) { return 2 * index + 1 }
  }

  2 * @list.size
}

// The lines that match none of these paths, and so may be mistyped.
pub fn Priorities.unmatched(self, paths: [Str]) -> List<Text> {
  @list.filter(priority => not priority.matches_any(paths)).map(priority => priority.line)
}
