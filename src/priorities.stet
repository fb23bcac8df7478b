// The user's list of what matters most: one pattern on each line, the most important first.
import glob
import system
import unicode

data Priority { line: Text, pattern: glob.Pattern }

pub type Priorities { list: List<Priority> = [] }

pub fn Priorities.empty() -> Priorities { Priorities {} }

pub data BadPattern { line_number: Int, reason: Text }

// The same name may be stored in capitals by Windows, or with its accents apart by a Mac.
fn spelled_plainly(text: Str) -> Text { unicode.nfc(unicode.lower(text)) }

pub fn Priorities.parse(text: Str) -> Priorities {
  var list = List<Priority>()
  for index, raw_line in text.trim_prefix("\u{feff}").lines() {
    line = raw_line.trim()
    if line.is_empty() or line.starts_with("#") { continue }

    options = glob.Options { max_pattern_bytes: system.no_limit }
    pattern = glob.Pattern.read(spelled_plainly(line.trim_suffix("/")), options) catch e {
      fail BadPattern { line_number: index + 1, reason: "{e}" }
    }

    list.push(Priority { line, pattern })
  }

  Priorities { list }
}

// A pattern that matches a folder covers all that's below it.
fn Priority.covers(self, plain_path: Str) -> Bool {
  var path = plain_path
  while not @pattern.matches(path) {
    (parent, some(_)) = path.cut_last('/') else return false
    path = parent
  }

  true
}

// Lower ranks are rescued first. Each pattern has two: one for what it covers, and the next for
// folders in which it might find more.
pub fn Priorities.rank(self, path: Str, may_be_folder: Bool) -> Int {
  // It's the first line that wants the path, or else it comes after them all.
  claim 0 <= result <= 2 * @list.size
  claim every index, priority in @list {
    if 2 * index <= result {
      (result == 2 * index) == priority.covers(spelled_plainly(path))
    }
  }

  claim every index, priority in @list {
    if 2 * index < result {
      (result == 2 * index + 1)
        == (may_be_folder and priority.pattern.may_match_inside(spelled_plainly(path)))
    }
  }

  if @list.is_empty() { return 0 }

  plain_path = spelled_plainly(path)
  for index, priority in @list {
    if priority.covers(plain_path) { return 2 * index }
    if may_be_folder and priority.pattern.may_match_inside(plain_path) { return 2 * index + 1 }
  }

  2 * @list.size
}

// The lines that match none of these paths, and so may be mistyped.
pub fn Priorities.unmatched(self, paths: [Str]) -> List<Text> {
  @list
    .filter(priority => not paths.any(path => priority.pattern.matches(spelled_plainly(path))))
    .map(priority => priority.line)
}
