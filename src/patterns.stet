// The files in which the user names paths, with a shell pattern on each line.
import glob
import system
import unicode

// `line` is the whole line that it's on, as the user wrote it.
pub type Pattern { pub readonly line: Text, compiled: glob.Pattern }

pub data BadLine { line_number: Int, reason: Text }

pub data Line { number: Int, text: Str }

// Leaves out blank lines and comments.
pub fn lines_of(file: Str) -> List<Line> {
  var lines = List<Line>()
  for index, raw_line in file.trim_prefix("\u{feff}").lines() {
    text = raw_line.trim()
    if not text.is_empty() and not text.starts_with("#") {
      lines.push(Line { number: index + 1, text })
    }
  }

  lines
}

// The same name may be stored in capitals by Windows, or with its accents apart by a Mac.
pub fn spelled_plainly(text: Str) -> Text { unicode.nfc(unicode.lower(text)) }

// `text` is the part of the line that holds the pattern.
pub fn Pattern.read(text: Str, line: Line) -> Pattern {
  options = glob.Options { max_pattern_bytes: system.no_limit }
  compiled = glob.Pattern.read(spelled_plainly(text.trim_suffix("/")), options) catch e {
    fail BadLine { line_number: line.number, reason: "{e}" }
  }

  Pattern { line: line.text, compiled }
}

// A pattern that matches a folder covers all that's below it.
pub fn Pattern.covers(self, plain_path: Str) -> Bool {
  var path = plain_path
  while not @compiled.matches(path) {
    (parent, some(_)) = path.cut_last('/') else return false
    path = parent
  }

  true
}

pub fn Pattern.may_match_inside(self, plain_path: Str) -> Bool {
  @compiled.may_match_inside(plain_path)
}

pub fn Pattern.matches_any(self, paths: [Str]) -> Bool {
  paths.any(path => @compiled.matches(spelled_plainly(path)))
}
