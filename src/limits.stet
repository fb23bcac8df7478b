// How many tries each thing gets: a number and a pattern on each line, and `--tries` for the rest.
import ./catalog { Entry }
import ./patterns { BadLine, Line, Pattern, spelled_plainly }

pub type Tries = Int where it >= 1, "has to be at least 1"

data Limit { tries: Int, pattern: Pattern } where tries >= 0

// `text` is the file that it was read from.
pub type Limits { pub readonly text: Text, list: List<Limit>, otherwise: Tries }

pub fn Limits.same_for_all(tries: Tries) -> Limits {
  Limits { text: "", list: [], otherwise: tries }
}

pub fn Limits.parse(text: Str, otherwise: Tries) -> Limits {
  Limits { text, list: patterns.lines_of(text).map(line => read_limit(line)), otherwise }
}

const spaces = ascii_set(" \t")

fn read_limit(line: Line) -> Limit {
  misread = BadLine {
    line_number: line.number,
    reason: "expected a number of tries, spaces and a pattern",
  }

  end = line.text.find_in(spaces) else fail misread
  tries = line.text[..end].parse_digits(10) else fail misread
  Limit { tries, pattern: Pattern.read(line.text[end..].trim_start(), line) }
}

// No line covers the top folder, whose path is empty, although `*` would match that.
fn Limit.covers(self, plain_path: Str) -> Bool {
  not plain_path.is_empty() and @pattern.covers(plain_path)
}

// None of the first `count` lines covers the path.
spec fn Limits.passes(self, count: Int, plain_path: Str) -> Bool {
  every index, limit in @list {
    if index < count { not limit.covers(plain_path) }
  }
}

// The line is the first to cover the path, or comes before that one and could match inside it.
spec fn Limits.has_say(self, index: Int, plain_path: Str, may_be_folder: Bool) -> Bool {
  @list.get(index) is some(limit)
    and @passes(index, plain_path)
    and (limit.covers(plain_path) or (may_be_folder and limit.pattern.may_match_inside(plain_path)))
}

fn Limits.tries_at(self, path: Str, may_be_folder: Bool) -> Int {
  // It's the most that any line with a say gives, and `otherwise` has one if no line covers it.
  spec plain = spelled_plainly(path)
  claim every index, limit in @list {
    if @has_say(index, plain, may_be_folder) { limit.tries <= result }
  }

  claim if @passes(@list.size, plain) { @otherwise <= result }
  claim (@passes(@list.size, plain) and result == @otherwise) or any index, limit in @list {
    @has_say(index, plain, may_be_folder) and result == limit.tries
  }

  if @list.is_empty() { return @otherwise }

  plain_path = spelled_plainly(path)
  var for_inside = 0
  for at, limit in @list {
    invariant @passes(at, plain)
    invariant every index in 0..at {
      if @has_say(index, plain, may_be_folder) { @list[index].tries <= for_inside }
    }

    invariant for_inside == 0 or any index in 0..at {
      @has_say(index, plain, may_be_folder) and for_inside == @list[index].tries
    }

    if limit.covers(plain_path) { return max(limit.tries, for_inside) }
    if may_be_folder and limit.pattern.may_match_inside(plain_path) {
      for_inside = max(for_inside, limit.tries)
    }
  }

  max(@otherwise, for_inside)
}

// The number of rounds that it takes part in, counting those of earlier runs.
pub fn Limits.tries_for(self, entry: Entry) -> Int {
  @tries_at(entry.path, may_be_folder: entry.content is :unknown(true) | :folder(_))
}

// It has work left, and gets no try. `otherwise` has no bearing on that, since it's never 0.
pub fn Limits.leaves_out(self, entry: Entry) -> Bool {
  is_unfinished = match entry.content {
    :unknown(_) | :folder(false) => true
    :file(file) => not file.coverage.is_whole()
    :folder(true) | :link(_) | :special => false
  }

  is_unfinished and @tries_for(entry) == 0
}

// The most tries that anything gets. Every line could match inside the top folder.
pub fn Limits.most(self) -> Int { @tries_at("", may_be_folder: true) }

// The lines that match none of these entries, and so may be mistyped.
pub fn Limits.unmatched(self, entries: [Entry]) -> List<Text> {
  paths = entries.map(entry => entry.path[..]).filter(path => not path.is_empty())
  @list.filter(limit => not limit.pattern.matches_any(paths)).map(limit => limit.pattern.line)
}
