// Which files `run --again` asks for.
import ./catalog { Entry }
import ./events { EntryId }
import ./patterns { Line, Pattern, spelled_plainly }

pub fn read_pattern(text: Str) -> Pattern { Pattern.read(text, Line { number: 1, text }) }

pub fn asks_for(pattern: Pattern, entry: Entry) -> Bool {
  claim if entry.content is :file(_) { result == pattern.covers(spelled_plainly(entry.path)) }

  entry.is_file_on_record() and pattern.covers(spelled_plainly(entry.path))
}

pub fn files_asked_for(pattern: Pattern, entries: [Entry]) -> List<EntryId> {
  claim every id in result { id < entries.size and asks_for(pattern, entries[id]) }
  claim every id, entry in entries {
    if asks_for(pattern, entry) { result.has(id) }
  }

  var ids = List<EntryId>()
  for id, entry in entries {
    if asks_for(pattern, entry) { ids.push(id) }
  }

  ids
}
