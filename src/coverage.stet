// What has become of each byte of one file.

// The bytes from `start` up to, but not including, `end`.
pub data Span { start: Size, end: Size } where start < end

pub fn Span.size(self) -> Size { @end - @start }

pub spec fn Span.has(self, at: Int) -> Bool { @start <= at < @end }

// `failures` counts the failed reads that covered a byte. It's `is_skipped` if it was passed over
// since the last of them, because it lay just beyond a failure.
pub data Gap { failures: Size = 0, is_skipped: Bool = false }

pub type Status = recovered | missing(Gap)

pub data Stretch { span: Span, status: Status }

pub type Coverage { pub readonly length: Size, pub readonly stretches: List<Stretch> }
  claim tiles(@stretches, @length)

// The stretches lie end to end from 0 to `length`, so each byte is in exactly one.
spec fn tiles(stretches: [Stretch], length: Int) -> Bool {
  if stretches.size == 0 { return length == 0 }
  stretches[0].span.start == 0
    and stretches[stretches.size - 1].span.end == length
    and every i in 1..stretches.size { stretches[i - 1].span.end == stretches[i].span.start }
}

spec fn gives(stretches: [Stretch], at: Int, status: Status) -> Bool {
  any stretch in stretches { stretch.status == status and stretch.span.has(at) }
}

proof fn none_overlap(stretches: [Stretch], length: Int) {
  require tiles(stretches, length)
  claim every j in 0..stretches.size {
    every i in 0..j { stretches[i].span.end <= stretches[j].span.start }
  }
}

proof fn none_is_left_out(stretches: [Stretch], length: Int, at: Int) {
  require tiles(stretches, length), 0 <= at < length
  claim any stretch in stretches { stretch.span.has(at) }

  last = stretches.size - 1
  if at < stretches[last].span.start {
    none_is_left_out(stretches[..last], stretches[last].span.start, at)
  }
}

// What has become of one byte. Each of the file's bytes has just one status, and no other has any.
pub spec fn Coverage.status_at(self, at: Int) -> Status? {
  opaque

  claim (result is not none) == (0 <= at < @length)
  claim every stretch in @stretches {
    if stretch.span.has(at) { result == stretch.status }
  }

  claim if result is some(status) { gives(@stretches, at, status) }

  none_overlap(@stretches, @length)
  if 0 <= at < @length { none_is_left_out(@stretches, @length, at) }
  @stretches.first_where(stretch => stretch.span.has(at))?.status
}

pub spec fn Coverage.has_recovered(self, at: Int) -> Bool { @status_at(at) is some(:recovered) }

// A file that nobody has tried to read.
pub fn Coverage.new(length: Size) -> Coverage {
  claim result.length == length
  claim every at: Int { not result.has_recovered(at) }
  claim every at in 0..length { result.status_at(at) == :missing(Gap {}) }

  if length == 0 { return Coverage { length, stretches: [] } }
  untried = Stretch { span: Span { start: 0, end: length }, status: :missing(Gap {}) }
  Coverage { length, stretches: [untried] }
}

pub data Tally { recovered: Size, missing: Size }

pub spec fn recovered_size(stretches: [Stretch]) -> Int {
  stretches.sum(each => if each.status is :recovered { each.span.end - each.span.start } else { 0 })
}

pub fn Coverage.tally(self) -> Tally {
  claim result.recovered + result.missing == @length
  claim result.recovered == recovered_size(@stretches)

  var recovered = 0, missing = 0
  for i, stretch in @stretches {
    invariant recovered + missing == if i == 0 { 0 } else { @stretches[i - 1].span.end }

    match stretch.status {
      :recovered => recovered += stretch.span.size()
      :missing(_) => missing += stretch.span.size()
    }
  }

  Tally { recovered, missing }
}

pub fn Coverage.is_whole(self) -> Bool {
  claim result == every at in 0..@length { @has_recovered(at) }

  prove every stretch in @stretches { @status_at(stretch.span.start) == stretch.status }
  @stretches.all(stretch => stretch.status is :recovered)
}

pub fn Coverage.has_any_recovered(self) -> Bool {
  claim result == any at in 0..@length { @has_recovered(at) }

  prove every stretch in @stretches { @status_at(stretch.span.start) == stretch.status }
  @stretches.any(stretch => stretch.status is :recovered)
}

// Whether the whole span is missing, and lies within one stretch.
pub spec fn Coverage.has_gap(self, span: Span) -> Bool {
  any stretch in @stretches {
    stretch.status is :missing(_)
      and stretch.span.start <= span.start
      and span.end <= stretch.span.end
  }
}

fn Coverage.index_around(self, span: Span) -> Size? {
  @stretches.find_where(
    stretch => stretch.span.start <= span.start and span.end <= stretch.span.end
  )
}

// Returns none unless the whole span is missing, and lies within one stretch.
pub fn Coverage.gap_at(self, span: Span) -> Gap? {
  claim (result is not none) == @has_gap(span)
  claim if result is some(gap) {
    every at in span.start..span.end { @status_at(at) == :missing(gap) }
  }

  :missing(gap) = @stretches[try @index_around(span)].status else return none
  gap
}

// Gives a new status to a span that lies within one missing stretch. For any other span it changes
// nothing and returns false.
pub fn Coverage.mark(edit self, span: Span, status: Status) -> Bool {
  claim @length == old @length

  // Exactly the span's bytes get the new status, and only if they were missing.
  claim result == (old self).has_gap(span)
  claim every at: Int {
    @status_at(at) == if result and span.has(at) { status } else { (old self).status_at(at) }
  }

  // A recovered byte stays recovered, and no other becomes so unless it's marked that way.
  claim every at: Int {
    @has_recovered(at)
      == ((old self).has_recovered(at) or (result and status is :recovered and span.has(at)))
  }

  proof none_overlap(@stretches, @length)
  index = @index_around(span) else return false
  around = @stretches[index]
  if around.status is :recovered { return false }

  var at = index
  if span.end < around.span.end { split(edit @stretches, at, span.end) }
  if around.span.start < span.start {
    split(edit @stretches, at, span.start)
    at += 1
  }

  prove tiles(@stretches, @length) and @stretches[at].span == span
  proof none_overlap(@stretches, @length)
  @stretches[at].status = status
  prove every byte: Int {
    every given: Status {
      if gives(@stretches, byte, given) {
        if span.has(byte) { given == status } else { gives(old @stretches, byte, given) }
      }
    }
  }

  if at + 1 < @stretches.size { join_if_alike(edit @stretches, at) }
  if at > 0 { join_if_alike(edit @stretches, at - 1) }
  true
}

fn split(edit stretches: List<Stretch>, index: Size, at: Size) {
  require index < stretches.size and stretches[index].span.start < at < stretches[index].span.end
  claim every byte: Int {
    every status: Status {
      gives(stretches, byte, status) == gives(old stretches, byte, status)
    }
  }

  claim every length: Int {
    if tiles(old stretches, length) { tiles(stretches, length) }
  }

  Stretch { span, status } = stretches[index]
  stretches[index] = Stretch { span: Span { start: span.start, end: at }, status }
  stretches.insert(index + 1, Stretch { span: Span { start: at, end: span.end }, status })
}

// Joins a stretch to the next one, so that a healthy file stays one stretch however long it is.
fn join_if_alike(edit stretches: List<Stretch>, index: Size) {
  require index + 1 < stretches.size
  require stretches[index].span.end == stretches[index + 1].span.start
  claim every byte: Int {
    every status: Status {
      gives(stretches, byte, status) == gives(old stretches, byte, status)
    }
  }

  claim every length: Int {
    if tiles(old stretches, length) { tiles(stretches, length) }
  }

  (first, second) = (stretches[index], stretches[index + 1])
  if first.status != second.status { return }
  stretches[index].span = Span { start: first.span.start, end: second.span.end }
  _ = stretches.remove(index + 1)
}
