type Offset = Int where 0 <= it <= 12

table Change | status: Status {
  recover    | :recovered
  fail_once  | :missing(Gap { failures: 1 })
  skip       | :missing(Gap { is_skipped: true })
}

fn Coverage.each_byte(self) -> List<Status> {
  @stretches.flat_map(stretch => List.filled(stretch.span.size(), stretch.status))
}

test "matches a list with a status for each byte" (
  length: Offset,
  marks: List<(Offset, Offset, Change)>,
) {
  var coverage = Coverage.new(length), model = List.filled(length, Status.missing(Gap {}))
  for (a, b, change) in marks {
    (start, end) = (min(a, b), max(a, b) + 1)
    is_allowed = end <= length
      and model[start] is not :recovered
      and model[start..end].all(status => status == model[start])
    expect coverage.mark(Span { start, end }, change.status) == is_allowed
    if is_allowed {
      for at in start..end { model[at] = change.status }
    }

    recovered = model.count(status => status is :recovered)
    expect coverage.each_byte() == model
    expect coverage.tally() == Tally { recovered, missing: length - recovered }
    expect coverage.is_whole() == (recovered == length)
    expect coverage.has_any_recovered() == (recovered > 0)
  }
}

test "a file that's read piece by piece ends as one stretch" {
  var coverage = Coverage.new(30)
  for start in [0, 20, 10] {
    expect coverage.mark(Span { start, end: start + 10 }, :recovered)
  }

  expect coverage.stretches == [Stretch { span: Span { start: 0, end: 30 }, status: :recovered }]
}

expect Coverage.new(0).is_whole()
