fn ends_when_held(times: [(Millis, Millis)], least: MinHighlight, limit: Millis) -> List<Millis> {
  var spans = times.map(((start, end)) => Span { start, end })
  hold(edit spans, least, limit)
  spans.map(span => span.end)
}

test "only a word that's too short is held" {
  times: List<(Millis, Millis)> = [(0, 0), (400, 599), (800, 1000), (1200, 1401)]
  expect ends_when_held(times, 200, 2000) == [200, 600, 1000, 1401]
  expect ends_when_held(times, 0, 2000) == [0, 599, 1000, 1401]
  expect ends_when_held([], 200, 0) == []
}

test "a hold stops at the next word, or at the limit" {
  expect ends_when_held([(0, 0), (0, 70), (70, 90), (150, 160)], 200, 300) == [0, 70, 150, 300]

  last = span.max_millis
  expect ends_when_held([(last - 9, last - 8)], 10_000, last) == [last]
}
