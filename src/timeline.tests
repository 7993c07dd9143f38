import ./samples { monday }

fn span_of(from: Duration, until: Duration, take activity: Activity) -> Span {
  Span { from: monday + from, until: monday + until, activity }
}

fn timeline_of(spans: [Span]) -> Timeline {
  var timeline = Timeline.new()
  for span in spans { timeline.record(span.from, span.until, span.activity) }
  timeline
}

test "time that's already charged can't be charged again" {
  timeline = timeline_of([span_of(0m, 5m, :advancing("a")), span_of(2m, 7m, :reworking("b"))])
  expect timeline.time_by_job() == Map.of_pairs([("a", 5m), ("b", 2m)])
}

test "a hole becomes a gap, and a run of like work becomes one span" {
  timeline = timeline_of([
    span_of(0m, 1m, :advancing("a")),
    span_of(1m, 2m, :advancing("a")),
    span_of(30m, 31m, :advancing("a")),
  ])
  expect timeline.spans == [
    span_of(0m, 2m, :advancing("a")),
    span_of(2m, 30m, :gap(none)),
    span_of(30m, 31m, :advancing("a")),
  ]
}
