import ./samples { monday }

fn answer_to(from: Duration, until: Duration, take answer: Answer) -> Assignment {
  Assignment { from: monday + from, until: monday + until, answer }
}

fn Answers.in_minutes(self) -> List<(Int, Int, Answer)> {
  @gaps.map(gap => ((gap.from - monday) / 1m, (gap.until - monday) / 1m, gap.answer))
}

test "a new answer replaces just the time that it covers" {
  var answers = Answers.new()
  answers.set(answer_to(0m, 60m, :rest))
  answers.set(answer_to(20m, 30m, :research("a")))
  expect answers.in_minutes() == [(0, 20, :rest), (20, 30, :research("a")), (30, 60, :rest)]
  answers.clear(monday, monday + 30m)
  expect answers.in_minutes() == [(30, 60, :rest)]
}

test "answers read back to the microsecond" {
  var answers = Answers.new()
  answers.set(answer_to(1us, 1h, each(:rest, :other_client, :research("café \"menu\""))))
  expect json.decode_saved<Answers>(json.encode(answers)) == answers
}

test "a gap that ends before it begins is refused" {
  saved =
    `{"gaps":[{"from":"2027-01-04T10:00:00Z","until":"2027-01-04T11:00:00Z","answer":"break"}]}`
  expect json.decode_saved<Answers>(saved).in_minutes() == [(60, 120, :rest)]
  expect json.try_decode<Answers>(saved.replace("T11", "T09")) is none
}

test "half an hour of research leaves the rest of its gap as a break, and never outlasts it" {
  research = Answer.research("a")
  var answers = Answers.new()
  _ = answers.give(monday, monday + 31m, :mid_silence, :half_hour("a"))
  _ = answers.give(monday + 1h, monday + 90m, :mid_silence, :half_hour("a"))
  _ = answers.give(monday + 2h, monday + 140m, :mid_silence, :half_hour("a"))
  expect answers.in_minutes()
    == [(0, 30, research), (30, 31, :rest), (60, 90, research), (120, 140, research)]
}

test "half an hour is joined only to its own job's research, and only if that ends where it begins" {
  (said, minutes) = each((Answer.research("b"), 60), (Answer.rest, 60), (Answer.research("a"), 59))
  var answers = Answers.new()
  answers.set(answer_to(0m, 1m * minutes, said))
  _ = answers.give(monday + 1h, monday + 90m, :mid_silence, :half_hour("a"))
  expect answers.in_minutes() == [(0, minutes, said), (60, 90, :research("a"))]
}

test "an answer that was replaced by two parts comes back whole" {
  var answers = Answers.new()
  answers.set(answer_to(0m, 60m, :other_client))
  replacement = answers.give(monday, monday + 60m, :mid_silence, :half_hour("a"))

  // Another meter may have answered some of it since.
  var changed = copy answers
  changed.set(answer_to(40m, 50m, :research("b")))
  changed.take_back(replacement)
  expect changed.in_minutes()
    == [(0, 40, :other_client), (40, 50, :research("b")), (50, 60, :other_client)]

  answers.take_back(replacement)
  expect answers.in_minutes() == [(0, 60, :other_client)]
}

test "a reply returns what it saved, cut to its own gap" {
  var answers = Answers.new()
  first = answers.give(monday, monday + 2h, :at_line, :half_hour("a"))
  expect first.given == answers.gaps and first.given[0].opens_gap and first.replaced.is_empty()

  second = answers.give(monday + 30m, monday + 2h, :mid_silence, :half_hour("a"))
  expect answers.in_minutes() == [(0, 60, :research("a")), (60, 120, :rest)]
  expect second.given == [answer_to(30m, 1h, :research("a")), answer_to(1h, 2h, :rest)]
  expect second.replaced == [answer_to(30m, 2h, :rest)]
}
