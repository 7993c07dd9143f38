import ./samples { monday }

fn Answers.in_minutes(self) -> List<(Int, Int, Answer)> {
  @gaps.map(gap => ((gap.from - monday) / 1m, (gap.until - monday) / 1m, gap.answer))
}

test "a new answer replaces just the time that it covers" {
  var answers = Answers.new()
  answers.set(monday, monday + 60m, :rest)
  answers.set(monday + 20m, monday + 30m, :research("a"))
  expect answers.in_minutes() == [(0, 20, :rest), (20, 30, :research("a")), (30, 60, :rest)]
  answers.set(monday, monday + 30m, none)
  expect answers.in_minutes() == [(30, 60, :rest)]
}

test "answers read back to the microsecond" {
  var answers = Answers.new()
  answers.set(monday + 1us, monday + 1h, each(:rest, :other_client, :research("café \"menu\"")))
  expect json.decode_saved<Answers>(json.encode(answers)) == answers
}

test "a gap that ends before it begins is refused" {
  saved =
    `{"gaps":[{"from":"2027-01-04T10:00:00Z","until":"2027-01-04T11:00:00Z","answer":"break"}]}`
  expect json.decode_saved<Answers>(saved).in_minutes() == [(60, 120, :rest)]
  expect json.try_decode<Answers>(saved.replace("T11", "T09")) is none
}

test "half an hour of research leaves the rest of its gap as a break, and never outlasts it" {
  research = Answer.research("a")
  var answers = Answers.new()
  answers.give(monday, monday + 31m, :half_hour("a"))
  answers.give(monday + 1h, monday + 90m, :half_hour("a"))
  answers.give(monday + 2h, monday + 140m, :half_hour("a"))
  expect answers.in_minutes()
    == [(0, 30, research), (30, 31, :rest), (60, 90, research), (120, 140, research)]
}

test "half an hour is joined only to its own job's research, and only if that ends where it begins" {
  (said, minutes) = each((Answer.research("b"), 60), (Answer.rest, 60), (Answer.research("a"), 59))
  var answers = Answers.new()
  answers.set(monday, monday + 1m * minutes, said)
  answers.give(monday + 1h, monday + 90m, :half_hour("a"))
  expect answers.in_minutes() == [(0, minutes, said), (60, 90, :research("a"))]
}

test "an answer that was replaced by two parts comes back whole" {
  var answers = Answers.new()
  answers.set(monday, monday + 60m, :other_client)
  given = Reply.half_hour("a").parts(monday, monday + 60m)
  replacement = Replacement { given, replaced: answers.gaps }
  answers.give(monday, monday + 60m, :half_hour("a"))

  // Another meter may have answered some of it since.
  var changed = copy answers
  changed.set(monday + 40m, monday + 50m, :research("b"))
  changed.take_back(replacement)
  expect changed.in_minutes()
    == [(0, 40, :other_client), (40, 50, :research("b")), (50, 60, :other_client)]

  answers.take_back(replacement)
  expect answers.in_minutes() == [(0, 60, :other_client)]
}
