fn summary(contents: [u8]) -> List<Text> {
  WorkLog.parse(contents).confirmations
    .map(each => "{each.at.seconds()}|{each.job}|{each.sentence}")
}

test "a line has a time, a job and a sentence" {
  expect summary("1970-01-01T00:00:05Z lease 17\n") == ["5|lease|17"]
  expect summary("\u{feff}1970-01-01T01:00:05+01:00\tcafé menu \t s2 \r\n") == ["5|café menu|s2"]
}

test "lines are put in order of time, and ties stay as they were written" {
  log = "1970-01-01T00:00:09Z a 2\n1970-01-01T00:00:09Z a 1\n1970-01-01T00:00:03Z b 3\n"
  expect summary(log) == ["3|b|3", "9|a|2", "9|a|1"]
}

test "a line that's still being written doesn't count yet" {
  log = WorkLog.parse("1970-01-01T00:00:05Z lease 1")
  expect log.confirmations.is_empty() and log.problems[0].contains("line break")
}

test "a bad line is reported, and the rest still count" {
  bad = each(
    "lease 1",
    "1970-01-01T00:00:05Z  1",
    "1970-01-01T00:00:05 lease 1",
    "0000-01-01T00:00:00Z lease 1",
    "?",
  )
  log = WorkLog.parse("\n{bad}\n1970-01-01T00:00:05Z lease 1\n")
  expect log.confirmations.size == 1 and log.problems.size == 1
  expect log.problems[0].starts_with("line 2 ")
}

test "a damaged line costs only itself" (damage: List<u8>) {
  contents = concat(["1970-01-01T00:00:05Z ", damage, "\n1970-01-01T00:00:06Z lease 1\n"])
  expect summary(contents).has("6|lease|1")
}

test "a file in the wrong format lists its first lines, and counts the rest" {
  problems = WorkLog.parse("what\n".repeat(1000)).problems
  expect problems.size == 21 and problems[20] == "in all, 1,000 lines of the log can't be read"
}
