import ./samples { log_of, sample_job }

test "a batch goes on while its job's lines are a second or less apart" {
  lines = log_of([
    (0s, "a", "f1"),
    (1s, "a", "f2"),
    (2s, "a", "f3"),
    (3001ms, "a", "f4"),
    (3001ms, "b", "f1"),
    (3001ms, "a", "f5"),
  ])

  expect List.filled_by(lines.size, first => begun_by(lines, first).size) == [3, 0, 0, 1, 1, 1]
}

fn ten_words(kind: Kind) -> Worked { Worked { kind, words: 10 } }

test "an unknown sentence isn't worked, and nor is a later repeat or exact match" {
  sentences = sample_job("a").sentences
  batch = log_of(["x", "r1", "f1", "y", "f1", "n1"].map(id => (0s, "a", id)))
  expect worked_sentences(batch, sentences, sentences) == [ten_words(:fresh), ten_words(:near)]
  expect worked_sentences(batch[1..3], sentences, sentences)
    == [ten_words(:exact), ten_words(:fresh)]
}

expect shares(6m, [2m, 0s, 1m]) == [4m, 0s, 2m]
expect shares(6m, [0s, 0s]) == [0s, 0s]

test "the longest sentences at the slowest speed still only share their wait" {
  expect shares(100m, List.filled(100, 12h * 1_000_000)) == List.filled(100, 1m)
}
