import ./samples { log_of, monday, sample_job }

fn books_of(lines: [(Duration, Str, Str)]) -> Books {
  Books.of([sample_job("a"), sample_job("b")], log_of(lines), monday + 100h)
}

fn Books.account(self, name: Str) -> Account {
  @accounts.first_where(account => account.name == name) else panic("there's no such job")
}

test "each job earns the fees of its own sentences, once" {
  books = books_of([(0m, "a", "f1"), (1m, "a", "n1"), (2m, "b", "f1"), (3m, "a", "f1")])
  expect books.account("a").earned == 1.5 and books.account("a").sentences_left == 88
  expect books.account("b").earned == 1 and books.problems.is_empty()
}

test "a job or a sentence that isn't known earns nothing, and is reported once" {
  books = books_of([(0m, "a", "x"), (1m, "a", "y"), (2m, "c", "f1"), (3m, "c", "f2")])
  expect books.accounts.all(account => account.earned == 0)
  expect books.problems == [
    "the log confirms sentence x, which isn't in a.csv",
    "the log names c, which isn't one of the jobs",
  ]
}

test "a line from the future waits for its time" {
  books = books_of([(100h, "a", "f1"), (101h, "a", "f2")])
  expect books.account("a").earned == 1 and books.expires == monday + 101h
  expect books.problems[0].contains("ahead of the clock")
}
