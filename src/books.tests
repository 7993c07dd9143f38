import zone { Zone }
import ./answers { Answer, Answers }
import ./routine { Routine }
import ./samples { log_of, monday, sample_job }

fn books_of(lines: [(Duration, Str, Str)], said: [(Duration, Duration, Answer)] = []) -> Books {
  gaps = said.map(((from, until, answer)) => Assignment {
    from: monday + from,
    until: monday + until,
    answer,
  })

  Books.of([sample_job("a"), sample_job("b")], log_of(lines), gaps, 15m, monday + 100h)
}

fn Books.time_on_a_and_b(self) -> (Duration, Duration) {
  (@account("a").worked, @account("b").worked)
}

fn Books.account(self, name: Str) -> Account {
  @accounts.first_where(account => account.name == name) else panic("there's no such job")
}

test "each job earns the fees of its own sentences, once" {
  books = books_of([(0m, "a", "f1"), (1m, "a", "n1"), (2m, "b", "f1"), (3m, "a", "f1")])
  expect books.account("a").earned == 1.5 and books.account("a").sentences_unconfirmed == 88
  expect books.account("b").earned == 1 and books.problems.is_empty()
}

test "a job or a sentence that isn't known earns nothing, and is reported once" {
  books = books_of([(0m, "a", "x"), (1m, "a", "y"), (2m, "c", "f1"), (3m, "c", "f2")])
  expect books.accounts.all(account => account.earned == 0)
  expect books.problems == [
    "the log confirms sentence x, which isn't in a.csv",
    "the log names c, which isn't one of the jobs",
  ]
}

test "a line from the future waits for its time" {
  books = books_of([(100h, "a", "f1"), (101h, "a", "f2")])
  expect books.account("a").earned == 1 and books.expires == monday + 101h
  expect books.problems[0].contains("ahead of the clock")
}

// Until speeds are learned, a sample job's fresh sentence is taken to need 2 minutes, a near match
// 1 minute, and an exact match or a correction 30 seconds.
test "the time between two sentences goes to the job of the second" {
  books = books_of([(0m, "a", "f1"), (3m, "a", "f2"), (8m, "b", "f1"), (9m, "a", "f3")])
  expect books.account("a").worked == 2m + 3m + 1m and books.account("a").per_hour() == 30
  expect books.account("b").worked == 5m and books.account("b").per_hour() == 12
}

test "confirming again adds time and no fee, so the pay per hour falls" {
  expect books_of([(0m, "a", "f1")]).account("a").per_hour() == 30
  expect books_of([(0m, "a", "f1"), (2m, "a", "f1")]).account("a").per_hour() == 15
}

test "a pause of exactly the limit is work, and after a longer one a sentence gets its usual time" {
  expect books_of([(0m, "a", "f1"), (15m, "b", "n1")]).account("b").worked == 15m
  expect books_of([(0m, "a", "f1"), (15m + 1s, "b", "n1")]).account("b").worked == 1m
  expect books_of([(0m, "a", "f1"), (20h, "a", "f1")]).account("a").worked == 2m + 30s
}

test "time on a job that isn't known doesn't fall to another" {
  books = books_of([(0m, "a", "f1"), (10m, "c", "f1"), (11m, "a", "f2")])
  expect books.account("a").worked == 3m
}

test "sentences that are confirmed together all earn, and all take time" {
  account = books_of([(0m, "a", "n1"), (0m, "a", "n2"), (0m, "a", "n3")]).account("a")
  expect account.earned == 1.5 and account.worked == 3m
  expect books_of([(0m, "a", "e1")]).account("a").per_hour() is none
}

test "a correction teaches no speed, and nor does a session's first sentence" {
  var log = List<Confirmation>()
  for number in 1..=11 {
    log.append(log_of([(2m * number, "a", "f{number}"), (2m * number + 20s, "a", "f{number}")]))
  }

  books = Books.of([sample_job("a"), sample_job("b")], log, [], 15m, monday + 1h)
  expect books.account("a").paces.map(pace => pace.per_word) == [10s, 6s, 3s, 2400ms]
  expect books.account("a").paces.map(pace => pace.source) == [:this_job, :guess, :guess, :guess]
  expect books.account("b").paces.map(pace => pace.source) == [:all_jobs, :guess, :guess, :guess]
}

test "the first sentence after an answered gap teaches no speed" {
  lines = List.filled_by(12, hour => (1h * hour, "a", "f{hour + 1}"))
  said = List.filled_by(11, hour => (1h * hour, 1h * hour + 55m, Answer.rest))
  account = books_of(lines.map(((at, job, id)) => (at, job[..], id[..])), said).account("a")
  expect account.worked == 2m + 11 * 5m
  expect account.paces.all(pace => pace.source is :guess)
}

test "a session's first sentence takes its usual time from its own job's speed, if it has one" {
  var log = List<Confirmation>()
  for number in 0..=10 { log.append(log_of([(1m * number, "a", "f{number + 1}")])) }
  for number in 1..=10 { log.append(log_of([(10m + 5m * number, "b", "f{number}")])) }
  log.append(log_of([(2h, "a", "f30"), (3h, "b", "f30"), (4h, "c", "f30")]))

  books = Books.of(["a", "b", "c"].map(name => sample_job(name)), log, [], 15m, monday + 5h)
  expect books.account("a").worked == 2m + 10 * 1m + 1m
  expect books.account("b").worked == 10 * 5m + 5m
  expect books.account("c").worked == 3m
}

test "a sentence that's confirmed again is rework, which doesn't lengthen the usual day" {
  books = books_of([(0m, "a", "f1"), (10m, "a", "f1"), (11m, "b", "f1")])
  expect books.timeline.spans.map(span => span.activity)
    == [:advancing("a"), :reworking("a"), :advancing("b")]
  expect Routine.learn(books.timeline.spans, Zone.new_utc(), monday + 1h).left_today == 5h - 3m
}

test "it's rework even if the job or the sentence isn't known" {
  (job, id) = each(("archived", "f1"), ("a", "x"))
  books = books_of([(0m, job, id), (1m, job, "y"), (10m, job, id)])
  expect books.timeline.spans.map(span => (span.activity, span.length()))
    == [(:advancing(job), 1m), (:reworking(job), 9m)]
}

test "the wait for a batch isn't rework if any of its lines is a first confirmation" {
  (job, id) = each(("a", "f2"), ("a", "e1"), ("a", "x"), ("archived", "f2"))
  books =
    books_of([(0m, job, "f1"), (5m, job, "f1"), (5m, job, id), (7m, job, id), (7m, job, "f1")])
  expect books.timeline.spans.map(span => (span.activity, span.until - monday))
    == [(:advancing(job), 5m), (:reworking(job), 7m)]
}

test "batches in a log of whole seconds teach no speed" {
  rows = List.filled_by(2000, id => "{id},15,100\n").join("")
  job = Job.parse("a", `{"rate": 0.1}`, "sentence,words,match\n{rows}")

  // Ten batches of 200 exact matches, an hour apart, that are confirmed 50 a second.
  log = List.filled_by(2000, id => Confirmation {
    at: monday + 1h * (id / 200) + 1s * (id % 200 / 50),
    job: "a",
    sentence: "{id}",
  })

  account = Books.of([job], log, [], 15m, monday + 100h).account("a")
  expect account.paces[Int(Kind.exact)].words_per_hour() == 1200
}

// A translator saves after up to seven sentences, each of up to 30 words.
type SentenceWords = Int where 1 <= it <= 30
type Save = List<SentenceWords> where 1 <= it.size <= 7
type SecondsAWord = Int where 2 <= it <= 30

test "steady work shows its true speed and hours, however it's saved" (
  saves: List<Save>,
  seconds_a_word: SecondsAWord,
) {
  // Eleven single sentences come first, so that there's a speed to show.
  var rows = "sentence,words,match\n", log = List<Confirmation>(), at = monday
  for save in List.filled_by(11, _ => Save([10])) + saves {
    at += 1s * seconds_a_word * save.sum()
    for words in save {
      rows.add("{log.size},{words},0\n")
      log.push(Confirmation { at, job: "a", sentence: "{log.size}" })
    }
  }

  // A day later, three more sentences open a session together.
  worked = 2m + (at - log[0].at) + 1s * seconds_a_word * 30
  for id in ["x", "y", "z"] {
    rows.add("{id},10,0\n")
    log.push(Confirmation { at: at + 24h, job: "a", sentence: id })
  }

  account = Books.of([Job.parse("a", `{"rate": 0.1}`, rows)], log, [], 2h, at + 24h).account("a")
  expect account.paces[Int(Kind.fresh)].per_word == 1s * seconds_a_word
  expect account.worked == worked
}

test "only research charges a gap to a job" {
  lines = [(0m, "a", "f1"), (62m, "b", "f1")]
  researched = books_of(lines, [(0m, 60m, :research("b"))])
  expect researched.time_on_a_and_b() == (2m, 62m)
  away = books_of(lines, [(0m, 60m, each(:rest, :other_client))])
  expect away.time_on_a_and_b() == (2m, 2m)
}

test "an answer that's given during a silence covers it only up to then" {
  said = [(0m, 30m, Answer.research("a"))]
  expect books_of([(0m, "a", "f1")], said).account("a").worked == 32m
  expect books_of([(0m, "a", "f1"), (35m, "b", "f1")], said).account("b").worked == 5m
  expect books_of([(0m, "a", "f1"), (20h, "a", "f2")], said).account("a").worked == 34m
}

test "a line that arrives late takes its time out of an answered gap, and the rest stands" {
  books = books_of([(0m, "a", "f1"), (30m, "b", "f1")], [(0m, 60m, :research("a"))])
  expect books.time_on_a_and_b() == (2m + 58m, 2m)
}

test "a line at the end of an answer is inside it only if another answer goes on from there" {
  lines = [(0m, "a", "f1"), (10m, "b", "f1")]
  first = (0m, 10m, Answer.rest)
  expect books_of(lines, [first]).account("b").worked == 0s
  expect books_of(lines, [first, (10m, 1h, :other_client)]).account("b").worked == 10m
}

test "answers count in whatever order they're saved" {
  said = [(2h, 3h, Answer.research("b")), (0m, 1h, Answer.research("a"))]
  expect books_of([(0m, "a", "f1")], said).time_on_a_and_b() == (62m, 1h)
}

test "pay per hour appears at a minute, and 100% only when nothing is left" {
  expect books_of([(0m, "a", "n1")]).account("a").per_hour() == 30
  job = Job.parse("a", `{"rate": 1}`, "sentence,words,match\n1,5,0\n2,0,0\n")
  account = Books.of([job], log_of([(0m, "a", "1")]), [], 15m, monday).account("a")
  expect account.percent_done() == 99 and not account.is_finished()
}

test "an answer from the future waits for its time" {
  books = books_of([(0m, "a", "f1")], [(0m, 101h, :research("a"))])
  expect books.account("a").worked == 2m and books.expires == monday + 101h
  expect books_of([(0m, "a", "f1")], [(0m, 100h, :research("a"))]).account("a").worked == 100h + 2m
}

test "what's left is estimated by kind, and confirming again doesn't shrink it" {
  account = books_of([(0m, "a", "f1"), (1m, "a", "f1"), (2m, "a", "e1")]).account("a")
  expect account.words_unconfirmed == [290, 300, 290] and account.words_unread == 0
  expect account.percent_done() == 2
  expect account.time_left == 29 * 2m + 30 * 1m + 29 * 30s
}

test "jobs queue by their deadlines, then by which was touched last, and finished ones go last" {
  jobs = [
    Job.parse("empty", `{"rate": 1, "due": "2026-01-01"}`, "sentence,words,match\n"),
    sample_job("idle"),
    sample_job("later", "2027-02-01"),
    sample_job("sooner", "2027-01-20"),
    sample_job("touched"),
  ]
  books = Books.of(jobs, log_of([(0m, "touched", "f1")]), [], 15m, monday)
  expect books.accounts.map(each => each.name) == ["sooner", "later", "touched", "idle", "empty"]
}

// A slow model, which goes through the time in ticks of 30 seconds and asks whose each one is. It
// knows only the guessed speeds, so it takes too few lines for any to be learned. model.tests has
// one for long logs.
type Tick = Int where 0 <= it < 200
type Client = a | b
type Id = f1 | f2 | n1 | e1
type Line { at: Tick, job: Client, id: Id }
type Said { from: Tick, until: Tick, research_for: Client? }
type FewLines = List<Line> where it.size < 10

table modeled_sentence(id: Id) -> (Int, Money) {
  :f1 or :f2 => (4, 1)
  :n1        => (2, 0.5)
  :e1        => (1, 0.2)
}

// The ticks that the batch which begins at this line would usually take. `lines` are in order of
// time.
fn modeled_usual(lines: [Line], first: Int) -> Int {
  var ticks = 0
  for index in first..lines.size {
    line = lines[index]
    if line.at != lines[first].at or line.job != lines[first].job { break }
    is_again = lines[..index].any(each => each.job == line.job and each.id == line.id)
    if index == first or not (is_again or line.id is :e1) {
      ticks += if is_again { 1 } else { modeled_sentence(line.id).0 }
    }
  }

  ticks
}

// `lines` are in order of time.
fn modeled_owner(tick: Int, lines: [Line], said: [Said]) -> Client? {
  if lines.find_where(line => line.at > tick) is some(index) {
    next = lines[index]
    is_inside = said.any(each => each.from == next.at)
    signs_of_life = lines[..index].map(line => Int(line.at))
      + said.map(each => Int(each.until)).filter(until => until != next.at or not is_inside)
    var began = next.at - modeled_usual(lines, index)
    if signs_of_life.filter(at => at <= next.at).max() is some(last) and next.at - last <= 30 {
      began = last
    }

    if tick >= began { return next.job }
  }

  (try said.first_where(each => each.from <= tick < each.until)).research_for
}

test "the books agree with a model" (unsorted: FewLines, attempts: List<Said>) {
  var said = List<Said>(), saved = Answers.new()
  for each in attempts {
    overlaps = said.any(other => other.from < each.until and each.from < other.until)
    if each.from >= each.until or overlaps { continue }
    said.push(each)
    answer: Answer = if each.research_for is some(job) { :research(job.name) } else { :rest }
    _ = saved.give(
      monday + 30s * each.from,
      monday + 30s * each.until,
      :mid_silence,
      :whole(answer),
    )
  }

  lines = unsorted.sorted_by(line => line.at)
  log = log_of(lines.map(line => (30s * line.at, line.job.name, line.id.name)))
  books = Books.of([sample_job("a"), sample_job("b")], log, saved.gaps, 15m, monday + 100h)
  for job in Client.all {
    var worked = 0s
    for tick in -30..200 {
      if modeled_owner(tick, lines, said) == job { worked += 30s }
    }

    done = Id.all.filter(id => lines.any(line => line.job == job and line.id == id))

    account = books.account(job.name)
    expect account.worked == worked
    expect account.earned == done.sum(id => modeled_sentence(id).1)
    expect account.time_left == 30s * (30 * (4 + 2 + 1) - done.sum(id => modeled_sentence(id).0))
  }
}
