// Compares the meter with a slow model of NOTES.md, on weeks of made-up work. The work goes through
// the files, and the model uses none of the program's rules.
import clock { FakeClock }
import io
import random { Rng }
import system { FakeDisk }
import time { Date }
import zone
import ./answers { Answer, Assignment, GapStart }
import ./app { App }
import ./desk { Desk }
import ./driver { set_clock, start_meter }
import ./job { Kind, Money }
import ./samples { monday }
import ./speeds { Pace, Source }
import ./work_log { Confirmation }

with Fs, Disk, FileInfo, FileControl = FakeDisk.new(), Clock = FakeClock.new()

// A sentence's id is its position.
data Row { words: Int, similarity: Int }
data Order { name: Text, due: Date?, rows: List<Row>, has_pass: Bool = false }

data World {
  orders: List<Order>,
  log: List<Confirmation>,
  said: List<Assignment>,
  max_pause: Duration,
  now: Moment,
}

fn pick<T: Copy>(edit rng: Rng, choices: [T]) -> T { choices[rng.below(choices.size)] }

fn made_up_order(edit rng: Rng, name: Str, sizes: [Size]) -> Order {
  due = pick(edit rng, [none, time.date(monday + 24h * 9), time.date(monday + 24h * 30)])
  rows = List.filled_by(pick(edit rng, sizes), _ => Row {
    words: pick(edit rng, [0, 1, 7, 7, 40, 2000]),
    similarity: pick(edit rng, [0, 74, 75, 99, 100]),
  })

  Order { name, due, rows }
}

// The waits are often on either side of a limit. Job z isn't known, and nor is sentence 99.
// Of every four lines, `batched` are made to follow the one before in a batch. Others may by
// chance. Each job has one of these `sizes`.
fn made_up_world(
  seed: u64,
  line_count: Int,
  batched: Int = 0,
  sizes: [Size] = [2, 20, 60],
) -> World {
  var rng = random.new(seed)
  orders = ["a", "b", "c"].map(name => made_up_order(edit rng, name, sizes))
  max_pause = pick(edit rng, [1s, 3m, 15m, 15m, 2h, 12h])
  pauses = [0s, 1s, 1001ms, 20s, 3m, 10m, max_pause]
  silences = [max_pause + 1ms, 1h, 20h, 24h, 24h, 72h]

  var log = List<Confirmation>(), said = List<Assignment>(), at = monday
  for _ in 0..line_count {
    var job: Text = pick(edit rng, ["a", "a", "a", "b", "b", "c", "z"])
    if rng.below(4) < batched and log.last() is some(previous) {
      job = previous.job
      at += pick(edit rng, [0s, 0s, 400ms, 1s])
    } else {
      at += if rng.below(7) == 0 { pick(edit rng, silences) } else { pick(edit rng, pauses) }
    }

    size = orders.first_where(order => order.name == job)?.rows.size else 3
    id = if rng.below(20) == 0 { 99 } else { rng.below(size) }
    log.push(Confirmation { at, job, sentence: "{id}" })

    // Later lines may fall inside an answer, as if they had arrived late.
    from = at + pick(edit rng, [0s, 0s, 1m])
    if rng.below(8) == 0 and (said.last()?.until else from) <= from {
      length = pick(edit rng, [20s, 3m, 55m, 1h, 19h])
      answer = pick(edit rng, [Answer.research("a"), :research("c"), :other_client, :rest])
      said.push(Assignment { from, until: from + length, answer, opens_gap: from == at })
      if rng.below(2) == 0 { at = from + length }
    }
  }

  now = at + pick(edit rng, [-30h, -3m, 0s, 1h, 30h])
  World { orders, log, said, max_pause, now }
}

// Gives jobs a and b a pass. Each job's lines go through its list in order, and then through it
// again a few sentences at a time. One line in five is a fix. A fix further on looks like reading
// and soon ends a pass, so job a's are all of earlier sentences.
fn World.read_through(self, seed: u64) -> World {
  var rng = random.new(seed), log = @log
  for order in @orders {
    var next = 0
    for edit line in log {
      if line.job != order.name { continue }
      if rng.below(5) == 0 {
        if order.name == "a" { line.sentence = "{rng.below(next % order.rows.size + 1)}" }
        continue
      }

      line.sentence = "{next % order.rows.size}"
      next += if next < order.rows.size { 1 } else { pick(edit rng, [1, 1, 2, 5]) }
    }
  }

  orders = @orders.map(order => Order { ..order, has_pass: order.name != "c" })
  World { ..self, log, orders }
}

// Makes each long answer what h would give: 30 minutes of research for job a, and then a break. A
// line is dated near the start of each such break. It's late, unless the break was given from it.
fn World.with_half_hours(self, seed: u64) -> World {
  var rng = random.new(seed), said = List<Assignment>(), log = @log
  for each in @said {
    split = each.from + 30m
    if each.until > split {
      at = split + pick(edit rng, [0s, 1m, 10m, 20m])
      opens_gap = at == split and rng.below(2) == 0
      said.push(Assignment { ..each, until: split, answer: :research("a") })
      said.push(Assignment { from: split, until: each.until, answer: :rest, opens_gap })
      log.push(Confirmation { at, job: pick(edit rng, ["b", "z"]), sentence: "{rng.below(3)}" })
    } else {
      said.push(each)
    }
  }

  World { ..self, said, log: log.sorted_by(line => line.at) }
}

fn World.write_files(self) {
  io.make_folders("desk/jobs")
  for order in @orders {
    due = if order.due is some(date) { ", \"due\": \"{date}\"" } else { "" }
    discounts = `[{"from": 100, "off": 20}, {"from": 75, "off": 50}]`
    revise = if order.has_pass { `, "revise": true` } else { "" }
    io.save(
      "desk/jobs/{order.name}.json",
      "\{\"rate\": 0.1, \"discounts\": {discounts}{due}{revise}}",
    )
    var rows = "sentence,words,match\n"
    for id, row in order.rows { rows.add("{id},{row.words},{row.similarity}\n") }
    io.save("desk/jobs/{order.name}.csv", rows)
  }

  io.save("desk/confirmed.log", @log.map(line => "{line.at} {line.job} {line.sentence}\n").join(""))
  var desk = Desk.new()
  for each in @said {
    start: GapStart = if each.opens_gap { :at_line } else { :mid_silence }
    _ = desk.save_answer("desk", each.from, each.until, start, :whole(each.answer))
  }
}

fn Row.kind(self) -> Kind {
  if @similarity == 100 { :exact } else if @similarity >= 75 { :near } else { :fresh }
}

fn Row.fee(self) -> Money {
  Money.units(@words * [100_000, 50_000, 80_000][Int(@kind())])
}

data Timed { kind: Kind, words: Int, took: Duration }

// The wait for one line, and what that teaches. `marked` has the ids that it newly marks as read.
data Stint {
  job: Text,
  from: Moment,
  until: Moment,
  is_progress: Bool,
  timed: List<Timed>,
  marked: List<Int>,
}

fn timings(stints: [Stint], kind: Kind) -> List<Timed> {
  stints.flat_map(stint => stint.timed.filter(each => each.kind == kind))
}

fn modeled_pace(stints: [Stint], job: Str, kind: Kind) -> Pace {
  own = timings(stints.filter(stint => stint.job == job), kind)
  for (known, source) in [(own, Source.this_job), (timings(stints, kind), Source.all_jobs)] {
    if known.size < 10 { continue }
    latest = known.last_items(200)
    took = 1us * latest.sum(each => each.took.micros())
    return Pace { per_word: took / latest.sum(each => each.words), source }
  }

  Pace { per_word: [12s, 6s, 3s, 2400ms][Int(kind)], source: :guess }
}

fn World.lines_so_far(self) -> List<Confirmation> { @log.filter(line => line.at <= @now) }

fn World.answers_so_far(self) -> List<Assignment> { @said.filter(each => each.until <= @now) }

fn World.row(self, line: Confirmation) -> Row? {
  order = try @orders.first_where(each => each.name == line.job)
  order.rows.get(try line.sentence.to_int())
}

fn is_new(lines: [Confirmation], index: Int) -> Bool {
  line = lines[index]
  not lines[..index].any(each => each.job == line.job and each.sentence == line.sentence)
}

fn is_saved_with(previous: Confirmation?, line: Confirmation) -> Bool {
  previous is some(other) and other.job == line.job and line.at - other.at <= 1s
}

// The index of each line in the batch that this line begins, if it does.
fn batch_from(lines: [Confirmation], first: Int) -> List<Int> {
  var batch = List<Int>()
  for index in first..lines.size {
    if is_saved_with(lines[..index].last(), lines[index]) != (index > first) { break }
    batch.push(index)
  }

  batch
}

// The kind and the words of each worked sentence in the batch that this line begins, if it does.
// A correction has no kind.
fn World.worked(self, lines: [Confirmation], first: Int) -> List<(Kind?, Int)> {
  var worked = List<(Kind?, Int)>()
  for index in batch_from(lines, first) {
    row = @row(lines[index]) else continue
    if index == first or (is_new(lines, index) and row.similarity < 100) {
      worked.push((if is_new(lines, index) { row.kind() } else { none }, row.words))
    }
  }

  worked
}

// The time of the first line of the batch that left none of the job's sentences unconfirmed.
fn draft_end(order: Order, lines: [Confirmation]) -> Moment? {
  var last = 0
  for id in 0..order.rows.size {
    sentence = "{id}"
    last =
      max(last, try lines.find_where(line => line.job == order.name and line.sentence == sentence))
  }

  while is_saved_with(lines[..last].last(), lines[last]) { last -= 1 }
  lines[last].at
}

// The ids that are newly marked as read by the batch that this line begins, and their words.
fn World.step(self, lines: [Confirmation], first: Int, earlier: [Stint]) -> (List<Int>, Int)? {
  order = try @orders.first_where(each => each.name == lines[first].job and each.has_pass)
  drafted = try draft_end(order, lines[..first])
  steps = earlier.filter(stint => stint.job == order.name and not stint.marked.is_empty())
  confirmed = batch_from(lines, first).map(index => lines[index].sentence)
  if steps.is_empty() and not confirmed.has("0") { return none }

  elapsed = lines[first].at - (steps.last()?.until else drafted)
  var unread = List.filled_by(order.rows.size, id => Int(id))
  unread.retain(id => not steps.any(step => step.marked.has(id)))
  while unread.last() is some(furthest) {
    words = unread.sum(id => order.rows[id].words)
    is_within_reach = unread.size == 1 or words * 1m.micros() <= 200 * elapsed.micros()
    if is_within_reach and confirmed.has("{furthest}") { return (unread, words) }
    _ = unread.pop()
  }

  none
}

fn World.stints(self) -> List<Stint> {
  lines = @lines_so_far()
  var stints = List<Stint>()
  for index, line in lines {
    step = @step(lines, index, stints)
    worked: List<(Kind?, Int)> = if step is some((_, words)) {
      [(:revision, words)]
    } else {
      @worked(lines, index)
    }

    usual = worked.map(((kind, words)) => {
      modeled_pace(stints, line.job, kind else :exact).per_word.micros() * words
    })

    previous = lines[..index].last()?.at
    is_inside = @answers_so_far().any(each => each.from == line.at and not each.opens_gap)
    signs_of_life = @said
        .map(each => each.until)
        .filter(until => until < line.at or (until == line.at and not is_inside))
      + lines[..index].last_items(1).map(each => each.at)
    is_instant = usual.sum() == 0 and line.at - (previous else line.at) > @max_pause
    from = if signs_of_life.max() is some(last)
        and line.at - last <= @max_pause
        and not (is_instant and @answers_so_far().any(each => each.from == last)) {
      last
    } else {
      line.at - min(1us * usual.sum(), @max_pause)
    }

    var timed = List<Timed>()
    for place, (kind, words) in worked {
      if previous != from or words == 0 { continue }
      took = 1us * Int(i128((line.at - from).micros()) * usual[place] / usual.sum())
      if took > 1s and kind is some(taught) { timed.push(Timed { kind: taught, words, took }) }
    }

    stints.push(Stint {
      job: line.job,
      from,
      until: line.at,
      is_progress: step is not none
        or is_new(lines, index)
        or batch_from(lines, index).any(each => is_new(lines, each)),
      timed,
      marked: if step is some((ids, _)) { ids } else { [] },
    })
  }

  stints
}

// An answer stands for as much of its time as no line took.
fn World.time_said(self, stints: [Stint], answer: Answer) -> Duration {
  var total = 0s
  for each in @answers_so_far().filter(each => each.answer == answer) {
    total += each.until - each.from - time_within(stints, each.from, each.until)
  }

  total
}

fn time_within(stints: [Stint], from: Moment, until: Moment) -> Duration {
  var total = 0s
  for stint in stints {
    total += max(min(stint.until, until) - max(stint.from, from), 0s)
  }

  total
}

fn World.rows_left(self, order: Order) -> List<Row> {
  done = Set.of(@lines_so_far().filter(line => line.job == order.name).map(line => line.sentence))
  var left = List<Row>()
  for id, row in order.rows {
    if not done.has("{id}") { left.push(row) }
  }

  left
}

fn rows_unread(stints: [Stint], order: Order) -> List<Row> {
  marked = stints.filter(stint => stint.job == order.name).flat_map(stint => stint.marked)
  var unread = List<Row>()
  for id, row in order.rows {
    if order.has_pass and not marked.has(id) { unread.push(row) }
  }

  unread
}

fn World.is_done(self, stints: [Stint], order: Order) -> Bool {
  @rows_left(order).is_empty() and rows_unread(stints, order).is_empty()
}

fn World.time_left(self, stints: [Stint], order: Order) -> Duration {
  paces = Kind.all.map(kind => modeled_pace(stints, order.name, kind))
  var total = 0s
  for row in @rows_left(order) { total += paces[Int(row.kind())].per_word * row.words }
  for row in rows_unread(stints, order) { total += paces[Int(Kind.revision)].per_word * row.words }
  total
}

// The meter runs in a zone that's 13 hours ahead, so its days aren't those of UTC.
fn local_date(at: Moment) -> Date { time.date(at + 13h) }

fn midnight_before(date: Date) -> Moment { date.start_of_day() - 13h }

fn day_after(date: Date) -> Date { time.date(date.start_of_day() + 24h) }

// `weekdays` begin with Monday.
data Week { day: Duration, weekdays: List<Bool>, left_today: Duration }

fn World.week(self, stints: [Stint]) -> Week {
  counted = stints.filter(stint => stint.is_progress)
  today = local_date(@now)
  var days = List<(Date, Duration)>(), date = local_date(monday - 24h)
  while date < today {
    worked = time_within(counted, midnight_before(date), midnight_before(day_after(date)))
    if worked >= 15m { days.push((date, worked)) }
    date = day_after(date)
  }

  recent = days.last_items(20)
  var middle = recent.map(each => each.1).sorted()
  while middle.size > 2 { middle = copy middle[1..middle.size - 1] }
  day = if recent.size < 3 { 5h } else { middle.sum() / middle.size }
  is_short = recent.all(each => time.days_between(recent[0].0, each.0) < 7)
  counts = List.filled_by(7, weekday => if is_short and weekday < 5 {
    1
  } else {
    recent.count(each => each.0.weekday() == weekday + 1)
  })

  weekdays = counts.map(count => counts.all(other => count * 2 >= other))
  done = time_within(counted, midnight_before(today), @now)
  left = min(day - done, midnight_before(day_after(today)) - @now)
  is_day_off = not weekdays[today.weekday() - 1] and done < 15m
  Week { day, weekdays, left_today: if is_day_off { 0s } else { max(left, 0s) } }
}

// The unfinished jobs, in the order that they'll be done.
fn World.queue(self, stints: [Stint]) -> List<Order> {
  @orders.filter(order => not @is_done(stints, order)).sorted_by(order => {
    touched = @lines_so_far().last_where(line => line.job == order.name and @row(line) is not none)
    (order.due is none, order.due?.day_number() else 0, -(touched?.at.micros() else 0))
  })
}

fn expect_finishing_days(world: World, stints: [Stint], app: App) {
  week = world.week(stints)
  expect app.routine.day == week.day and app.routine.left_today == week.left_today

  var date = local_date(world.now), spare = week.left_today
  for place, order in world.queue(stints) {
    spare -= world.time_left(stints, order)
    while spare < 0s {
      date = day_after(date)
      if week.weekdays[date.weekday() - 1] { spare += week.day }
    }

    expect app.books.accounts[place].name == order.name
    expect app.finishing_days[place] == date
  }
}

fn expect_agreement(world: World) {
  set_clock(world.now)
  world.write_files()
  local = zone.parse_posix("NZDT-13") else panic("that's a zone")
  (app, stints) = (start_meter(max_pause: world.max_pause, local: local).app, world.stints())
  expect app.now == world.now
  expect app.books.accounts.size == world.orders.size
  for order in world.orders {
    account = app.books.accounts.first_where(each => each.name == order.name) else panic("no job")
    own = stints.filter(stint => stint.job == order.name)
    worked =
      time_within(own, Moment.epoch(), world.now) + world.time_said(stints, :research(order.name))
    left = world.rows_left(order)

    expect account.worked == worked
    expect account.earned == order.rows.sum(row => row.fee()) - left.sum(row => row.fee())
    expect account.is_finished() == world.is_done(stints, order)
    expect account.time_left == world.time_left(stints, order)
    for kind in Kind.all {
      expect account.paces[Int(kind)] == modeled_pace(stints, order.name, kind)
      rows = if kind is :revision {
        rows_unread(stints, order)
      } else {
        left.filter(row => row.kind() == kind)
      }

      expect account.words_needing(kind) == rows.sum(row => row.words)
    }
  }

  for answer in [Answer.research("a"), :research("c"), :other_client, :rest] {
    var listed = 0s
    for entry in app.books.diary {
      if entry is :gap(gap) and gap.answer == answer { listed += gap.until - gap.from }
    }

    expect listed == world.time_said(stints, answer)
  }

  times = world.log.map(line => line.at) + world.said.map(each => each.until)
  expect app.books.expires == times.filter(at => at > world.now).min()
  expect_finishing_days(world, stints, app)
}

test "the meter agrees with the model" (seed: u64, line_count: u8) {
  run_as_written()  // main.tests covers a failing disk.
  expect_agreement(made_up_world(seed, Int(line_count), batched: Int(seed % 4)))
}

test "it agrees on a log in which every line was saved by itself" (seed: u64, line_count: u8) {
  run_as_written()  // main.tests covers a failing disk.
  world = made_up_world(seed, Int(line_count))
  var log = List<Confirmation>()
  for line in world.log {
    if not is_saved_with(log.last(), line) { log.push(line) }
  }

  expect_agreement(World { ..world, log })
}

test "it agrees when lines fall in and around half hours of research" (seed: u64, line_count: u8) {
  run_as_written()  // main.tests covers a failing disk.
  expect_agreement(made_up_world(seed, Int(line_count)).with_half_hours(seed))
}

test "it still agrees when there are more timings than a speed remembers" {
  world = World { ..made_up_world(each(1, 2, 3), 3500, sizes: [8000]), max_pause: 15m }
  expect timings(world.stints().filter(stint => stint.job == "a"), :fresh).size > 200
  expect_agreement(world)
}

test "it agrees when jobs are read through" (seed: u64, line_count: u8) {
  run_as_written()  // main.tests covers a failing disk.
  expect_agreement(made_up_world(seed, Int(line_count), batched: Int(seed % 4)).read_through(seed))
}

test "it agrees on passes that are long enough to teach a speed" {
  made_up = made_up_world(each(1, 2, 3), 1200, batched: 1, sizes: [150])
  world = World { ..made_up.read_through(1), max_pause: 15m }
  expect timings(world.stints(), :revision).size > 10
  expect_agreement(world)
}
