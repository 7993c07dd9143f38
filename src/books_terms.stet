// The terms that the claims of Books.of use. They're worked out from the jobs, the log and the
// answers, and share no code with the replay.
part of books

// Whether a line or an answer accounts for each moment that these spans give to anything.
spec fn is_justified(
  spans: [Span],
  jobs: [Job],
  lines: [Confirmation],
  said: [Assignment],
  max_pause: Duration,
) -> Bool {
  every at: Moment, activity: Activity {
    if went_to(spans, at, activity) {
      match activity {
        :advancing(job) | :reworking(job) => any index, line in lines {
          line.job == job
            and is_wait_for(lines, index, at)
            and line.at - at <= max_pause
            and rework_fits_log(activity is :reworking(_), jobs, lines, index)
        }
        :gap(some(answer)) => says(said, at, answer)
        :gap(none) => true
      }
    }
  }
}

// The wait for a first confirmation, or for a batch that has one, isn't rework. Any other wait is,
// unless it could be for a step.
spec fn rework_fits_log(is_rework: Bool, jobs: [Job], lines: [Confirmation], index: Int) -> Bool {
  opaque
  has_first = any other, line in lines {
    (other == index or batch.has_line(lines, index, other))
      and not is_confirmed(lines[..index], line.job, line.sentence)
  }

  could_be_step = batch.has_line(lines, index, index) and any job in jobs {
    job.name == lines[index].job
      and job.terms.revise
      and every id, _ in job.sentences { is_confirmed(lines[..index], job.name, id) }
  }

  if is_rework { not has_first } else { has_first or could_be_step }
}

// Whether each moment of an answered gap, up to `end`, went to that answer or to work.
spec fn stands(spans: [Span], said: Assignment, end: Moment) -> Bool {
  every at: Moment {
    if said.from <= at < min(said.until, end) {
      went_to(spans, at, :gap(said.answer)) or any job: Text {
        went_to(spans, at, :advancing(job)) or went_to(spans, at, :reworking(job))
      }
    }
  }
}

// Whether no line's work and no answered gap could have begun before this time.
spec fn is_before_all(
  since: Moment,
  lines: [Confirmation],
  said: [Assignment],
  max_pause: Duration,
) -> Bool {
  (every line in lines { line.at - since >= max_pause })
    and every each in said { since <= each.from }
}

// Whether the line at `index` is the first to come after this moment.
spec fn is_wait_for(lines: [Confirmation], index: Int, at: Moment) -> Bool {
  0 <= index < lines.size and at < lines[index].at and (index == 0 or lines[index - 1].at <= at)
}

// Whether each moment of a pause went to the job whose line ends it. If an answered gap ends during
// the pause, this is about the time from then on.
spec fn are_pauses_work(
  spans: [Span],
  lines: [Confirmation],
  said: [Assignment],
  max_pause: Duration,
) -> Bool {
  every index in 1..lines.size {
    every at: Moment {
      (previous, line) = (lines[index - 1], lines[index])
      if previous.at <= at < line.at
          and line.at - previous.at <= max_pause
          and not any each in said { at < each.until <= line.at } {
        is_work_on(spans, at, line.job)
      }
    }
  }
}

spec fn is_work_on(spans: [Span], at: Moment, job: Text) -> Bool {
  went_to(spans, at, :advancing(job)) or went_to(spans, at, :reworking(job))
}

// The microseconds in the pauses that end in one of this job's lines. It leaves out a pause during
// which an answered gap ends, since the user has said what some of that was.
spec fn pauses_for(
  job: Str,
  lines: [Confirmation],
  said: [Assignment],
  max_pause: Duration,
) -> Int {
  if lines.size < 2 { return 0 }
  (previous, line) = (lines[lines.size - 2], lines[lines.size - 1])
  is_pause = line.at - previous.at <= max_pause
    and not any each in said { previous.at < each.until <= line.at }
  earlier = pauses_for(job, lines[..lines.size - 1], said, max_pause)
  if line.job == job and is_pause { earlier + (line.at - previous.at).micros() } else { earlier }
}

spec fn is_confirmed(lines: [Confirmation], job: Str, id: Str) -> Bool {
  any line in lines { line.job == job and line.sentence == id }
}

// Adds up something about each of the job's sentences that none of these lines confirms.
spec fn sum_left(job: Job, lines: [Confirmation], amount: fn(Sentence) -> Int) -> Int {
  job.sentences.entry_list()
    .sum(each => if is_confirmed(lines, job.name, each.key) { 0 } else { amount(each.value) })
}

spec fn is_account_of(account: Account, job: Job, lines: [Confirmation]) -> Bool {
  account.name == job.name
    and account.fee == job.fee
    and 0 <= account.earned <= job.fee
    and account.earned.units == job.fee.units - sum_left(job, lines, each => each.fee.units)
    and account.sentences_unconfirmed == sum_left(job, lines, _ => 1)
    and (every kind: Kind {
      kind is :revision
        or account.words_unconfirmed[Int(kind)]
          == sum_left(job, lines, each => words_of(kind, each))
    })
    and has_unread_of(account, job)
    // A Duration ends at 36,000 years.
    and account.time_left.micros() == min(
      sum_left(job, lines, each => time_for(each, account.paces)) + time_to_read(account),
      1 << 60,
    )
}

// The unread sentences are the last in the job's list: all of them while any is unconfirmed, and
// none if it has no pass. The unread words are theirs.
spec fn has_unread_of(account: Account, job: Job) -> Bool {
  (all, unread) = (job.sentences.values(), account.sentences_unread)
  0 <= unread <= all.size
    and (if job.terms.revise {
      account.sentences_unconfirmed == 0 or unread == all.size
    } else {
      unread == 0
    })
    and account.words_unread == all[all.size - unread..].sum(each => each.words)
}

spec fn time_to_read(account: Account) -> Int {
  account.paces[Int(Kind.revision)].per_word.micros() * account.words_unread
}

spec fn words_of(kind: Kind, sentence: Sentence) -> Int {
  if sentence.kind == kind { sentence.words } else { 0 }
}

spec fn time_for(sentence: Sentence, paces: [Pace; 4]) -> Int {
  paces[Int(sentence.kind)].per_word.micros() * sentence.words
}
