// Facts that the proofs about the books need. Nothing here runs.
part of books

proof fn account_is_right(account: Account, tally: Tally, lines: [Confirmation]) {
  require tally.follows(lines), tally.is_shown_by(account)
  claim is_account_of(account, tally.job, lines)

  sum_of_left(tally, lines, each => each.fee.units)
  sum_of_left(tally, lines, _ => 1)
  prove every kind: Kind {
    account.words_left[Int(kind)] == sum_left(tally.job, lines, each => words_of(kind, each))
  } by {
    sum_of_left(tally, lines, each => words_of(kind, each))
  }

  sum_of_left(tally, lines, each => time_for(each, account.paces))
}

proof fn sum_of_left(tally: Tally, lines: [Confirmation], amount: fn(Sentence) -> Int) {
  require tally.follows(lines)
  claim tally.progress.left.values().sum(amount) == sum_left(tally.job, lines, amount)

  sum_of_kept(
    tally.progress.left.entry_list(),
    tally.job.sentences.entry_list(),
    each => not is_confirmed(lines, tally.job.name, each.key),
    each => amount(each.value),
  )
}

type Listed = MapEntry<Text, Sentence>

// `kept` has the items of `all` that pass a test, in any order.
proof fn sum_of_kept(
  kept: [Listed],
  all: [Listed],
  is_kept: fn(Listed) -> Bool,
  amount: fn(Listed) -> Int,
) {
  require kept.all_distinct(item => item), all.all_distinct(item => item)
  require every item in kept { all.has(item) and is_kept(item) }
  require every item in all { not is_kept(item) or kept.has(item) }
  decreases all.size
  claim kept.sum(amount) == all.sum(item => if is_kept(item) { amount(item) } else { 0 })

  if all.last() is some(last) {
    rest = if kept.find(last) is some(at) { kept.without(at) } else { kept }
    sum_of_kept(rest, all[..all.size - 1], is_kept, amount)
  }
}
