// What the screen works from, and what the keys do to it.
import time { Date }
import zone { Zone }
import ./answers { Replacement, Reply }
import ./books { Books, MaxPause }
import ./desk { Desk }
import ./diary { Entry, Gap }
import ./list_cursor { ListCursor }
import ./notice { Notice }
import ./routine { Routine }

pub type Page = jobs | sessions | problems

pub type App {
  max_pause: MaxPause,
  pub readonly zone: Frozen<Zone>,
  // The time of the last refresh.
  pub readonly now: Moment,
  desk: Desk = Desk.new(),
  pub readonly books: Frozen<Books> = Frozen.of(Books {}),
  pub readonly routine: Routine,
  pub readonly finishing_days: List<Date?> = [],  // for each of the books' accounts
  pub page: Page = :jobs,
  // Until the user moves, the job that was last worked on is highlighted.
  selected_job: Text? = none,
  pub cursor: ListCursor = ListCursor.new(),
  // The answers that have been saved in this run, with the newest last.
  undo_history: List<Replacement> = [],
  pub notice: Notice? = none,
}
  // The books never run ahead of the clock, even after that has been set back.
  claim @books.timeline.is_over_by(@now)

pub fn App.new(max_pause: MaxPause, take local: Zone, now: Moment) -> App {
  App { max_pause, routine: Routine.learn([], local, now), zone: Frozen.of(local), now }
}

// Catches up with the files and the clock.
pub fn App.refresh(edit self, folder: Path) {
  has_changed = @desk.refresh(folder)

  // The clock is read after the files, so that a line that's just been added isn't in the future.
  now = Clock.now()
  has_expired = now < @now or (@books.expires is some(expiry) and now >= expiry)
  @now = now
  if has_changed or has_expired {
    @books = Frozen.of(
      Books.of(@desk.shelf.jobs, @desk.log.confirmations, @desk.answers.gaps, @max_pause, now)
    )
  }

  @routine = Routine.learn(@books.timeline.spans, @zone, now)
  @finishing_days = @routine.finishing_days(@books.accounts.map(account => account.time_left))
}

pub fn App.job_row(self) -> Size {
  name = @selected_job else @books.diary.last()?.latest_job()
  @books.accounts.find_where(account => account.name == name) else 0
}

pub fn App.select_job(edit self, row: Size) { @selected_job = @books.accounts[row].name }

pub fn App.problems(self) -> List<Text> { @desk.problems() + @books.problems }

pub fn App.open_gap(self) -> Gap? { diary.open_gap(@books.diary, @max_pause, @now) }

// The rows of sessions and gaps run from the newest to the oldest, and include an open gap.
pub fn App.entry_count(self) -> Size {
  @books.diary.size + if @open_gap() is none { 0 } else { 1 }
}

pub fn App.entry(self, row: Size) -> Entry {
  if row == 0 and @open_gap() is some(gap) { return :gap(gap) }
  @books.diary[@entry_count() - 1 - row]
}

pub fn App.entry_row(self) -> Size {
  place = @cursor.place else return 0
  var newer = @books.diary.count(entry => entry.place() > place)
  if @open_gap() is some(gap) and Entry.gap(gap).place() > place { newer += 1 }
  min(newer, max(@entry_count() - 1, 0))  // The log may have been cut short since.
}

pub fn App.select_entry(edit self, row: Size) { @cursor.pick(@entry(row).place()) }

// The newest is first.
pub fn App.gaps_to_ask(self) -> List<Gap> {
  var gaps = diary.unanswered(@books.diary, @now)
  if @open_gap() is some(gap) { gaps.insert(0, gap) }
  gaps
}

// The gap that a key would answer. Any gap can be picked from the list, even to change its answer.
pub fn App.gap_in_question(self) -> Gap? {
  if @page is not :sessions { return @gaps_to_ask().first() }
  if @entry_count() > 0 and @entry(@entry_row()) is :gap(gap) { gap } else { none }
}

pub fn App.answer(edit self, folder: Path, gap: Gap, reply: Reply) {
  replacement = @desk.save_answer(folder, gap.from, gap.until, gap.start, reply) catch e {
    @notice = :not_saved(e.message)
    return
  }

  @refresh(folder)
  @notice = :saved(replacement.given)
  if @page is :sessions and reply is :half_hour(_) { @cursor.follow_half_hour(replacement.given) }
  @undo_history.push(replacement)
}

pub fn App.can_undo(self) -> Bool { not @undo_history.is_empty() }

pub fn App.undo(edit self, folder: Path) {
  replacement = @undo_history.last() else return
  @desk.take_back_answer(folder, replacement) catch e {
    @notice = :not_saved(e.message)
    return
  }

  @refresh(folder)
  @notice = :taken_back(replacement.given)
  _ = @undo_history.pop()
}
