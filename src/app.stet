// What the screen works from, and what the keys do to it.
import ./books { Books, MaxPause }
import ./desk { Desk }

pub data App {
  max_pause: MaxPause,
  // The time of the last refresh.
  now: Moment,
  desk: Desk = Desk.new(),
  books: Frozen<Books> = Frozen.of(Books {}),
  selected_job: Size = 0,
}

// Catches up with the files and the clock.
pub fn App.refresh(edit self, folder: Path) {
  has_changed = @desk.refresh(folder)

  // The clock is read after the files, so that a line that's just been added isn't in the future.
  now = Clock.now()
  has_expired = now < @now or (@books.expires is some(expiry) and now >= expiry)
  @now = now
  if has_changed or has_expired {
    @books = Frozen.of(Books.of(@desk.shelf.jobs, @desk.log.confirmations, @max_pause, now))
  }
}

pub fn App.problems(self) -> List<Text> { @desk.problems() + @books.problems }
