// What u puts back. half_hour.tests takes back the two parts of an h.
import clock { FakeClock }
import system { FakeDisk }
import ./answers { Answer }
import ./app { App }
import ./diary { Gap }
import ./driver { after_two_gaps, confirm, listed_gaps, saved_gaps }

with Fs, Disk, FileInfo, FileControl = FakeDisk.new(), Clock = FakeClock.new()

fn App.answers_listed(self) -> List<Answer?> {
  @books.diary.filter_map(entry => if entry is :gap(gap) { some(gap.answer) } else { none })
}

test "undo goes back an answer at a time, and only past what was saved" {
  var app = after_two_gaps().app
  [going_on, ended] = app.gaps_to_ask() else panic("there are two gaps")
  expect going_on.until == app.now
  app.answer("desk", ended, :whole(:rest))
  app.answer("desk", going_on, :whole(:other_client))

  Fs.denied = ["desk/gaps.json"]
  app.answer("desk", ended, :whole(:research("lease")))
  app.undo("desk")
  expect app.notice is some(:not_saved(_)) and app.answers_listed() == [:rest, :other_client]

  Fs.denied = []
  app.undo("desk")
  expect app.answers_listed() == [:rest]
  app.undo("desk")
  expect app.answers_listed() == [none] and not app.can_undo()
}

// What gaps.json says about each of these moments.
fn saved_about(moments: [Moment]) -> List<Answer?> {
  gaps = saved_gaps()
  moments.map(at => gaps.first_where(gap => gap.from <= at < gap.until)?.answer)
}

test "undo brings back an answer that was waiting for the clock" {
  var app = after_two_gaps().app
  silence = app.open_gap() else panic("there's a silence")
  app.answer("desk", silence, :whole(:research("menu")))

  // Now the answer ends in the future, so the same silence is asked about again.
  Clock.jump_after(0s, -2m)
  app.refresh("desk")
  app.answer("desk", app.open_gap() else panic("there's a silence"), :whole(:rest))
  app.undo("desk")
  expect saved_about([silence.from]) == [:research("menu")]
}

test "undo leaves what has been said since in another meter" {
  var first = after_two_gaps().app, second = after_two_gaps().app
  gap = first.gaps_to_ask()[1]
  first.answer("desk", gap, :whole(:rest))
  second.answer("desk", gap, :whole(:research("menu")))
  first.undo("desk")
  expect saved_about([gap.from]) == [:research("menu")]
}

type WhichMeter = first | second

type Turn =
  | answer(WhichMeter, pick: u8, is_break: Bool)
  | undo(WhichMeter)
  | set_clock(minutes: i8)
  | confirm(minutes_ago: u8)

// An answer that a meter could take back, with what was said about each moment until then.
data Given { gap: Gap, answer: Answer, before: List<Answer?> }

test "in two meters, undo takes back its own answer and loses no other" (turns: List<Turn>) {
  run_as_written()  // main.tests covers a failing disk.
  var meters = [after_two_gaps().app, after_two_gaps().app], given = [List<Given>(), List<Given>()]
  start = Clock.now()
  moments = List.filled_by(100, index => start - 4h + 5m * index)
  var said = saved_about(moments)
  for turn in turns {
    match turn {
      :answer(which, pick, is_break) => {
        meters[Int(which)].refresh("desk")
        gaps = listed_gaps(meters[Int(which)])
        if gaps.is_empty() { continue }
        gap = gaps[pick % gaps.size]
        answer: Answer = if is_break { :rest } else { :research(which.name) }
        meters[Int(which)].answer("desk", gap, :whole(answer))
        given[Int(which)].push(Given { gap, answer, before: said })
        for index, at in moments {
          if gap.from <= at < gap.until { said[index] = answer }
        }
      }
      :undo(which) => {
        meters[Int(which)].undo("desk")
        last = given[Int(which)].pop() else continue
        for index, at in moments {
          if last.gap.from <= at < last.gap.until and said[index] == last.answer {
            said[index] = last.before[index]
          }
        }
      }
      :set_clock(minutes) => Clock.jump_after(0s, 1m * minutes)
      :confirm(minutes_ago) => { confirm(Clock.now() - 1m * minutes_ago, "lease", 1) }
    }

    expect saved_about(moments) == said
  }
}
