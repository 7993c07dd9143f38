// What the screen says for a while after an answer or an undo.
import zone { Zone }
import ./answers { Assignment }
import ./wording

pub type Notice = saved(List<Assignment>) | taken_back(List<Assignment>) | not_saved(reason: Text)

// Returns its words, in pieces that can each have a line in a narrow window.
pub fn Notice.phrases(self, local: Zone) -> List<Text> {
  match self {
    :saved(parts) => describe("Saved", parts, local)
    :taken_back(parts) => describe("Taken back", parts, local)
    :not_saved(reason) => ["Not saved: {reason}"]
  }
}

fn describe(outcome: Str, parts: [Assignment], local: Zone) -> List<Text> {
  first = parts[0]
  if parts.get(1) is some(second) {
    start = wording.moment(local, first.from)
    ["{outcome}: {by_length(first)}", "and {by_length(second)}, from {start}"]
  } else {
    ["{outcome}: {wording.period(local, first.from, first.until)}, {wording.answer(first.answer)}"]
  }
}

fn by_length(part: Assignment) -> Text {
  "{wording.length(part.until - part.from)} {wording.answer(part.answer)}"
}
