// Which row is picked in the list of sessions and gaps, and what h does to that.
//
// Each press of h in the list should add half an hour, so h picks the break that it leaves. If it
// leaves none, the picked row is all research, and one press too many would cut that to half an
// hour. So h is blocked on that row, until the user picks a row or presses another key.
import ./answers { Assignment }
import ./diary { Gap, Place }

pub type ListCursor {
  // A place in time stays put as rows come and go. With none, the newest row is picked.
  pub readonly place: Place? = none,
  // The research that the last key gave, if that was an h which left no break.
  just_researched: Assignment? = none,
}

pub fn ListCursor.new() -> ListCursor { ListCursor {} }

pub fn ListCursor.pick(edit self, place: Place) { self = ListCursor { place } }

// Takes the parts that h has just saved.
pub fn ListCursor.follow_half_hour(edit self, parts: [Assignment]) {
  if parts is [_, rest] {
    @place = Place { from: rest.from, is_gap: true }
  } else {
    @just_researched = parts[0]
  }
}

pub fn ListCursor.follow_other_key(edit self) { @just_researched = none }

pub fn ListCursor.blocks_half_hour(self, gap: Gap) -> Bool {
  @just_researched is some(research) and research.from < gap.until and gap.from < research.until
}
