// What the screen works from, and what the keys do to it.
import ./desk { Desk }

pub data App { desk: Desk = Desk.new(), selected_job: Size = 0 }

// Catches up with the files.
pub fn App.refresh(edit self, folder: Path) { _ = @desk.refresh(folder) }
