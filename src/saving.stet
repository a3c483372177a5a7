// How the saving of records stands. There are no ports here, so main says how each save went.
import ./ranking
import ./records { Records }
import ./run { Run }
import ./shifts { Shift }

pub type Status =
  | working
  | unwritable             // The game found that as it opened, and hasn't saved a record since.
  | failed(problem: Text)  // This lasts for as long as any shift's record is waiting.

pub type Saving {
  pub readonly status: Status,
  pub readonly unsaved: Records,
  // What each shift's last save left in the file, which may be another game's run.
  pub readonly in_file: Records,
}
  claim every shift: Shift {
    if @unsaved.get(shift) is some(record) { record.is_over() and record.deliveries.size > 0 }
  }

pub fn Saving.new(can_save: Bool) -> Saving {
  status: Status = if can_save { :working } else { :unwritable }
  Saving { status, unsaved: Records(), in_file: Records() }
}

pub fn Saving.add(edit self, take record: Run) {
  proved require record.is_over() and record.deliveries.size > 0

  @unsaved.put(record)
}

// `kept` is the run that the save left in the file.
pub fn Saving.note_saved(edit self, kept: Run) {
  @in_file.put(kept)
  @unsaved.remove(kept.shift)
  if @unsaved.is_empty() or @status is :unwritable { @status = :working }
}

pub fn Saving.note_failed(edit self, problem: Str) { @status = :failed(problem) }

// Whether a save has found a run of the same shift that beats this one.
pub fn Saving.has_found_better(self, attempt: Run) -> Bool {
  @in_file.get(attempt.shift) is some(kept) and ranking.beats(kept.deliveries, attempt.deliveries)
}
