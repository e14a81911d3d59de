// The kinds of damage that a ledger is refused for, and the one remedy for each.
import error

pub type Damage =
  | bad_batch  // A batch fails its checksum, can't be read or breaks a rule.
  | missing_file  // One of the log's files is gone, and it isn't known to have been the spare.
  | lost_end(found: Size, confirmed: u64)  // All that's left is sound, but there should be more.

// This replaces the log's own errors for damage, which give no remedy, or one for other programs.
pub fn Damage.error(self) -> error.Error {
  error.new_with_cause(500, "{@description()}. {@remedy()}", :damaged)
}

fn Damage.description(self) -> error.Sentence {
  match self {
    :bad_batch => "the journal is damaged"
    :missing_file => "the ledger is damaged: events.0 or events.1 is missing"
    :lost_end(found, confirmed) =>
      "the ledger is damaged: only {found} of its {confirmed} batches are left"
  }
}

fn Damage.remedy(self) -> error.Sentence {
  match self {
    :bad_batch | :missing_file => "To go on, restore a backup"
    :lost_end(_, _) => "To go on with those, keep a copy of the folder, and remove batches.count"
  }
}
