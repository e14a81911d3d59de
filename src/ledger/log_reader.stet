// Reads the log's batches without changing a file, even beside a collector, and finds any damage.
import backoff
import error
import server/wal
import ./batch_count
import ./damage { Damage }
import ./lone_file

pub const log_name = "events"

// Passes each batch to `replay`, once and in order. A batch that `replay` refuses is damage. It
// fails with the cause :missing if there's no ledger.
//
// A collector that starts meanwhile may trim the log or move it to its other file, which interrupts
// the reading. The next try skips what was replayed. That's safe because every batch but the last
// keeps its place for good, and a try that gets as far as the last one is finished.
pub fn read(folder: Path, replay: fn([u8]) -> Bool) {
  var next_index = 0, retries = backoff.Backoff.new(max_attempts: 10, first_delay: 10ms)
  loop {
    return read_once(folder, (index, batch) => {
      if index < next_index { return true }
      next_index = index + 1
      replay(batch)
    }) catch e {
      if e.cause is :busy and retries.wait() { continue }
      fail e
    }
  }
}

// Whether the log has both of its files, the right checksums and every batch that it confirmed.
// This is quick, since it replays nothing and tries only once. If it's false, `read` has to decide.
pub fn looks_whole(folder: Path) -> Bool {
  confirmed = batch_count.read(folder)
  finding = scan(folder, confirmed, (_, _) => true) catch error.Error { cause: :busy, .. } {
    return false
  }

  finding is :whole
}

fn read_once(folder: Path, replay: fn(Size, [u8]) -> Bool) {
  match scan(folder, batch_count.read(folder), replay) {
    :whole => {}
    :damaged(damage) => fail damage.error()
    :at_most_one_file => read_lone_file(folder, replay)
  }
}

type Finding =
  | whole
  | damaged(Damage)
  | at_most_one_file  // No batch was confirmed either, so it may be that nothing was lost.

// Goes through the log once, and judges it against the `confirmed` count of batches. That has to be
// read first, or a collector could move it past what's found here.
fn scan(folder: Path, confirmed: u64, replay: fn(Size, [u8]) -> Bool) -> Finding {
  var found: Size = 0
  wal.read(folder, log_name, batch => {
    found += 1
    replay(found - 1, batch)
  }) catch e {
    return match e.cause {
      :damaged => :damaged(:bad_batch)
      :missing if confirmed > 0 => :damaged(:missing_file)
      :missing => :at_most_one_file
      else => fail e
    }
  }

  // `replay` has taken all that's left, so nothing but the count can stand in the way.
  if found < confirmed { :damaged(:lost_end(found, confirmed)) } else { :whole }
}

// The file that's left may hold the whole log, or be the spare of a log that's gone. If it has no
// batch, or no file is left, there's no ledger.
fn read_lone_file(folder: Path, replay: fn(Size, [u8]) -> Bool) {
  batches = lone_file.batches(folder, log_name) catch error.Error { cause: :damaged, .. } {
    fail Damage.missing_file.error()
  }

  if batches.is_empty() {
    fail error.new_with_cause(404, "there's no ledger", :missing)
  }

  for index, batch in batches {
    if not replay(index, batch) { fail Damage.bad_batch.error() }
  }
}
