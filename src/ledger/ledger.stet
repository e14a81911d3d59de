// Keeps the events in a write-ahead log. Each record of the log is a batch of events that were
// synced together, so a crash keeps all of a batch or none of it.
//
// The log is the history itself, so it never gets a checkpoint.
pub module

import bytes
import error
import server/wal
import /src/ports/events { Event }
import /src/ports/rack { Rack }

const log_name = "events"

// A ledger that's open for writing. Only `open` makes one, so it has always been settled first.
pub unique type Ledger {
  log: wal.BlockingLog,
  pub readonly rack: Rack,
  pub readonly unsynced: List<Event>,
}

// Replays the ledger in `folder`, creating it if needed, and closes the breaks that were left open.
// Those closings are on disk when it returns. It fails if another process has the ledger open.
pub fn open(folder: Path) -> Ledger {
  claim if succeeds { result.rack.is_settled() and result.unsynced.is_empty() }

  var rack = Rack.new()
  log = wal.open_blocking(folder, log_name, batch => replay_batch(edit rack, batch, _ => {}))
  if not log.is_ok() {
    fail error.other("the disk has no room to recover the ledger")
  }

  closings = rack.settle(Clock.now())
  var ledger = Ledger { log, rack, unsynced: closings }
  ledger.sync()
  ledger
}

// Adds an event, unless its port's rules refuse it. It isn't on disk until `sync`.
pub fn Ledger.add(edit self, event: Event) {
  claim if succeeds {
    @unsynced == old @unsynced + [event] and @rack.history == old @rack.history + [event]
  } else {
    @unsynced == old @unsynced and identical(@rack, old @rack)
  }

  @rack.record(event)
  @unsynced.push(event)
}

// Writes the events that were added, and returns once they're on disk.
pub fn Ledger.sync(edit self) {
  claim identical(@rack, old @rack)
  claim if succeeds { @unsynced.is_empty() } else { @unsynced == old @unsynced }

  // Events only stop being unsynced once the log has confirmed those very events.
  claim if succeeds and not (old @unsynced).is_empty() {
    any wal.BlockingLog.append(_, batch) returned _ {
      bytes.try_decode<List<Event>>(batch) == old @unsynced
    }
  }

  claim wal.BlockingLog.append.calls.size <= 1

  if @unsynced.is_empty() { return }
  @log.append(bytes.encode(@unsynced))
  @unsynced.clear()
}

// Passes each event to `visit`, in the order that they were recorded, and returns the ports' state.
// It changes nothing, so it can run beside a collector.
pub fn read(folder: Path, visit: fn(Event)) -> Rack {
  var rack = Rack.new()
  wal.read(folder, log_name, batch => replay_batch(edit rack, batch, visit))
  rack
}

// Replay goes through the same rules as new events. Returns false if the batch can't be read or
// breaks a rule, which the log then reports as damage.
fn replay_batch(edit rack: Rack, batch: [u8], visit: fn(Event)) -> Bool {
  claim if result {
    bytes.try_decode<List<Event>>(batch) is some(events)
      and rack.history == old rack.history + events
  }

  events = bytes.try_decode<List<Event>>(batch) else return false
  for event in events {
    rack.record(event) catch _ { return false }
    visit(event)
  }

  true
}
