// Keeps the events in a write-ahead log. Each record of the log is a batch of events that were
// synced together, so a crash keeps all of a batch or none of it.
//
// The log is the history itself, so it never gets a checkpoint.
pub module

import bytes
import error
import server/wal
import /src/ports/events { Event }
import /src/ports/histories {
  is_before_2001, is_far_ahead, is_lawful, may_arrive, spares_later_breaks,
}
import /src/ports/rack { Rack }
import ./batch_count
import ./damage { Damage }
import ./log_reader { log_name }

// Only `sync` adds to the log, and nothing replaces it with a checkpoint.
claim never uses wal.BlockingLog.append except [Ledger.sync]
claim never uses wal.BlockingLog.checkpoint_if_due

// A ledger that's open for writing. Only `open` makes one, so it has always been settled first.
pub unique type Ledger {
  log: wal.BlockingLog,
  count_file: batch_count.CountFile,
  batches: Size,  // how many the log holds
  pub readonly rack: Rack,
  pub readonly unsynced: List<Event>,
  pub readonly synced: ProofOnly<List<Event>>,
}
  // Each event that the rack has counted is in the log or waiting for it, once and in order.
  claim @rack.history == @synced + @unsynced

  // No recovery that's already recorded goes to the log to close a break that began after its time.
  claim every index, event in @unsynced { spares_later_breaks(@synced + @unsynced[..index], event) }

  // No break goes to the log that would have its port down before 2001.
  claim every event in @unsynced { not (event.kind is :line_break and is_before_2001(event.at)) }

// Whether the log has confirmed a batch of just these events, during the call.
pub spec fn was_logged(events: [Event]) -> Bool {
  any wal.BlockingLog.append(_, batch) returned _ {
    bytes.try_decode<List<Event>>(batch) is some(logged) and logged == events
  }
}

// Replays the ledger in `folder`, creating it if needed, and closes the breaks that were left open.
// Those closings are on disk when it returns. It fails if another process has the ledger open.
pub fn open(folder: Path) -> Ledger {
  claim if succeeds { result.rack.is_settled() and result.unsynced.is_empty() }

  // The closings that settled this rack are what the log has confirmed, and it was given nothing
  // else.
  claim if succeeds {
    any Rack.settle(settled, _) returned closings {
      identical(settled, result.rack) and (closings.is_empty() or was_logged(closings))
    }
  }

  claim before wal.BlockingLog.append(_, batch) {
    last Rack.settle returned closings and bytes.try_decode<List<Event>>(batch) == closings
  }

  claim Rack.settle.calls.size <= 1 and wal.BlockingLog.append.calls.size <= 1

  // They're dated by the clock, and only made once it's known what the log holds.
  claim before Rack.settle(_, now) {
    last Clock.now returned now and last wal.BlockingLog.is_ok returned true
  }

  // The check comes first, since opening the log would remove what's left of a damaged end.
  claim before wal.open_blocking(_, _, _) { refuse_if_damaged returned _ }

  // What's settled is the state that the replay left, so a break that was replayed isn't forgotten.
  claim never uses replay_batch except [refuse_if_damaged, replay_for_writing]
  claim before Rack.settle(rack, _) {
    not replay_for_writing called
      or (last replay_for_writing(replayed, _) returned _ and identical(replayed, rack))
  }

  refuse_if_damaged(folder)

  var rack = Rack.new(), batches: Size = 0
  log = wal.open_blocking(folder, log_name, batch => {
    batches += 1
    replay_for_writing(edit rack, batch)
  }) catch error.Error { cause: :damaged, .. } {
    fail Damage.bad_batch.error()
  }

  if not log.is_ok() {
    fail error.other("the disk has no room to recover the ledger")
  }

  spec replayed = rack.history
  closings = rack.settle(Clock.now())
  var ledger = Ledger {
    log,
    count_file: batch_count.open(folder),
    batches,
    rack,
    unsynced: closings,
    synced: proof_only(replayed),
  }

  ledger.sync()
  ledger
}

// The replay that a collector goes on from. It has its own name so that `open`'s claims can tell it
// from the replay in `refuse_if_damaged`, whose rack is thrown away.
fn replay_for_writing(edit rack: Rack, batch: [u8]) -> Bool {
  replay_batch(edit rack, batch, _ => {})
}

// Adds an event, unless its port's rules refuse it. It isn't on disk until `sync`.
pub fn Ledger.add(edit self, event: Event) {
  claim last Clock.now returned now and succeeds == may_arrive(old @rack.history, event, now)
  claim if succeeds {
    @unsynced == old @unsynced + [event] and @rack.history == old @rack.history + [event]
  } else {
    @unsynced == old @unsynced and identical(@rack, old @rack)
  }

  // No report begins or ends down time more than a day after the clock.
  claim if succeeds and event.kind is :line_break | :recovery {
    last Clock.now returned now and not is_far_ahead(event.at, now)
  }

  @rack.admit(event, Clock.now())
  @unsynced.push(event)
}

// Writes the events that were added, and returns once they're on disk.
pub fn Ledger.sync(edit self) {
  claim identical(@rack, old @rack)
  claim if succeeds { @unsynced.is_empty() }

  // After a failure, the events wait to be tried again, unless the log already has them.
  claim if wal.BlockingLog.append returned _ {
    @unsynced.is_empty()
  } else {
    @unsynced == old @unsynced
  }

  // Events only stop being unsynced once the log has confirmed those very events.
  claim if @unsynced != old @unsynced { was_logged(old @unsynced) }
  claim before wal.BlockingLog.append(_, batch) {
    bytes.try_decode<List<Event>>(batch) == old @unsynced
  }

  claim wal.BlockingLog.append.calls.size <= 1

  // A batch is counted once the log has confirmed it, and no sooner.
  claim @batches == old @batches + if wal.BlockingLog.append returned _ { 1 } else { 0 }
  claim before batch_count.CountFile.write(_, count) {
    count == old @batches + if wal.BlockingLog.append returned _ { 1 } else { 0 }
  }

  claim if succeeds { batch_count.CountFile.write(count: @batches) returned _ }

  if not @unsynced.is_empty() {
    @log.append(bytes.encode(@unsynced))
    @synced = proof_only(@synced + @unsynced)
    @unsynced.clear()
    @batches += 1
  }

  @count_file.write(@batches)
}

// Passes each event to `visit`, in the order that they were recorded, and returns the ports' state.
// It changes nothing, so it can run beside a collector. If there's no ledger, it fails with the
// cause :missing. If the log has lost its end, it fails only after it has visited the rest, so call
// `refuse_if_damaged` first if `visit` can't be undone.
pub fn read(folder: Path, visit: fn(Event)) -> Rack {
  claim never uses files except [files.read]

  var rack = Rack.new()
  log_reader.read(folder, batch => replay_batch(edit rack, batch, visit))
  rack
}

// Fails if the log has lost a batch or a file that it needs, or has a wrong checksum. A folder with
// no ledger isn't damaged, so it passes. So may a batch that breaks a rule, which takes a replay to
// find.
pub fn refuse_if_damaged(folder: Path) {
  if log_reader.looks_whole(folder) { return }

  // Whether what's left can be replayed decides the remedy, and whether a lone file is the whole
  // log.
  _ = read(folder, _ => {}) catch error.Error { cause: :missing, .. } { return }
}

// Replay goes through the rules that every saved event obeys. Returns false if the batch can't be
// read or breaks one, which the log then reports as damage.
fn replay_batch(edit rack: Rack, batch: [u8], visit: fn(Event)) -> Bool {
  claim if result {
    bytes.try_decode<List<Event>>(batch) is some(events)
      and rack.history == old rack.history + events
  }

  // A batch is only refused if it's unreadable or breaks a rule, which none that was added does.
  claim if bytes.try_decode<List<Event>>(batch) is some(events) {
    result == is_lawful(old rack.history + events)
  }

  events = bytes.try_decode<List<Event>>(batch) else return false
  for index, event in events {
    invariant rack.history == old rack.history + events[..index]

    rack.record(event) catch _ { return false }
    visit(event)
  }

  true
}
