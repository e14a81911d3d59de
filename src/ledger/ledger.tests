import sim
import system { FakeDisk }
import /src/ports/events { Kind }

with Fs, Disk, FileInfo, FileControl = FakeDisk.new()

const start = Moment.from_seconds(1_700_000_000)

fn event(second: Int, port: Str, kind: Kind) -> Event {
  Event { at: start + second * 1s, port, kind }
}

fn restart_of(port: Str) -> Event { Event { at: Clock.now(), port, kind: :restart } }

fn crash(take ledger: Ledger) { wal.ended(ledger.log) }

fn saved_events() -> List<Event> {
  var events = List<Event>()
  _ = read("data", saved => events.push(saved))
  events
}

test "synced events come back in their order, and the rest don't" {
  synced = [event(9, "b", :parity), event(1, "a", :overrun), event(5, "b", :framing)]
  var ledger = open("data")
  for added in synced { ledger.add(added) }
  ledger.sync()
  ledger.add(event(10, "a", :parity))
  crash(ledger)
  Disk.restart(each(0..10))

  expect saved_events() == synced[..]
}

test "an open break is closed by the first restart, and not by later ones" {
  sim.set_max_delay(0ms)  // The clock stands still, so the restart's time is known.
  var ledger = open("data")
  ledger.add(event(1, "a", :line_break))
  ledger.sync()
  crash(ledger)
  for _ in 0..3 { crash(open("data")) }

  expect saved_events() == [event(1, "a", :line_break), restart_of("a")]
}

test "a refused event isn't saved" {
  var ledger = open("data")
  expect ledger.add(event(1, "a", :recovery)) fails :nothing_open
  ledger.sync()
  expect saved_events().is_empty()
}

test "a sync that failed can be tried again, and saves its events once" {
  var ledger = open("data")
  ledger.add(event(1, "a", :parity))
  Fs.failing_syncs = 1
  expect ledger.sync() fails _
  ledger.sync()
  expect saved_events() == [event(1, "a", :parity)]
}

test "a log that can't be read, or that breaks the rules, counts as damaged" {
  stray: List<Event> = [event(1, "a", :recovery)]
  var log = wal.open_blocking("data", log_name, _ => true)
  log.append(if each(true, false) { bytes.encode(stray) } else { copy "nonsense".bytes })
  wal.ended(log)

  expect saved_events() fails error.Error { cause: :damaged, .. }
  expect open("data") fails error.Error { cause: :damaged, .. }
}

// Saves each event as a batch of its own.
fn save_each(edit ledger: Ledger, events: [Event]) {
  for added in events {
    ledger.add(added)
    ledger.sync()
  }
}

// Saves three batches of one event each, and returns the events.
fn save_three_batches() -> List<Event> {
  events: List<Event> = [event(1, "a", :parity), event(2, "a", :framing), event(3, "z", :overrun)]
  var ledger = open("data")
  save_each(edit ledger, events)
  crash(ledger)
  events
}

// Saves three batches, and returns the file that has them, which is the other one after a torn
// write.
fn file_of_three_batches() -> Text {
  _ = save_three_batches()
  if each(true, false) { return "data/events.0" }
  log = copy Fs.files["data/events.0"]
  Fs.files["data/events.0"] = concat([log[..size_of_batches(log)], "torn"])
  crash(open("data"))
  "data/events.1"
}

// Returns the size of the log up to the end of the last event's line.
fn size_of_batches(log: [u8]) -> Size {
  (log.find_bytes("z\n") else panic("the last batch ends with its port's name")) + 2
}

fn expect_damaged() {
  before = copy Fs.files
  expect saved_events() fails error.Error { cause: :damaged, .. }
  expect open("data") fails error.Error { cause: :damaged, .. }
  expect Fs.files == before
}

test "a log that's cut anywhere in its batches is refused" {
  file = file_of_three_batches()
  log = copy Fs.files[file]
  for size in 0..size_of_batches(log) {
    Fs.files[file] = copy log[..size]
    expect_damaged()
  }
}

test "a log with any byte of its batches changed is refused" {
  file = file_of_three_batches()
  log = copy Fs.files[file]
  for at in 0..size_of_batches(log) {
    var changed = copy log
    changed[at] ^= 1
    Fs.files[file] = changed
    expect_damaged()
  }
}

test "a count that's missing or torn refuses nothing, and the next start writes it again" {
  events = save_three_batches()
  count = copy Fs.files["data/batches.count"]
  at = each(0..count.size)
  match each(0..3) {
    0 => _ = Fs.files.swap_remove("data/batches.count")
    1 => Fs.files["data/batches.count"].truncate(at)
    else => Fs.files["data/batches.count"][at] ^= 0x40
  }

  expect saved_events() == events
  crash(open("data"))
  expect Fs.files["data/batches.count"] == count
}

test "whichever write of a sync fails, trying again saves its events once" {
  var ledger = open("data")
  ledger.add(event(1, "a", :parity))
  Fs.failing_changes = [each(0..4)]
  ledger.sync() catch _ { ledger.sync() }
  Fs.failing_changes = []
  expect saved_events() == [event(1, "a", :parity)]
  expect batch_count.read("data") == 1
}

// Its port's name is so long that a few of these are more than the log reads at once.
fn large_event(second: Int) -> Event { event(second, "p".repeat(100_000), :parity) }

test "a reading goes on while a collector recovers the ledger" {
  events = List.filled_by(6, second => large_event(second))
  var ledger = open("data")
  save_each(edit ledger, events)
  crash(ledger)
  Disk.restart(0)

  var seen = List<Moment>()
  _ = read("data", saved => {
    if seen.is_empty() { crash(open("data")) }
    seen.push(saved.at)
  })

  expect seen == events.map(added => added.at)
}

// A batch whose sync failed is taken out of the log again, and the next one takes its place.
test "a reading never mixes a batch that was taken back with the ones that replaced it" {
  kept = List.filled_by(each(1, 6), second => large_event(second))
  var ledger = open("data")
  save_each(edit ledger, kept)
  before = copy Fs.files
  save_each(edit ledger, [event(10, "a", :parity)])
  crash(ledger)
  Fs.files["data/batches.count"] = before["data/batches.count"]

  var seen = List<Int>()
  replace_after = each(1..=kept.size + 1)
  _ = read("data", saved => {
    seen.push((saved.at - start).seconds())
    if seen.size == replace_after {
      Fs.files["data/events.0"] = concat([before["data/events.0"].trim_chars("\0"), "torn"])
      var next = open("data")
      save_each(edit next, [event(20, "b", :line_break), event(21, "b", :recovery)])
      crash(next)
    }
  })

  first = kept.map(added => (added.at - start).seconds())
  expect seen == first + [10] or seen == first + [20, 21]
}
