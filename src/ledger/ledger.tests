import sim
import system { FakeDisk }
import /src/ports/events { Kind }

with Fs, Disk, FileInfo, FileControl = FakeDisk.new()

fn event(second: Int, port: Str, kind: Kind) -> Event {
  Event { at: Moment.from_seconds(second), port, kind }
}

fn restart_of(port: Str) -> Event { Event { at: Clock.now(), port, kind: :restart } }

fn crash(take ledger: Ledger) { wal.ended(ledger.log) }

fn saved_events() -> List<Event> {
  var events = List<Event>()
  _ = read("data", saved => events.push(saved))
  events
}

test "synced events come back in their order, and the rest don't" {
  synced = [event(9, "b", :parity), event(1, "a", :overrun), event(5, "b", :framing)]
  var ledger = open("data")
  for added in synced { ledger.add(added) }
  ledger.sync()
  ledger.add(event(10, "a", :parity))
  crash(ledger)
  Disk.restart(each(0..10))

  expect saved_events() == synced[..]
}

test "an open break is closed by the first restart, and not by later ones" {
  sim.set_max_delay(0ms)  // The clock stands still, so the restart's time is known.
  var ledger = open("data")
  ledger.add(event(1, "a", :line_break))
  ledger.sync()
  crash(ledger)
  for _ in 0..3 { crash(open("data")) }

  expect saved_events() == [event(1, "a", :line_break), restart_of("a")]
}

test "a refused event isn't saved" {
  var ledger = open("data")
  expect ledger.add(event(1, "a", :recovery)) fails :nothing_open
  ledger.sync()
  expect saved_events().is_empty()
}

test "a sync that failed can be tried again, and saves its events once" {
  var ledger = open("data")
  ledger.add(event(1, "a", :parity))
  Fs.failing_syncs = 1
  expect ledger.sync() fails _
  ledger.sync()
  expect saved_events() == [event(1, "a", :parity)]
}

test "a log that can't be read, or that breaks the rules, counts as damaged" {
  stray: List<Event> = [event(1, "a", :recovery)]
  var log = wal.open_blocking("data", log_name, _ => true)
  log.append(if each(true, false) { bytes.encode(stray) } else { copy "nonsense".bytes })
  wal.ended(log)

  expect saved_events() fails error.Error { cause: :damaged, .. }
  expect open("data") fails error.Error { cause: :damaged, .. }
}
