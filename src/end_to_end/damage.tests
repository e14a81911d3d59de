// Ledgers whose files were cut, changed or lost: which are refused, and with what remedy.
import server/scenarios {
  CommandResult, check_concurrent, read_file_bytes, remove_file, run_command, start_command,
  write_file,
}
import ./helpers {
  collect, every_command, expect_output, lines, save_unchecked, send, stop_collector, with_tool,
  write_log,
}

const five_reports: List<Str> = [
  "2027-01-07T08:00:01.000Z a break",
  "2027-01-07T08:00:02.000Z a parity",
  "2027-01-07T08:00:03.000Z a recovery",
  "2027-01-07T08:00:04.000Z a overrun",
  "2027-01-07T08:00:05.000Z last-port framing",
]

// Has each report answered before it sends the next, kills the collector, and returns the log.
fn record_five_batches() -> List<u8> {
  process = start_command("collect")
  for index, line in five_reports { send(process, "{line}\n", "ok {index + 1}") }
  expect stop_collector(process, :kill) == 137
  read_file_bytes("data/events.0") else panic("the log is in its first file")
}

type LogShape =
  | in_first_file
  | in_second_file  // as it is after a start that found a torn write
  | unlawful        // Its checksums are right, but its second batch closes no break.

fn record_log(shape: LogShape) {
  saved = record_five_batches()
  match shape {
    :in_first_file => {}
    :in_second_file => {
      end = saved.find_bytes("last-port\n") else panic("the last batch ends with its port's name")
      write_file("data/events.0", concat([saved[..end], "last-port\ntorn"]))
      expect collect([]).stdout == "ready 5\n"
    }
    :unlawful => {
      for name in ["events.0", "events.1"] { remove_file("data/{name}") }
      save_unchecked(five_reports[1..] + five_reports[..1])
    }
  }
}

type Harm = cut | changed_byte | zeroed_end | removed
data FileChange { harm: Harm, is_to_second_file: Bool, place: u8 }
type FileChanges = List<FileChange> where it.size <= 2

fn FileChange.apply(self) {
  path = if @is_to_second_file { "data/events.1" } else { "data/events.0" }
  var contents = read_file_bytes(path) else return
  if @harm is :removed { return remove_file(path) }

  last = contents.find_last_where(byte => byte != 0) else return
  at = last * @place / 255
  match @harm {
    :cut => contents.truncate(at)
    :changed_byte => contents[at] ^= 1
    :zeroed_end => for edit byte in contents[at..] { byte = 0 }
    :removed => {}
  }

  write_file(path, contents)
}

fn ledger_files() -> List<List<u8>?> {
  names: List<Str> = ["events.0", "events.1", "events.torn", "batches.count"]
  names.map(name => read_file_bytes("data/{name}"))
}

const restore_backup = "restore a backup"
const remove_count = "remove batches.count"

// Returns the remedy that every command refuses the ledger with, and expects that to change no
// file. Returns none if the collector starts.
fn advised_remedy(shape: LogShape = :in_first_file) -> Str? {
  before = ledger_files()
  results = every_command.map(command => run_command(command))
  if results.all(result => result.exit_code == 0) { return none }

  complaint = results[0].stderr
  if complaint.contains("there's no ledger") {
    expect results.last()?.stdout == "ready 0\n"
    return none
  }

  for index, result in results {
    expect result.exit_code == 3 and result.stderr == complaint

    // Only replay finds an unlawful batch, and by then `events` has printed the ones before it.
    expect result.stdout == "" or (shape is :unlawful and every_command[index] == "events")
  }

  expect ledger_files() == before
  expect complaint.contains("damaged")
  expect complaint.contains(restore_backup) != complaint.contains(remove_count)
  if complaint.contains(restore_backup) { return restore_backup }
  expect complaint.contains("keep a copy of the folder")
  remove_count
}

test "damage to an earlier event is reported, and nothing is built on it" with scenarios {
  with_tool(() => {
    process = start_command("collect")
    send(process, "2027-01-07T08:00:00Z first-port parity\n", "ok 1")
    send(process, "2027-01-07T08:00:01Z ttyS0 parity\n", "ok 2")
    expect stop_collector(process, :end_of_input) == 0

    saved = read_file_bytes("data/events.0") else panic("the log is in its first file")
    expect saved.contains("first-port")
    write_file("data/events.0", saved.replace("first-port", "first-pork"))
    for command in ["events", "collect"] {
      result = run_command(command)
      expect result.exit_code == 3 and result.stdout == "" and result.stderr.contains("damaged")
    }
  })
}

test "a ledger that has lost answered reports is refused, and left as it is" with scenarios {
  with_tool(() => {
    saved = record_five_batches()
    match each(0..4) {
      0 => write_file("data/events.0", saved[..87])
      1 => write_file("data/events.0", [])
      2 => write_file("data/events.0", saved.replace("last-port", "last-pork"))
      else => for name in ["events.0", "events.1"] { remove_file("data/{name}") }
    }

    expect advised_remedy() is not none
  })
}

test "a missing file of the log is named, and isn't taken for lost batches" with scenarios {
  with_tool(() => {
    _ = record_five_batches()
    remove_file(each("data/events.0", "data/events.1"))
    expect advised_remedy() == restore_backup
    expect run_command(each("counts", "collect")).stderr
      == "line-ledger: the ledger is damaged: events.0 or events.1 is missing. "
        + "To go on, restore a backup\n"
  })
}

test "removing the count accepts what's left of a ledger that was cut short" with scenarios {
  with_tool(() => {
    write_file("data/events.0", record_five_batches()[..100])
    expect run_command("counts") == CommandResult {
      exit_code: 3,
      stderr: "line-ledger: the ledger is damaged: only 2 of its 5 batches are left. "
        + "To go on with those, keep a copy of the folder, and remove batches.count\n",
    }

    remove_file("data/batches.count")
    expect_output("events", five_reports[..2])
    expect collect([]).stdout == "ready 2\n"
  })
}

test "a last batch that was changed needs a backup, with or without the count" with scenarios {
  with_tool(() => {
    _ = collect(["2027-01-06T10:00:00Z ttyS0 parity"])
    _ = collect(["2027-01-06T10:01:00Z ttyS1 framing"])
    saved = read_file_bytes("data/events.0") else panic("the log is in its first file")
    write_file("data/events.0", saved.replace("ttyS1", "ttyS9"))
    if each(true, false) { remove_file("data/batches.count") }

    expect advised_remedy() == restore_backup
  })
}

test "a log whose only batch is garbled needs a backup" with scenarios {
  with_tool(() => {
    write_log("\n2184213496 1 \n\n3325427777 15 xxP;xBBixxxxxxxxxxxEttyS0\n\n4184369204 =56\n")
    expect advised_remedy() == restore_backup
  })
}

test "a ledger that has lost its log and its count is damaged, and gets no new file"
    with scenarios {
  with_tool(() => {
    _ = record_five_batches()
    for name in ["events.0", "batches.count"] { remove_file("data/{name}") }
    expect advised_remedy() == restore_backup
  })
}

test "a log that has lost its end needs a backup if the rest can't be replayed" with scenarios {
  with_tool(() => {
    record_log(:unlawful)
    FileChange { harm: :cut, is_to_second_file: false, place: 170 }.apply()
    expect advised_remedy(:unlawful) == restore_backup
  })
}

test "any damage gets one remedy, which is to remove the count just if that cures it" (
  shape: LogShape,
  changes: FileChanges,
  has_count: Bool,
) with scenarios {
  with_tool(() => {
    record_log(shape)
    for change in changes { change.apply() }
    if not has_count { remove_file("data/batches.count") }
    remedy = advised_remedy(shape) else return
    if not has_count or changes.any(change => change.harm is :removed) {
      expect remedy == restore_backup
      return
    }

    remove_file("data/batches.count")
    expect advised_remedy(shape) == if remedy == remove_count { none } else { restore_backup }
  })
}

test "without a count, one file of the log opens just if it holds the log, undamaged"
    with scenarios {
  with_tool(() => {
    shape = each(LogShape.all)
    record_log(shape)
    remove_file("data/batches.count")
    is_second_kept = each(true, false)
    remove_file(if is_second_kept { "data/events.0" } else { "data/events.1" })
    is_changed = each(true, false)
    if is_changed {
      FileChange { harm: :changed_byte, is_to_second_file: is_second_kept, place: 128 }.apply()
    }

    if is_changed or shape is :unlawful or is_second_kept != (shape is :in_second_file) {
      expect advised_remedy(shape) == restore_backup
    } else {
      expect_output("events", five_reports)
      expect collect([]).stdout == "ready 5\n"
      expect_output("events", five_reports)
    }
  })
}

test "a first start that made only one of the log's files goes on at the next" with scenarios {
  with_tool(() => {
    write_file(each("data/events.0", "data/events.1"), [])
    expect run_command("counts")
      == CommandResult { exit_code: 3, stderr: "line-ledger: there's no ledger in data\n" }
    expect collect(five_reports).exit_code == 0
    expect_output("events", five_reports)
  })
}

test "a question isn't misled by a collector that replaces a missing file" with scenarios {
  with_tool(() => {
    record_log(:in_first_file)
    FileChange { harm: :cut, is_to_second_file: false, place: 200 }.apply()
    for name in ["events.1", "batches.count"] { remove_file("data/{name}") }
    if each(true, false) {
      check_concurrent("counts", "collect", reads: ["counts"])
    } else {
      check_concurrent("collect", "counts", reads: ["counts"])
    }
  })
}

test "a lone file is read in a folder that's named like the missing one" with scenarios {
  with_tool(() => {
    expect run_command("--data data/events.1 collect", input: lines(five_reports)).exit_code == 0
    for name in ["events.1", "batches.count"] { remove_file("data/events.1/{name}") }
    expect_output("--data data/events.1 events", five_reports)
  })
}
