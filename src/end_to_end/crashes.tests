// The collector under kills, power cuts and disk faults, and beside other commands.
import server/scenarios {
  CommandResult, check_concurrent, power_loss, set_disk_fault, start_command, wait, write_file,
}
import ./helpers {
  Stop, collect, every_question, lines, recorded_lines, send, set_clock, stop_collector, with_tool,
}

// The first three are recorded before the faults begin, and leave two breaks open.
const storm: List<Str> = [
  "2027-01-07T08:00:00.000Z a break",
  "2027-01-07T08:00:01.000Z b break",
  "2027-01-07T08:00:02.000Z a parity",
  "2027-01-07T08:00:03.000Z a break",
  "2027-01-07T08:00:04.000Z c break",
  "2027-01-07T08:00:05.000Z c recovery",
  "2027-01-07T08:00:06.000Z b overrun",
  "2027-01-07T08:00:07.000Z c break",
]

fn without_restarts(events: [Text]) -> List<Text> {
  events.filter(line => not line.ends_with(" restart"))
}

// Each port's breaks and closings have to alternate, and end with a closing.
fn expect_each_break_closed_once(events: [Text]) {
  var down = Set<Text>()
  for line in events {
    [_, port, kind] = line.words().list() else panic("an event has three words")
    if kind == "break" { expect down.add(port) }
    if kind is "recovery" | "restart" {
      expect down.has(port)
      down.swap_remove(port)
    }
  }

  expect down.is_empty()
}

test "a restart settles a break before it takes new reports" with scenarios {
  with_tool(() => {
    process = start_command("collect")
    send(process, "2027-01-07T14:00:00Z ttyS0 break\n", "ok 1")
    expect stop_collector(process, :kill) == 137

    result = collect([
      "2027-01-07T14:00:00Z ttyS0 break",
      "2027-01-07T14:05:00Z ttyS0 recovery",
      "2027-01-07T14:06:00Z ttyS0 break",
    ])
    expect result.stdout == lines([
      "ready 1",
      "refused line 1: this break is already recorded",
      "refused line 2: the port has no break open",
      "ok 2",
    ])
  })
}

test "a report that can't be saved isn't answered, and the collector stops" with scenarios {
  with_tool(() => {
    process = start_command("collect")
    send(process, "2027-01-07T14:00:00Z ttyS0 parity\n", "ok 1")
    set_disk_fault(each(:full, :error))
    process.type_text("2027-01-07T14:00:01Z ttyS0 parity\n")
    expect process.wait_for_exit(1m) == 3
    expect process.stdout() == lines(["ready 0", "ok 1"])
  })
}

test "whatever fails, what was answered is kept, and each break is closed once" with scenarios {
  with_tool(() => {
    expect collect(storm[..3]).exit_code == 0

    // The faults strike while it settles those breaks, and as it records each batch.
    var answers = "", sent = 3, was_held_up = false
    simulate(() => {
      process = start_command("collect")
      for batch in storm[3..].chunks(2) {
        wait(1s)
        if process.exit_code() is not none { break }
        if 3 + process.stdout().count("ok ") < sent { was_held_up = true }
        process.type_text(lines(batch))
        sent += batch.size
      }

      process.close_input()
      expect process.wait_for_exit(1m) is not none
      answers = process.stdout()
    })

    // A crash isn't taken for damage, and a question shows what was answered even before a restart.
    seen = without_restarts(recorded_lines())
    expect seen.size >= 3 + answers.count("ok ")
    expect seen.join("\n") == storm[..seen.size].join("\n")

    restart = collect([])
    expect restart.exit_code == 0
    power_loss()

    events = recorded_lines()
    reports = without_restarts(events)
    answered = 3 + answers.count("ok ")
    expect restart.stdout == "ready {reports.size}\n"

    // One batch may be saved but not yet answered. It has at most two reports, unless the collector
    // was held up until more had been sent.
    expect answered <= reports.size <= sent
    expect reports.size <= answered + 2 or was_held_up
    expect reports.join("\n") == storm[..reports.size].join("\n")
    expect_each_break_closed_once(events)
  })
}

test "whatever fails in recovery, twice over, each open break is closed once" with scenarios {
  with_tool(() => {
    process = start_command("collect")
    send(process, lines(storm[..3]), "ok 3")
    expect stop_collector(process, each(Stop.power_cut, :kill)) == 137

    simulate(() => {
      for _ in 0..2 { _ = collect([]) }
    })

    // A feeder that sends its breaks again doesn't get them counted again.
    expect collect(storm[..2]).stdout == lines([
      "ready 3",
      "refused line 1: this break is already recorded",
      "refused line 2: this break is already recorded",
    ])
    power_loss()

    events = recorded_lines()
    expect events.size == 5 and events[..3].join("\n") == storm[..3].join("\n")
    expect events[3].ends_with(" a restart") and events[4].ends_with(" b restart")
  })
}

test "whatever fails as a ledger is created, it opens afterward" with scenarios {
  with_tool(() => {
    answers = simulate(() => collect(storm[..1]).stdout)
    restart = collect([])
    expect restart.exit_code == 0

    events = recorded_lines()
    if answers.contains("ok 1") or restart.stdout != "ready 0\n" {
      expect restart.stdout == "ready 1\n"
      expect events.size == 2 and events[0] == storm[0] and events[1].ends_with(" a restart")
    } else {
      expect events.is_empty()
    }
  })
}

test "a collector that can't save a restart's closings takes no reports" with scenarios {
  with_tool(() => {
    process = start_command("collect")
    send(process, lines(storm[..3]), "ok 3")
    expect stop_collector(process, each(Stop.power_cut, :kill)) == 137

    set_disk_fault(each(:full, :error))
    result = collect(storm[3..])
    expect result.exit_code == 3 and result.stdout == ""

    set_disk_fault(:ok)
    expect collect([]).stdout == "ready 3\n"
    expect_each_break_closed_once(recorded_lines())
  })
}

test "a second collector is turned away, and leaves the first one's breaks open" with scenarios {
  with_tool(() => {
    first = start_command("collect")
    send(first, "2027-01-07T14:00:00Z ttyS0 break\n", "ok 1")
    expect collect([]) == CommandResult {
      exit_code: 3,
      stderr: "line-ledger: another process is using the journal: busy\n",
    }

    send(first, "2027-01-07T14:00:05Z ttyS0 recovery\n", "ok 2")
  })
}

test "two collectors that start at once close a break once" with scenarios {
  with_tool(() => {
    _ = collect(storm[..3])
    check_concurrent("collect", "collect", reads: ["counts"], busy: ["busy"])
  })
}

test "two first starts at once aren't taken for damage" with scenarios {
  with_tool(() => {
    if each(true, false) { write_file("data/events.0", []) }
    check_concurrent("collect", "collect", reads: ["counts"], busy: ["busy"])
  })
}

test "a question beside a collector is answered, with all of a batch or none" with scenarios {
  with_tool(() => {
    earlier = start_command("collect")
    send(earlier, lines([storm[2]]), "ok 1")
    expect stop_collector(earlier, each(Stop.all)) is not none

    set_clock("2027-01-07T10:00:00Z")
    input = lines(storm[3..])
    question = each(every_question)
    if each(true, false) {
      check_concurrent("collect", question, reads: ["events"], first_input: input)
    } else {
      check_concurrent(question, "collect", reads: ["events"], second_input: input)
    }
  })
}
