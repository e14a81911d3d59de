// These tests run the real main on a simulated machine.
import server/scenarios {
  CommandResult, HostProcess, becomes_true, run_command, set_disk_fault, start_command,
}

fn with_tool(scene: fn()) { scenarios.run(main, autostart: false, scene) }

fn lines(texts: [Str]) -> Text { texts.map(text => "{text}\n").join("") }

fn collect(reports: [Str]) -> CommandResult { run_command("collect", input: lines(reports)) }

// Sends text to a collector that's running, and waits until its output ends with `answer`.
fn send(process: HostProcess, text: Str, answer: Str) {
  process.type_text(text)
  expect becomes_true(5s, () => process.stdout().ends_with("{answer}\n"))
}

test "each line is answered, and a refused one doesn't stop the rest" with scenarios {
  with_tool(() => {
    result = collect([
      "2027-01-07T14:00:00Z ttyS0 break",
      "2027-01-07T14:00:01Z ttyS0 break",
      "",
      "noise",
      "2027-01-07T14:00:02Z ttyS0 recovery",
    ])
    expect result.exit_code == 1
    expect result.stdout == lines([
      "ready 0",
      "ok 1",
      "refused line 2: the port already has a break open",
      "refused line 4: expected TIME PORT KIND",
      "ok 2",
    ])
  })
}

test "a report is answered while the next is still arriving" with scenarios {
  with_tool(() => {
    process = start_command("collect")
    send(process, "2027-01-07T14:00:00Z ttyS0 parity\n\n2027-01-07T14:", "ok 1")
    send(process, "00:01Z ttyS0 parity\n2027-01-07T14:00:02Z ttyS0 parity", "ok 2")
    process.close_input()
    expect process.wait_for_exit(5s) == 0
    expect process.stdout() == lines(["ready 0", "ok 1", "ok 2", "ok 3"])
  })
}

test "a restart settles a break before it takes new reports" with scenarios {
  with_tool(() => {
    process = start_command("collect")
    send(process, "2027-01-07T14:00:00Z ttyS0 break\n", "ok 1")
    process.signal(:kill)
    expect process.wait_for_exit(5s) == 137

    result = collect([
      "2027-01-07T14:00:00Z ttyS0 break",
      "2027-01-07T14:05:00Z ttyS0 recovery",
      "2027-01-07T14:06:00Z ttyS0 break",
    ])
    expect result.stdout == lines([
      "ready 1",
      "refused line 1: this break is already recorded",
      "refused line 2: the port has no break open",
      "ok 2",
    ])
  })
}

test "a second collector is turned away, and leaves the first one's breaks open" with scenarios {
  with_tool(() => {
    first = start_command("collect")
    send(first, "2027-01-07T14:00:00Z ttyS0 break\n", "ok 1")
    expect collect([]) == CommandResult {
      exit_code: 3,
      stderr: "line-ledger: another process is using the journal: busy\n",
    }

    send(first, "2027-01-07T14:00:05Z ttyS0 recovery\n", "ok 2")
  })
}

test "a report that can't be saved isn't answered, and the collector stops" with scenarios {
  with_tool(() => {
    process = start_command("collect")
    send(process, "2027-01-07T14:00:00Z ttyS0 parity\n", "ok 1")
    set_disk_fault(each(:full, :error))
    process.type_text("2027-01-07T14:00:01Z ttyS0 parity\n")
    expect process.wait_for_exit(1m) == 3
    expect process.stdout() == lines(["ready 0", "ok 1"])
  })
}
