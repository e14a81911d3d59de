// Ledgers that earlier builds saved, which have to open with the same events.
import codec
import server/scenarios { CommandResult, run_command, write_file }
import ./helpers { collect, expect_output, lines, printed_rows, with_tool, write_log }

fn from_hex(digits: Str) -> List<u8> { codec.from_hex(digits) else panic("a sample is in hex") }

// A log that the built program wrote, without its padding, and its count. It has two batches.
const saved_log: List<Str> = [
  "0a323138343231333439362031200a0a3336383637333538323820313520a603503bad424269c0097f1e01ea",
  "541c676406457474795330c0abe11e80bb4525676406457474795330c0bd061e007f0f276764064574747953",
  "31c0e3861e0006a32a676406457474795331c079f81e008d362e676406457474795331c0097f1e0084026b67",
  "64064574747953310a0a3230393237373230302031343120a103503bad424269c070ef1e6e46684978640645",
  "74747953310a0a353035343733363031203d3138320a",
]

const saved_count = "020000000000000014d80727"

test "a ledger that an earlier build saved can be read, and its count still holds" with scenarios {
  with_tool(() => {
    log = from_hex(saved_log.join(""))
    write_log(log)
    write_file("data/batches.count", from_hex(saved_count))
    expect_output("events", [
      "2027-01-06T13:58:00.000001Z ttyS0 break",
      "2027-01-06T14:00:30.000Z ttyS0 recovery",
      "2027-01-06T14:01:00.000Z ttyS1 framing",
      "2027-01-06T14:02:00.000Z ttyS1 parity",
      "2027-01-06T14:03:00.000Z ttyS1 overrun",
      "2027-01-06T14:20:00.000Z ttyS1 break",
      "2027-01-07T10:27:30.687598Z ttyS1 restart",
    ])
    expect_output("breaks --port ttyS1", [
      "port   start                     end                           lasted  closed by",
      "ttyS1  2027-01-06T14:20:00.000Z  2027-01-07T10:27:30.687598Z  unknown  restart",
    ])

    write_file("data/events.0", log[..150])
    expect run_command("events").stderr.contains("only 1 of its 2 batches are left. ")
  })
}

// A log from a build that accepted repeated recoveries.
const log_with_repeat: List<Str> = [
  "0a323138343231333439362031200a0a33393432373539363720313520a403503bad424269c0097f1e004450",
  "c08e6106427330c0abe11e00e731d28e6106427330c0097f1e00e8e3968f6106427330c0abe11e00e731d28e",
  "61064273300a0a33343139323537353131203d39340a",
]

test "a ledger that holds a repeated recovery opens as it was, and takes no more" with scenarios {
  with_tool(() => {
    write_log(from_hex(log_with_repeat.join("")))
    reports: List<Str> = [
      "2026-12-01T11:25:00.000Z s0 recovery",
      "2026-12-01T12:00:00.000Z s0 break",
      "2026-12-01T09:05:00.000Z s0 recovery",
    ]
    expect collect(reports).stdout == lines([
      "ready 4",
      "refused line 1: the port has no break open",
      "ok 5",
      "refused line 3: this recovery is already recorded",
    ])
    expect_output("events", [
      "2026-12-01T09:00:00.000Z s0 break",
      "2026-12-01T09:05:00.000Z s0 recovery",
      "2026-12-01T10:00:00.000Z s0 break",
      "2026-12-01T09:05:00.000Z s0 recovery",
      "2026-12-01T12:00:00.000Z s0 break",
    ])
    expect_output("breaks", [
      "port  start                     end                        lasted  closed by",
      "s0    2026-12-01T09:00:00.000Z  2026-12-01T09:05:00.000Z     5m0s  recovery",
      "s0    2026-12-01T10:00:00.000Z  2026-12-01T10:00:00.000Z  unknown  recovery",
      "s0    2026-12-01T12:00:00.000Z  -                               -  open",
    ])
  })
}

// A log from a build that accepted any date, and invisible characters in a port's name.
const log_with_oddities: List<Str> = [
  "0a323138343231333439362031200a0a38343537333633383420313520a303503bad424269c0097f1a404b4c",
  "4161c0abe11e0007decc91740b4161c0097f1e00e42911e612064461e2808b0a0a3337323735313338313820",
  "3d37360a",
]

test "a ledger that holds misdated reports and an invisible name opens as it was" with scenarios {
  with_tool(() => {
    write_log(from_hex(log_with_oddities.join("")))
    expect collect([]) == CommandResult { stdout: "ready 3\n" }
    expect_output("events --port a", [
      "1970-01-01T00:00:05.000Z a break",
      "2072-03-05T09:05:00.000Z a recovery",
    ])

    // That port can still be asked about, and its open break was closed.
    [drop, closing] = printed_rows("events --port a\u{200b}") else panic("it has two events")
    expect drop == "2024-03-05T09:00:00.000Z a\u{200b} break"
    expect closing.ends_with(" a\u{200b} restart")
  })
}
