// The questions `events`, `counts`, `breaks`, `hour` and `worse`, and what all questions share.
import server/scenarios { CommandResult, run_command }
import ./helpers {
  collect, every_command, every_question, expect_output, lines, no_port, printed_rows,
  recorded_lines, save_unchecked, set_clock, with_tool,
}

const morning: List<Str> = [
  "2027-01-07T09:00:00.000Z ttyS1 break",
  "2027-01-07T08:00:00.000Z ttyS0 break",
  "2027-01-07T08:02:30.500Z ttyS0 recovery",
  "2027-01-07T08:10:00.000Z ttyS0 parity",
  "2027-01-07T08:10:00.000Z ttyS0 parity",
  "2027-01-07T08:11:00.000Z ttyS1 overrun",
  "2027-01-07T10:00:00.000Z ttyS0 break",
  "2027-01-07T09:59:00.000Z ttyS0 recovery",
]

test "events are listed as they were recorded, for all ports or one" with scenarios {
  with_tool(() => {
    expect collect(morning).exit_code == 0
    expect_output("events", morning)
    expect_output("events --port ttyS1", [morning[0], morning[5]])
    expect_output("events --port ttyS9", [], no_port("ttyS9"))
  })
}

test "counts show each port's errors, and whether it's down" with scenarios {
  with_tool(() => {
    _ = collect(morning)
    table_lines: List<Str> = [
      "port   breaks  framing  parity  overruns  down since",
      "ttyS0       2        0       2         0  -",
      "ttyS1       1        0       0         1  2027-01-07T09:00:00.000Z",
    ]
    expect_output("counts", table_lines)
    expect_output("counts --port ttyS0", table_lines[..2])
  })
}

test "breaks show how long they lasted, and how they were closed" with scenarios {
  with_tool(() => {
    _ = collect(morning)
    expect_output("breaks", [
      "port   start                     end                        lasted  closed by",
      "ttyS0  2027-01-07T08:00:00.000Z  2027-01-07T08:02:30.500Z  2m30.5s  recovery",
      "ttyS1  2027-01-07T09:00:00.000Z  -                               -  open",
      "ttyS0  2027-01-07T10:00:00.000Z  2027-01-07T10:00:00.000Z  unknown  recovery",
    ])
  })
}

test "a break that's closed at restart has that end, and no length" with scenarios {
  with_tool(() => {
    _ = collect(["2026-12-01T09:00:00Z s0 break"])
    expect collect(["2026-12-01T09:05:00Z s0 recovery"]).exit_code == 1
    restart_time = recorded_lines()[1].trim_suffix(" s0 restart")
    expect printed_rows("breaks")[1..]
      == ["s0 2026-12-01T09:00:00.000Z {restart_time} unknown restart"]
  })
}

test "a restart before a break's start doesn't end the break before it began" with scenarios {
  with_tool(() => {
    save_unchecked(["9999-01-01T00:00:00Z ttyS0 break"])
    _ = collect([])
    expect_output("breaks", [
      "port   start                     end                        lasted  closed by",
      "ttyS0  9999-01-01T00:00:00.000Z  9999-01-01T00:00:00.000Z  unknown  restart",
    ])
  })
}

test "an hour has the breaks that it began with, and then its events by time" with scenarios {
  with_tool(() => {
    _ = collect([
      "2027-01-07T07:00:00.000Z over break",
      "2027-01-07T07:59:59.999Z over recovery",
      "2027-01-07T07:10:00.000Z ends break",
      "2027-01-07T08:00:00.000Z ends recovery",
      "2027-01-07T07:20:00.000Z spans break",
      "2027-01-07T09:00:00.000Z spans recovery",
      "2027-01-07T07:30:00.000Z stays break",
      "2027-01-07T08:59:59.999Z late parity",
      "2027-01-07T08:00:00.000Z begins break",
    ])
    story: List<Str> = [
      "2027-01-07T08:00:00.000Z ends down since 2027-01-07T07:10:00.000Z",
      "2027-01-07T08:00:00.000Z spans down since 2027-01-07T07:20:00.000Z",
      "2027-01-07T08:00:00.000Z stays down since 2027-01-07T07:30:00.000Z",
      "2027-01-07T08:00:00.000Z ends recovery",
      "2027-01-07T08:00:00.000Z begins break",
      "2027-01-07T08:59:59.999Z late parity",
    ]
    expect_output("hour 2027-01-07T08", story)
    expect_output("hour 2027-01-07T13:30:00+05:30", story)
    expect_output("hour 2027-01-07T08 --port ends", [story[0], story[3]])
    expect_output("hour 2027-01-07T06", [])
    expect run_command("hour 2027-01-07T24").exit_code == 2
  })
}

test "a port isn't down until a restart if it had a later break before then" with scenarios {
  with_tool(() => {
    _ = collect(["2027-01-07T07:00:00Z ttyS0 break"])
    set_clock("2027-01-07T12:00:00Z")

    // The feeder kept these while the collector was away.
    _ = collect([
      "2027-01-07T07:10:00Z ttyS0 recovery",
      "2027-01-07T08:30:00Z ttyS0 break",
      "2027-01-07T09:30:00Z ttyS0 recovery",
    ])
    expect_output("hour 2027-01-07T09", [
      "2027-01-07T09:00:00.000Z ttyS0 down since 2027-01-07T08:30:00.000Z",
      "2027-01-07T09:30:00.000Z ttyS0 recovery",
    ])
    expect_output("hour 2027-01-07T10", [])
  })
}

test "of breaks whose times overlap, an hour begins with the latest that lasted" with scenarios {
  with_tool(() => {
    _ = collect([
      "2027-01-07T08:30:00Z ttyS0 break",
      "2027-01-07T09:00:00Z ttyS0 recovery",
      "2027-01-07T07:00:00Z ttyS0 break",
      "2027-01-07T12:00:00Z ttyS0 recovery",
    ])
    expect_output("hour 2027-01-07T09", [
      "2027-01-07T09:00:00.000Z ttyS0 down since 2027-01-07T08:30:00.000Z",
      "2027-01-07T09:00:00.000Z ttyS0 recovery",
    ])
    expect_output("hour 2027-01-07T10", [
      "2027-01-07T10:00:00.000Z ttyS0 down since 2027-01-07T07:00:00.000Z",
    ])
  })
}

test "a port is worse if its latest window has more errors than the one before" with scenarios {
  with_tool(() => {
    _ = collect([
      "2027-01-07T07:59:59Z rising parity",  // before both windows
      "2027-01-07T08:00:00Z rising parity",
      "2027-01-07T09:00:00Z rising break",
      "2027-01-07T09:01:00Z rising recovery",  // not an error
      "2027-01-07T09:59:59Z rising framing",
      "2027-01-07T10:00:00Z rising parity",  // after both windows
      "2027-01-07T08:59:59Z steady overrun",
      "2027-01-07T09:30:00Z steady overrun",
      "2027-01-07T08:30:00Z better parity",
      "2027-01-07T09:30:00Z new parity",
      "2027-01-07T09:30:00Z worst parity",
      "2027-01-07T09:30:00Z worst overrun",
    ])
    expect_output("worse --window 1h --until 2027-01-07T10:00:00Z", [
      "port    before  latest  rise",
      "worst        0       2    +2",
      "new          0       1    +1",
      "rising       1       2    +1",
    ])
    expect run_command("worse --window 0s").exit_code == 2
  })
}

test "by default, the last day is compared with the day before" with scenarios {
  with_tool(() => {
    for age in [49h, 47h, 23h, 1h, -1h] { _ = collect(["{Clock.now() - age} ttyS0 parity"]) }
    expect_output("worse", ["port   before  latest  rise", "ttyS0       1       2    +1"])
  })
}

test "the latest window can end at a bare date, which means midnight UTC" with scenarios {
  with_tool(() => {
    _ = collect(["2024-03-01T23:59:59.999999Z s0 parity", "2024-03-02T00:00:00Z s1 parity"])
    until: Str = each("2024-03-02", "2024-03-02T01:00:00+01:00", "+002024-03-02T00:00:00Z")
    expect_output("worse --until {until}", [
      "port  before  latest  rise",
      "s0         0       1    +1",
    ])
    expect run_command("worse --until 2024-02-30").exit_code == 2
  })
}

test "a mistyped port doesn't look as if it met its target" with scenarios {
  with_tool(() => {
    _ = collect(["2024-03-05T09:00:00Z ttyS1 break", "2024-03-05T09:05:00Z ttyS1 recovery"])
    expect run_command("downtime --from 2024-03-05 --until 2024-03-06 --below 99.9 --port ttys1")
      == CommandResult {
        stdout: "port  up  down  unknown  longest  breaks  framing  parity  overruns\n",
        stderr: no_port("ttys1"),
      }

    expect run_command("events --port ttyS9") == CommandResult { stderr: no_port("ttyS9") }
  })
}

// The ledger's one port has no row in most of these answers.
test "every question that takes --port says so, just if the ledger lacks it" with scenarios {
  with_tool(() => {
    _ = collect(["2019-03-05T09:00:00Z ttyS1 parity"])
    name: Str = each("ttyS1", "ttys1", "ttyS", "ttyS10")
    for command in every_command + ["downtime --from 2020-01-01 --below 99.9"] {
      if not run_command("{command} --help").stdout.contains("--port") { continue }
      result = run_command("{command} --port {name}")
      expect result.exit_code == 0
      expect result.stderr == if name == "ttyS1" { "" } else { no_port(name) }
    }
  })
}

test "a question about a ledger that isn't there is an error" with scenarios {
  with_tool(() => {
    question = each(every_question)
    expect run_command(each("{question} --data typo", "--data typo {question}"))
      == CommandResult { exit_code: 3, stderr: "line-ledger: there's no ledger in typo\n" }
  })
}

test "the questions agree on reports that are spelled in many ways" with scenarios {
  with_tool(() => {
    result = collect([
      "2024-05-06T07:10:00Z ends break",
      "2024-05-06T08:00:00Z\tends  recovery\r",
      "2024-05-06T08:20:00+01 spans break",
      "2024-05-06T10:30:00+0100 spans recovery",
      "2024-05-06T08:59:59.999999Z 端子 parity",
      "2024-05-06T08:15:00Z 端子 framing",
      "2024-05-06T09:00:00Z 端子 overrun",
      "2024-05-06T08:15:00Z stays break",
      "",
      "2024-05-06T08:16:00Z stays restart",
      "2024-05-06T08:17:00 stays parity",
      "2024-05-06T08:18:00Z stays",
      "2024-05-06T07:00:00Z ends parity",
    ])
    expect result.exit_code == 1
    expect result.stdout == lines([
      "ready 0",
      "ok 1",
      "ok 2",
      "ok 3",
      "ok 4",
      "ok 5",
      "ok 6",
      "ok 7",
      "ok 8",
      "refused line 10: expected break, recovery, framing, parity or overrun",
      "refused line 11: expected a time such as 2027-01-07T14:05:00.250Z",
      "refused line 12: expected TIME PORT KIND",
      "ok 9",
    ])

    expect_output("counts", [
      "port   breaks  framing  parity  overruns  down since",
      "ends        1        0       1         0  -",
      "spans       1        0       0         0  -",
      "stays       1        0       0         0  2024-05-06T08:15:00.000Z",
      "端子        0        1       1         1  -",
    ])
    expect_output("hour 2024-05-06T08", [
      "2024-05-06T08:00:00.000Z ends down since 2024-05-06T07:10:00.000Z",
      "2024-05-06T08:00:00.000Z spans down since 2024-05-06T07:20:00.000Z",
      "2024-05-06T08:00:00.000Z ends recovery",
      "2024-05-06T08:15:00.000Z 端子 framing",
      "2024-05-06T08:15:00.000Z stays break",
      "2024-05-06T08:59:59.999999Z 端子 parity",
    ])
    expect_output("hour 2024-05-06T14:15:00+05:30 --port spans", [
      "2024-05-06T08:45:00.000Z spans down since 2024-05-06T07:20:00.000Z",
      "2024-05-06T09:30:00.000Z spans recovery",
    ])
    expect_output("worse --window 1h --until +002024-05-06T09:00:00Z", [
      "port   before  latest  rise",
      "端子        0       2    +2",
      "stays       0       1    +1",
    ])
    expect_output(
      "downtime --from 2024-05-06T08:00:00+0100 --until 2024-05-06T09:00:00Z --by hour",
      [
        "from                      port         up    down  unknown  longest  breaks  framing  parity  overruns",
        "2024-05-06T07:00:00.000Z  ends    16.666%   50m0s       0s    50m0s       1        0       1         0",
        "2024-05-06T07:00:00.000Z  spans   33.333%   40m0s       0s    40m0s       1        0       0         0",
        "2024-05-06T07:00:00.000Z  stays  100.000%      0s       0s       0s       0        0       0         0",
        "2024-05-06T07:00:00.000Z  端子   100.000%      0s       0s       0s       0        0       0         0",
        "2024-05-06T08:00:00.000Z  spans    0.000%  1h0m0s       0s   1h0m0s       0        0       0         0",
        "2024-05-06T08:00:00.000Z  stays   25.000%   45m0s       0s    45m0s       1        0       0         0",
        "2024-05-06T08:00:00.000Z  端子   100.000%      0s       0s       0s       0        1       1         0",
        "2024-05-06T08:00:00.000Z  ends   100.000%      0s       0s       0s       0        0       0         0",
      ],
    )

    // Unlike `worse`, `downtime` takes no year with a sign.
    refusal = run_command("downtime --from 2024-05-06 --until +002024-05-06T09:00:00Z")
    expect refusal.exit_code == 2 and refusal.stdout == "" and refusal.stderr.contains("--until")
  })
}
