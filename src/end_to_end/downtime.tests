// The `downtime` question: its figures, its options and its layout.
import time
import server/scenarios { run_command }
import ./helpers { collect, expect_output, no_port, printed_rows, save_unchecked, with_tool }

// There's no ledger, so a command line that was accepted would give exit code 3.
fn expect_wrong_downtime(options: Str) {
  result = run_command("downtime {options}")
  expect result.exit_code == 2 and result.stdout == "" and result.stderr != ""
}

// Breaks that cross midnight, touch, overlap, end before they start and stay open, among ports that
// only have other errors.
const mixed_breaks: List<Str> = [
  "2024-02-01T00:00:00Z s10 parity",
  "2024-02-29T23:00:00Z s0 break",
  "2024-03-01T01:00:00Z s0 recovery",
  "2024-03-01T00:00:00Z s5 parity",
  "2024-03-01T09:00:00Z s5 framing",
  "2024-03-01T10:00:00Z s0 break",
  "2024-03-01T10:45:00Z s0 recovery",
  "2024-03-01T10:45:00Z s0 break",
  "2024-03-01T11:30:00Z s0 recovery",
  "2024-03-01T11:00:00Z s0 break",
  "2024-03-01T11:40:00Z s0 recovery",
  "2024-03-02T05:00:00Z s4 break",
  "2024-03-02T04:00:00Z s4 recovery",
  "2024-03-02T12:00:00Z s3 break",
  "2024-03-02T12:00:00.25Z s3 recovery",
  "2024-03-02T18:00:00Z s2 break",
  "2024-03-02T23:00:00Z s6 break",
  "2024-03-03T00:00:00Z s5 overrun",
  "2024-03-04T00:00:00Z s1 overrun",
]

// Their collector closes the breaks that `mixed_breaks` leaves open.
const breaks_after_restart: List<Str> = [
  "2024-03-02T22:00:00Z s2 break",
  "2024-03-02T22:30:00Z s2 recovery",
  "2024-03-02T17:00:00Z s2 break",
  "2024-03-02T19:00:00Z s2 recovery",
]

test "downtime has a row for every port, with the most time lost first" with scenarios {
  with_tool(() => {
    expect collect(mixed_breaks).exit_code == 0
    expect_output("downtime --from 2024-03-01 --until 2024-03-03", [
      "port        up     down  unknown  longest  breaks  framing  parity  overruns",
      "s2     87.500%   6h0m0s       0s   6h0m0s       1        0       0         0",
      "s0     94.444%  2h40m0s       0s  1h40m0s       3        0       0         0",
      "s6     97.916%   1h0m0s       0s   1h0m0s       1        0       0         0",
      "s3     99.999%    250ms       0s    250ms       1        0       0         0",
      "s5    100.000%       0s       0s       0s       0        1       1         0",
      "s4    100.000%       0s       0s       0s       1        0       0         0",
      "s1    100.000%       0s       0s       0s       0        0       0         0",
      "s10   100.000%       0s       0s       0s       0        0       0         0",
    ])

    expect collect(breaks_after_restart).exit_code == 0
    expect_output("downtime --from 2024-03-01 --until 2024-03-03 --port s2", [
      "port       up     down  unknown  longest  breaks  framing  parity  overruns",
      "s2    88.541%  2h30m0s   3h0m0s   2h0m0s       3        0       0         0",
    ])
    expect_output(
      "downtime --from 2024-03-01 --port s9",
      ["port  up  down  unknown  longest  breaks  framing  parity  overruns"],
      no_port("s9"),
    )
    expect_output("worse --until 2024-03-02", [
      "port  before  latest  rise",
      "s0         1       3    +2",
      "s5         0       2    +2",
    ])
  })
}

test "downtime ends now, if it's given no end or a later one" with scenarios {
  with_tool(() => {
    start = Clock.now() - 1h
    _ = collect(["{start} s0 break", "{start + 2h} s0 parity", "{start + 2h} s1 break"])
    down = time.format_duration(Clock.now() - start)
    expect printed_rows("downtime --from {start} {each("", "--until 9000-01-01")}")[1..]
      == ["s0 0.000% {down} 0s {down} 1 0 0 0", "s1 100.000% 0s 0s 0s 0 0 0 0"]
  })
}

test "downtime can cover thousands of years, and shows one lost microsecond" with scenarios {
  with_tool(() => {
    save_unchecked([
      "0000-01-01T00:00:00Z ancient break",
      "1969-12-31T23:59:59.999999Z brief break",
      "1970-01-01T00:00:00Z brief recovery",
    ])
    expect printed_rows("downtime --from 0000-01-01 --until 2000-01-01")[1..] == [
      "ancient 0.000% 17531640h0m0s 0s 17531640h0m0s 1 0 0 0",
      "brief 99.999% 1µs 0s 1µs 1 0 0 0",
    ]
  })
}

test "downtime reports each hour as a period of its own" with scenarios {
  with_tool(() => {
    _ = collect(mixed_breaks)
    _ = collect(breaks_after_restart)
    expect_output(
      "downtime --from 2024-03-02T18:30:00Z --until 2024-03-02T23:15:00Z --by hour --port s2",
      [
        "from                      port        up   down  unknown  longest  breaks  framing  parity  overruns",
        "2024-03-02T18:30:00.000Z  s2      0.000%  30m0s       0s    30m0s       0        0       0         0",
        "2024-03-02T19:00:00.000Z  s2      0.000%     0s   1h0m0s       0s       0        0       0         0",
        "2024-03-02T20:00:00.000Z  s2      0.000%     0s   1h0m0s       0s       0        0       0         0",
        "2024-03-02T21:00:00.000Z  s2      0.000%     0s   1h0m0s       0s       0        0       0         0",
        "2024-03-02T22:00:00.000Z  s2     50.000%  30m0s       0s    30m0s       1        0       0         0",
        "2024-03-02T23:00:00.000Z  s2    100.000%     0s       0s       0s       0        0       0         0",
      ],
    )
    expect_output(
      "downtime --from 2024-03-01 --until 2024-03-02 --by day --port s9",
      ["from  port  up  down  unknown  longest  breaks  framing  parity  overruns"],
      no_port("s9"),
    )
  })
}

test "downtime can keep only the rows that missed a target" with scenarios {
  with_tool(() => {
    expect_wrong_downtime("--from 2024-03-01 --below {each("100.001", "99.9999", "-1", "99%")}")
    _ = collect(mixed_breaks)
    period = "--from 2024-03-01T11:30:00+01:00 --until 2024-03-03T06:00:00Z"
    expect_output("downtime {period} --by day --below 100", [
      "from                      port       up     down  unknown  longest  breaks  framing  parity  overruns",
      "2024-03-01T10:30:00.000Z  s0    91.358%  1h10m0s       0s  1h10m0s       2        0       0         0",
      "2024-03-02T00:00:00.000Z  s2    75.000%   6h0m0s       0s   6h0m0s       1        0       0         0",
      "2024-03-02T00:00:00.000Z  s6    95.833%   1h0m0s       0s   1h0m0s       1        0       0         0",
      "2024-03-02T00:00:00.000Z  s3    99.999%    250ms       0s    250ms       1        0       0         0",
      "2024-03-03T00:00:00.000Z  s2     0.000%   6h0m0s       0s   6h0m0s       0        0       0         0",
      "2024-03-03T00:00:00.000Z  s6     0.000%   6h0m0s       0s   6h0m0s       0        0       0         0",
    ])

    _ = collect(breaks_after_restart)
    expect_output("downtime --from 2024-03-01 --until 2024-03-03 --below 99.999", [
      "port       up     down  unknown  longest  breaks  framing  parity  overruns",
      "s2    88.541%  2h30m0s   3h0m0s   2h0m0s       3        0       0         0",
      "s0    94.444%  2h40m0s       0s  1h40m0s       3        0       0         0",
      "s6    97.916%       0s   1h0m0s       0s       1        0       0         0",
    ])
    expect printed_rows("downtime --from 2024-03-01 --below 0").size == 1
  })
}

test "downtime lines up wide names by their columns, across its parts" with scenarios {
  with_tool(() => {
    _ = collect([
      "2024-03-01T00:00:00Z éééé break",
      "2024-03-01T00:30:00Z éééé recovery",
      "2024-03-02T00:00:00Z 端子台 break",
    ])
    expect_output("downtime --from 2024-03-01 --until 2024-03-03 --by day --below 100", [
      "from                      port         up     down  unknown  longest  breaks  framing  parity  overruns",
      "2024-03-01T00:00:00.000Z  éééé    97.916%    30m0s       0s    30m0s       1        0       0         0",
      "2024-03-02T00:00:00.000Z  端子台   0.000%  24h0m0s       0s  24h0m0s       1        0       0         0",
    ])
  })
}

// Outages on both sides of 30 seconds, of one break or of several, and one that stays open.
const short_breaks: List<Str> = [
  "2024-04-01T01:00:00Z s0 break",
  "2024-04-01T01:00:05Z s0 recovery",
  "2024-04-01T02:00:00Z s0 break",
  "2024-04-01T02:00:29.999Z s0 recovery",
  "2024-04-01T03:00:00Z s0 break",
  "2024-04-01T03:00:20Z s0 recovery",
  "2024-04-01T04:00:00Z s0 framing",
  "2024-04-01T05:00:00Z s1 break",
  "2024-04-01T05:00:30Z s1 recovery",
  "2024-04-01T06:00:00Z s2 break",
  "2024-04-01T06:00:20Z s2 recovery",
  "2024-04-01T06:00:20Z s2 break",
  "2024-04-01T06:00:40Z s2 recovery",
  "2024-04-01T07:00:00Z s2 break",
  "2024-04-01T07:00:20Z s2 recovery",
  "2024-04-01T07:00:21Z s2 break",
  "2024-04-01T07:00:41Z s2 recovery",
  "2024-04-02T08:00:00Z s3 break",
  "2024-04-02T08:10:00Z s3 recovery",
  "2024-04-02T09:00:00Z s3 break",
  "2024-04-02T09:00:10Z s3 recovery",
  "2024-04-02T23:00:00Z s4 break",
]

// Their collector closes the break that `short_breaks` leaves open.
const short_breaks_after_restart: List<Str> = [
  "2024-04-02T23:00:10Z s4 break",
  "2024-04-02T23:00:15Z s4 recovery",
  "2024-04-02T10:00:20Z s5 break",
  "2024-04-02T10:00:50Z s5 recovery",
  "2024-04-02T10:00:00Z s5 break",
  "2024-04-02T10:00:40Z s5 recovery",
  "2024-04-02T11:00:30Z s6 break",
  "2024-04-02T11:01:10Z s6 recovery",
  "2024-04-02T11:00:00Z s6 break",
  "2024-04-02T11:00:40Z s6 recovery",
]

// The period that the short breaks are in.
const two_days = "--from 2024-04-01 --until 2024-04-03"

test "downtime can overlook the outages that are shorter than a length" with scenarios {
  with_tool(() => {
    expect collect(short_breaks).exit_code == 0
    expect_output("downtime {two_days}", [
      "port       up     down  unknown  longest  breaks  framing  parity  overruns",
      "s4    97.916%   1h0m0s       0s   1h0m0s       1        0       0         0",
      "s3    99.646%   10m10s       0s    10m0s       2        0       0         0",
      "s2    99.953%    1m20s       0s      40s       4        0       0         0",
      "s0    99.968%  54.999s       0s  29.999s       3        1       0         0",
      "s1    99.982%      30s       0s      30s       1        0       0         0",
    ])
    expect_output("downtime {two_days} --ignore-under 30s", [
      "port        up    down  unknown  longest  breaks  framing  parity  overruns",
      "s4     97.916%  1h0m0s       0s   1h0m0s       1        0       0         0",
      "s3     99.652%   10m0s       0s    10m0s       2        0       0         0",
      "s2     99.976%     40s       0s      40s       4        0       0         0",
      "s1     99.982%     30s       0s      30s       1        0       0         0",
      "s0    100.000%      0s       0s       0s       3        1       0         0",
    ])
    expect_output("downtime {two_days} --ignore-under 30s --by day --below 100", [
      "from                      port       up    down  unknown  longest  breaks  framing  parity  overruns",
      "2024-04-01T00:00:00.000Z  s2    99.953%     40s       0s      40s       4        0       0         0",
      "2024-04-01T00:00:00.000Z  s1    99.965%     30s       0s      30s       1        0       0         0",
      "2024-04-02T00:00:00.000Z  s4    95.833%  1h0m0s       0s   1h0m0s       1        0       0         0",
      "2024-04-02T00:00:00.000Z  s3    99.305%   10m0s       0s    10m0s       2        0       0         0",
    ])
    expect_output("downtime {two_days} --ignore-under 5001ms --port s0", [
      "port       up     down  unknown  longest  breaks  framing  parity  overruns",
      "s0    99.971%  49.999s       0s  29.999s       3        1       0         0",
    ])

    expect collect(short_breaks_after_restart).exit_code == 0
    expect_output("downtime {two_days} --ignore-under 1m", [
      "port        up   down  unknown  longest  breaks  framing  parity  overruns",
      "s3     99.652%  10m0s       0s    10m0s       2        0       0         0",
      "s6     99.959%  1m10s       0s    1m10s       2        0       0         0",
      "s4     99.994%     0s      10s       0s       2        0       0         0",
      "s0    100.000%     0s       0s       0s       3        1       0         0",
      "s2    100.000%     0s       0s       0s       4        0       0         0",
      "s5    100.000%     0s       0s       0s       2        0       0         0",
      "s1    100.000%     0s       0s       0s       1        0       0         0",
    ])
  })
}

test "an outage that's cut by midnight, the period or now is judged by its whole length"
    with scenarios {
  with_tool(() => {
    _ = collect(["2024-04-01T23:59:50Z s0 break", "2024-04-02T00:00:20Z s0 recovery"])
    expect printed_rows("downtime {two_days} --by day --ignore-under 30s")[1..] == [
      "2024-04-01T00:00:00.000Z s0 99.988% 10s 0s 10s 1 0 0 0",
      "2024-04-02T00:00:00.000Z s0 99.976% 20s 0s 20s 0 0 0 0",
    ]
    expect printed_rows("downtime --from 2024-04-02 --until 2024-04-03 --ignore-under 30s")[1..]
      == ["s0 99.976% 20s 0s 20s 0 0 0 0"]

    start = Clock.now() - 5s
    _ = collect(["{start} s1 break", "{start + 1h} s1 recovery"])
    down = time.format_duration(Clock.now() - start)
    expect printed_rows("downtime --from {start} --port s1 --ignore-under 1m30s")[1..]
      == ["s1 0.000% {down} 0s {down} 1 0 0 0"]
  })
}

test "downtime needs a start that's before its end, and before now" with scenarios {
  with_tool(() => {
    expect_wrong_downtime(
      each(
        "",
        "--until 2024-03-01",
        "--from 2024-03-01 --until 2024-03-01T01:00:00+01:00",
        "--from 2024-03-02 --until 2024-03-01",
        "--from 9000-01-01",
        "--from 9000-01-01 --until 9001-01-01",
        "--from 2024-03",
        "--from 2023-02-29",
        "--from 2024-03-01T10",
        "--from 2024-03-01T10:00:00",
        "--from 2024-03-01 --until +002024-03-02T00:00:00Z",
      )
    )
  })
}

test "downtime is cut by day or by hour, into at most 10,000 parts" with scenarios {
  with_tool(() => {
    expect_wrong_downtime(
      each(
        "--from 2024-03-01 --by week",
        "--from 2024-03-01 --by",
        "--from 2024-01-01 --until 2025-02-20T16:00:01Z --by hour",
        "--from 1990-01-01 --by day",
      )
    )
  })
}

test "the length to ignore is in the help, and has to be longer than 0s" with scenarios {
  with_tool(() => {
    expect run_command("downtime --help").stdout.contains("--ignore-under LENGTH")
    expect_wrong_downtime("{two_days} --ignore-under {each("0s", "0ms", "-1s", "30", "soon", "")}")
  })
}
