// The example in README.md. If an answer here has to change, so does that page.
import server/scenarios
import ./helpers { collect, expect_output, lines, with_tool }

test "the README's example runs as shown" with scenarios {
  with_tool(() => {
    result = collect([
      "2027-01-06T13:58:00Z ttyS0 break",
      "2027-01-06T14:00:30Z ttyS0 recovery",
      "2027-01-06T14:10:00Z ttyS1 parity",
      "2027-01-06T14:20:00Z ttyS1 break",
      "2027-01-06T14:21:00Z ttyS1 break",
    ])
    expect result.stdout == lines([
      "ready 0",
      "ok 1",
      "ok 2",
      "ok 3",
      "ok 4",
      "refused line 5: the port already has a break open",
    ])
    expect result.stderr == "journal: events wasn't in data, so a new empty one was created there\n"

    expect_output("breaks", [
      "port   start                     end                       lasted  closed by",
      "ttyS0  2027-01-06T13:58:00.000Z  2027-01-06T14:00:30.000Z   2m30s  recovery",
      "ttyS1  2027-01-06T14:20:00.000Z  -                              -  open",
    ])
    expect_output("hour 2027-01-06T14", [
      "2027-01-06T14:00:00.000Z ttyS0 down since 2027-01-06T13:58:00.000Z",
      "2027-01-06T14:00:30.000Z ttyS0 recovery",
      "2027-01-06T14:10:00.000Z ttyS1 parity",
      "2027-01-06T14:20:00.000Z ttyS1 break",
    ])
    expect_output("worse --window 1h --until 2027-01-06T15:00:00Z", [
      "port   before  latest  rise",
      "ttyS1       0       2    +2",
    ])
    expect_output("downtime --from 2027-01-06 --until 2027-01-06T15:00:00Z", [
      "port        up   down  unknown  longest  breaks  framing  parity  overruns",
      "ttyS1  95.555%  40m0s       0s    40m0s       1        0       1         0",
      "ttyS0  99.722%  2m30s       0s    2m30s       1        0       0         0",
    ])
  })
}
