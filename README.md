# line-ledger

line-ledger keeps a history of the breaks, framing errors, parity errors and overruns on serial
ports, for technicians who look after racks of equipment. It tells you which ports are getting
worse, how long each break lasted, and what happened in a given hour. Its files survive a kill or a
power cut.

Build it with `stet release -o out/line-ledger`, and put out/ on your PATH.

## Recording errors
The collector reads one report per line, as `TIME PORT KIND`. TIME is in RFC 3339, and KIND is
`break`, `recovery`, `framing`, `parity` or `overrun`. A break stays open until its port reports a
recovery. Try this in an empty folder:

    $ line-ledger collect <<END
    2027-01-06T13:58:00Z ttyS0 break
    2027-01-06T14:00:30Z ttyS0 recovery
    2027-01-06T14:10:00Z ttyS1 parity
    2027-01-06T14:20:00Z ttyS1 break
    2027-01-06T14:21:00Z ttyS1 break
    END
    ready 0
    journal: events wasn't in data, so a new empty one was created there
    ok 1
    ok 2
    ok 3
    ok 4
    refused line 5: the port already has a break open

The `journal` notice goes to standard error, and only when the ledger is new. The ledger is in
./data, unless `--data DIR` names another folder. An `ok` means that the report is safely on disk,
and the number after `ready` or `ok` is how many reports the ledger holds.

## Asking questions
The questions only read the ledger, so they can run beside the collector.

    $ line-ledger breaks
    port   start                     end                       lasted  closed by
    ttyS0  2027-01-06T13:58:00.000Z  2027-01-06T14:00:30.000Z   2m30s  recovery
    ttyS1  2027-01-06T14:20:00.000Z  -                              -  open

    $ line-ledger hour 2027-01-06T14
    2027-01-06T14:00:00.000Z ttyS0 down since 2027-01-06T13:58:00.000Z
    2027-01-06T14:00:30.000Z ttyS0 recovery
    2027-01-06T14:10:00.000Z ttyS1 parity
    2027-01-06T14:20:00.000Z ttyS1 break

    $ line-ledger worse --window 1h --until 2027-01-06T15:00:00Z
    port   before  latest  rise
    ttyS1       0       2    +2

    $ line-ledger downtime --from 2027-01-06 --until 2027-01-06T15:00:00Z
    port        up   down  unknown  longest  breaks  framing  parity  overruns
    ttyS1  95.555%  40m0s       0s    40m0s       1        0       1         0
    ttyS0  99.722%  2m30s       0s    2m30s       1        0       0         0

`worse` lists the ports with more errors in the latest window than in the one before. By default,
that window is the last 24 hours. `counts` totals each port's errors, and `events` lists every event
as it was recorded. Every question but `worse` takes `--port NAME`.

`downtime` shows how much of a period each port was up, with the most time lost first. The period
ends now unless you give an earlier `--until`, and a bare date means midnight UTC. `up` is rounded
down, so `100.000%` means that nothing was lost. `longest` is the longest *outage*, which is an
unbroken stretch of down time.
- `--by day` or `--by hour` reports each UTC day or hour by itself.
- `--below 99.9` keeps only the rows whose `up` is less than that.
- `--ignore-under 30s` counts each *blip* as up. A blip is an outage that has ended, and was shorter
  than that.

## When the collector restarts
Each start first closes the breaks that were left open, even after a clean stop, with a `restart`
event. To do only that, run `line-ledger collect < /dev/null`. The ledger can't tell when such a
line came back, so `breaks` gives the break's length as `unknown`, and `downtime` counts its time as
`unknown` instead of `down`.

The program that feeds the collector has to allow for this:
- After `ready`, it should send a new break for each line that's still down. Otherwise that line
  looks up, and its recovery is refused.
- A crash can come between saving a report and answering it. The number after `ready` leaves out
  refused lines, so it's `events` that shows which lines were saved. A break that's sent again is
  refused, but a framing error, a parity error or an overrun counts again.

## Limits
- A port's breaks and recoveries must arrive in order. A missed recovery joins two breaks into one.
  So `events` piped into `collect` doesn't copy a ledger, since `collect` refuses its `restart`
  lines.
- A break is known by its port and its start, so a line that flaps needs times with fractions of a
  second.
- A break that's dated before 2001 is refused. So is a break or a recovery that's more than 24 hours
  ahead of the collector's clock, unless that clock is itself before 2001. A clock that's over a day
  slow therefore refuses good reports. Any other wrong date is believed, and no report can be taken
  back.
- A recovery that's dated before its break's start still closes it, with an unknown length and no
  down time, since the clock may have been set back. So does one that was only sent late, unless
  it's already recorded, and then it's refused.
- A line of input may have 4,096 bytes. A port's name can't have a space, or a control or invisible
  character. Names that merely look alike, such as `ttyS0` and `ttySO`, are different ports.
- In `downtime`, up only means that no break was recorded, even if the collector was stopped.
- You have to ask questions as the collector's user, since the log's files are private.
- Every command replays the whole history. Three million events take about two seconds to record,
  and under a second to replay. A year's `downtime` by hour for 100 ports then takes about three
  seconds and 100 MB of memory.
- Three million events take 70 MB on disk if they arrive together. Reports that arrive one at a time
  take about 45 bytes each, which is twice as much. A start after a crash may copy the log, and
  needs room for that.

## Backups and damage
To back a ledger up, stop the collector and copy the whole folder.

Reports that arrive together are saved in the log as one batch, and the file batches.count says how
many batches there should be. Every command refuses a damaged ledger, leaves it as it is, and names
one remedy:
- If the log has only lost its end, keep a copy of the folder, and remove batches.count. The ledger
  then opens with what's left.
- For any other damage, such as a changed byte or a missing file of the log, restore a backup.

A lost end can go unnoticed if batches.count is missing, damaged or out of date. A power cut can
leave it so, since syncing it would double the wait for each answer.

## Exit codes
| Code | Meaning |
|-|-|
| 0 | The command succeeded. |
| 1 | The collector refused a line. |
| 2 | The command line is wrong. |
| 3 | The ledger is missing, in use or damaged, or can't be written. |
| 4 | Standard input or output failed. |
| 141 | A question's reader stopped early, as `head` does. Nothing is printed about it. |

## What is proved, and what is only tested
`stet prove --thorough` checks the proofs, and `stet test --thorough --scripts` runs the tests. The
proofs cover one run of the program, and stop at its calls to the log.

These rules are proved of the ports' state, which the collector and the questions work from:
- A port's counts equal the events recorded for it.
- A break is recorded once and counted once, and is either open or closed. A port has at most one
  open, by the order in which reports arrive, so the times of its breaks can still overlap.
- A break is closed by the first recovery or restart that follows it on its port, is marked with
  which, and then never changes. It ends at that event's time, or else at its own start, if that's
  later, and is then marked as of unknown length.
- Replay applies the events of a readable batch in order, unless one would count a break twice, open
  a second or close none.

These are proved of the collector:
- Before it takes a report, it closes each break that the replay left open, at the clock's time, and
  the log confirms those closings together.
- It never accepts a line of more than 4,096 bytes. It accepts a report that it has read from a line
  if, and only if, the report passes replay's rules, is within the limits on dates, and doesn't
  repeat a recorded recovery that's dated before the open break.
- It gives the log nothing but those closings and the accepted reports, once each and in their
  order.
- Each `ok` stands for one accepted report, in order, and has that report's number. No answer is
  printed until the log has confirmed every report that was accepted.

These are proved of the questions:
- A question changes no file.
- A row of `breaks` shows a length only if a recovery closed the break, and wasn't dated before its
  start.
- Given a port's breaks and a list of its errors, `downtime` works out exactly the time that it was
  down, leaving out blips, the longest stretch of that, the time that was unknown, and the errors
  within the period.
- Wherever a period is cut in two, `down`, `unknown` and the counts in the parts add up to the
  whole's. `down` plus `unknown` never exceeds the period. A break that was closed at restart never
  adds to `down`.
- Without a limit on blips, nothing is excused. A longer limit never gives more `down`, and no limit
  changes `unknown` or a count. A break that's open, or that lasted as long as the limit, is never
  excused.
- The parts that `--by` makes have no gap or overlap, and a share that's less than the whole is
  never 100%.

The rest is only tested:
- After a crash, replay gives all the synced events in their order, so a restart's closings reach
  the disk exactly once. The tests simulate kills, power cuts, disk faults and races, and kill the
  built program during a million reports.
- A question gets each event once, even if a collector starts while it's reading.
- Damage is refused with the right remedy and changes no file, and a crash isn't taken for damage.
  Each replay checks the log's checksums and its count of batches.
- Ledgers from earlier builds open with the same events.
- The input is split into lines, and a report is read from each. Each line that isn't blank is
  answered once, without waiting for a later one, and the refusals and exit codes are the right
  ones. The memory that a long line takes was only measured by hand.
- The questions print the right rows. For `downtime`, that includes reading its options, gathering
  the errors, choosing where the period ends and is cut, and turning the figures into a table. The
  collector's answers and all six questions are compared with a slow, plain model, on generated
  reports and restarts.

## Working on it
SPEC.md is the owner's brief, and NOTES.md has the finer rules. The tests that run the whole program
are in src/end_to_end/, with a file for each subject.
