# line-ledger

Keeps a history of the breaks, framing errors, parity errors and overruns on serial ports, in files
that survive a kill or a power cut. Build it with `stet release -o out/line-ledger`, and put out/ on
your PATH.

## Recording
`collect` reads one report per line, as `TIME PORT KIND`. TIME is in RFC 3339, and KIND is `break`,
`recovery`, `framing`, `parity` or `overrun`. It answers each line once it's safely on disk.

    $ line-ledger collect <<END
    2027-01-06T13:58:00Z ttyS0 break
    2027-01-06T14:00:30Z ttyS0 recovery
    2027-01-06T14:10:00Z ttyS1 parity
    2027-01-06T14:20:00Z ttyS1 break
    2027-01-06T14:21:00Z ttyS1 break
    END
    ready 0
    ok 1
    ok 2
    ok 3
    ok 4
    refused line 5: the port already has a break open

A line may have 4,096 bytes, not counting its final line feed. A longer one, even a blank one, gets one
refusal when it or the input ends, and no part of it is recorded.

A PORT is refused if it has a space, a control character, or a character that Unicode calls
default-ignorable, such as U+200B. A port that an earlier build recorded with one stays in the ledger, and
`--port` finds it.

Each start first closes the breaks that were left open, with a `restart` event. To do only that, run
`line-ledger collect < /dev/null`.

The number after `ready` or `ok` is how many reports the ledger holds. A crash can come between saving
a report and answering it, so if the last answer was `ok 4` and the restart says `ready 6`, two more
were saved. A break that's sent again is refused, but any other error would count again.

A break that's dated before 2001-01-01T00:00:00Z is refused with `the time is before 2001`. A break or
recovery that's dated more than 24 hours after the collector's clock, as its line is read, is refused with
`the time is over a day ahead`, and a refused recovery leaves its break open. A clock that's itself before
2001 is unset, so then nothing is refused as ahead. Dates are checked after a line's form, and before its
port's state. Any other report may have any date.

A recovery closes its port's open break. If it's dated before that break's start, the clock may have
been set back, so the break ends where it began, with an unknown length. But if the port already has a
recovery that was reported with that very time, this one is refused with `this recovery is already
recorded`, and the break stays open.

## Asking
These only read, and can run beside the collector. All but `worse` take `--port NAME`. If the ledger has
no event for that port, standard error gets `the ledger has no port named NAME`. The answer and the exit
code are as usual, since a healthy port may never have reported.

    $ line-ledger breaks
    port   start                     end                       lasted  closed by
    ttyS0  2027-01-06T13:58:00.000Z  2027-01-06T14:00:30.000Z   2m30s  recovery
    ttyS1  2027-01-06T14:20:00.000Z  -                              -  open

    $ line-ledger hour 2027-01-06T14
    2027-01-06T14:00:00.000Z ttyS0 down since 2027-01-06T13:58:00.000Z
    2027-01-06T14:00:30.000Z ttyS0 recovery
    2027-01-06T14:10:00.000Z ttyS1 parity
    2027-01-06T14:20:00.000Z ttyS1 break

    $ line-ledger worse --window 1h --until 2027-01-06T15:00:00Z
    port   before  latest  rise
    ttyS1       0       2    +2

A break that was closed by `restart` has that restart as its `end`, and `lasted` is `unknown`. The line
may have come back sooner, or later.

`worse` lists the ports with more errors in the latest window than in the one before, by default the
last 24 hours. `counts` totals each port's errors, and `events` lists every event as it was recorded.

### Downtime

    downtime --from TIME [--until TIME] [--by day|hour] [--below PERCENT] [--ignore-under LENGTH]
             [--port NAME]

    $ line-ledger downtime --from 2027-01-06 --until 2027-01-06T15:00:00Z
    port        up   down  unknown  longest  breaks  framing  parity  overruns
    ttyS1  95.555%  40m0s       0s    40m0s       1        0       1         0
    ttyS0  99.722%  2m30s       0s    2m30s       1        0       0         0

The period includes its start but not its end, which is now if `--until` is left out or later than now.
TIME is in RFC 3339, or is a bare date, meaning midnight UTC. `worse --until` takes a bare date too.

At each instant a port is one of these:
- *Down*, inside a break that `breaks` gives a length for, or from the start of an open break onward.
  Breaks that overlap count once.
- *Unknown*, if it isn't down but is inside a break that was closed at restart. That stops at the
  restart, or at the start of the port's next break by time, whichever is sooner.
- *Up* otherwise. A break whose closing is dated before its start adds no time.

`up` is rounded down, so `100.000%` means that nothing was lost. `longest` is the longest unbroken
stretch of down time within the period. The counts are of the errors dated within it, so a break that
began earlier adds time but no count. Every port in the ledger gets a row. The most time lost (down plus
unknown) comes first, then the most errors, then by name.

`--by` cuts the period at each UTC midnight or whole hour, into at most 10,000 parts. Each is reported as
a period of its own, with its start in a first column, `from`. `--below` keeps only the rows whose `up`
is less than PERCENT, a number from 0 to 100 with at most three decimals. The exit code is still 0.

`--ignore-under` overlooks blips. An *outage* is an unbroken stretch of down time, so breaks that overlap
or touch are one. An outage that's shorter than LENGTH is a *blip*, and its time counts as up: it adds
nothing to `down` or `longest`, and `up`, the order and `--below` follow from that. LENGTH is written as
for `worse --window`, such as `500ms`, `30s` or `1m30s`, and must be longer than `0s`.
- An outage of LENGTH or more counts in full. It's judged by its whole length, so a row that has only
  part of it can show a `down` or `longest` of less than LENGTH.
- An outage that's still open is never a blip.
- `unknown` and the counts don't change. A blip's breaks are still counted, and still stop an unknown
  stretch.

### Every command
The ledger is in ./data, or the folder that `--data DIR` names. The exit code is 1 if a line was
refused, 2 for a wrong command line, 3 if the ledger is missing, in use, damaged or can't be written,
and 4 if standard input or output fails. A question whose reader stops early, as `head` does, ends
quietly with 141.

Every command replays the whole history. Three million events take 70 MB on disk, about two seconds to
record, and under a second to replay. A start after a crash may copy the log, and then needs that much
free space again. A year's `downtime` by hour, for 100 ports and that many events, takes about three
seconds and 100 MB of memory.

## Limits
- Every start closes the open breaks, even after a clean stop, and their recoveries are then refused.
- A break is known by its port and its start, so a second one with the same start is refused. A line
  that flaps needs times with fractions of a second.
- A wrong date that's within the bounds above is believed, and no report can be taken back.
- A collector whose clock is over a day slow refuses good breaks and recoveries.
- Names that merely look alike, such as `ttyS0` and `ttySO`, or `é` as one character and as two, are
  still different ports.
- Repeated framing, parity and overrun reports each count.
- A late recovery that was never recorded can't be told from a clock that was set back, and closes the
  open break. That includes one that was refused after a restart, and is then sent again.
- In `downtime`, up only means that no break was recorded, even if the collector was stopped.
- An open break's down time becomes unknown if a restart closes it.
- batches.count is neither synced nor required, so the loss of the log's end can go unnoticed, as the
  next section says.
- Questions have to be asked as the collector's user, since the log's files are private.
- A log that's damaged in the middle, or in its last batch, is refused whole. The remedy is a backup.

## Damage and backups
Every command refuses a damaged ledger, and leaves it as it is. Reports that arrive together are saved
as one batch, and batches.count says how many batches the log has confirmed. So a log that was cut
short is refused too. Each refusal gives its one remedy, on standard error:
- If the log has only lost its end, keep a copy of the folder, and `remove batches.count`. The ledger then
  opens with what's left.
- For any other damage, `restore a backup`. That includes a changed byte, even in the last batch, and a
  missing file of the log. Only after a crash can a changed last batch pass for a lost end.

The log is in events.0 or events.1, and the other of the two is a spare. If the one with the log is missing,
the ledger is damaged, even without batches.count. A missing spare is damage too, unless batches.count is
missing, damaged or 0, and then the collector makes a new spare. A folder that has lost all three files has
no ledger.

The loss of the log's end goes unnoticed in two cases:
- batches.count is missing, damaged or just as old as the log, as when a whole backup is restored. A
  ledger from before that file existed gets one at the collector's next start.
- A power cut kept the latest count off the disk, and the batches that it would have covered are lost
  before the collector's next start. The count isn't synced, since that would double each answer's wait.

To back a ledger up, stop the collector and copy the whole folder.

## What's proved, and what's tested
Proved, of the ports' state that the collector and the questions work from:
- A port's counts equal the events recorded for it.
- A break is recorded once and counted once, and is either open or closed. A port has at most one open.
  That's by the order in which reports arrive, so the times of a port's breaks can still overlap.
- A break is closed by the first recovery or restart on its port that follows it, and then never
  changes. It's marked with which, and ends at that event's time. If that's before its start, it ends
  at its start and is marked as of unknown length. So it never ends before it starts.
- The rules refuse a report only if it would count a break twice, open a second or close none, or if it
  repeats a recorded recovery that's dated before the open break, or if its date is out of the bounds
  that "Recording" gives.

Proved, of the collector:
- Before it takes a report, it closes each break that the replay left open, at the clock's time, and the
  log confirms those closings, all together.
- It accepts a line exactly if it can read a report from it and the rules allow that report. A refused
  line adds nothing.
- It never accepts a line of more than 4,096 bytes.
- A recovery that's already recorded is never accepted to close a break that began after its time.
- It never accepts a break that's dated before 2001. Nor does it accept a break or recovery that's over
  24 hours ahead of the clock as it handles that line, unless the clock is before 2001.
- It gives the log nothing but those closings and the accepted reports, once each and in their order.
- Each `ok` stands for one accepted report, in order, and has that report's number. No answer is printed
  until the log has confirmed every report that was accepted. That every line does get its answer is only
  tested.

Proved, of replay: the events of a batch that can be read are applied in order, unless one would count a
break twice, open a second or close none. A question changes no file.

Proved, of `breaks`: a row shows a length only if a recovery closed the break, and wasn't dated before its
start. That every break is listed, with the right times and length, is only tested.

Proved, of the figures that `downtime` works out from a port's breaks and a list of its errors:
- `down` is exactly the time in the period that the port was down, leaving out blips, and `longest` is the
  longest unbroken stretch of it. `unknown` is exactly the time that it was unknown.
- The counts are of the errors in that list that are dated within the period.
- Without `--ignore-under`, nothing is a blip. A longer LENGTH never gives more `down`, and no LENGTH
  changes `unknown` or a count.
- An open break is never excused, and nor is any part of a break that lasted LENGTH or more.
- Wherever a period is cut in two, `down`, `unknown` and the counts in the parts add up to the whole's.
- `down` plus `unknown` never exceeds the period.
- A break that was closed at restart never adds to `down`.
- The parts that `--by` makes have no gap or overlap.
- A percentage is rounded down, so a part that's less than the whole is never 100%.

The rest of `downtime` is only tested: gathering each port's errors, reading the options and passing them
on, where the period ends and is cut, and turning the figures into rows. That includes which time `up` is
a percentage of, the order, the filters and the layout.

The proofs cover one run, and stop at the calls to the log. These are only tested:
- That replay after a crash gives the synced events in their order, that the collector and the
  questions replay all of them, and so that a restart's closings reach the disk exactly once. The
  real program is run under simulated kills, power cuts, disk faults and races, and the built one is
  killed during a million reports.
- That ledgers from earlier builds open with the same events. There are three samples, among them a
  repeated recovery, misdated reports and a name with an invisible character.
- That a question gets each event once, even if a collector starts while it's reading.
- That damage is refused, and that a crash isn't taken for damage. A small log is cut at every length,
  and has each of its batches' bytes changed.
- That every command gives the same remedy for damage, and that removing batches.count cures all the
  ledgers that it's advised for. That a refusal changes no file and makes none, whichever are
  missing.
- Splitting the input into lines, turning a line into a report, the reason and line number in a
  refusal, and the exit codes. That each line is handled just once, that none is skipped unless it's
  blank, and that no answer waits for a later line. The memory that a long line takes was measured by
  hand.
- All that the questions print. The answers and all six questions are compared with a plain model, on
  generated reports, kills, power cuts and restarts. The model reads each restart's exact time from the
  ledger, and checks that it's between the collector's start and its `ready`.

Checked on every replay: the log's checksums, that it has at least as many batches as batches.count says,
and that no saved event counts a break twice, opens a second or closes none.
