# line-ledger

Keeps a history of the breaks, framing errors, parity errors and overruns on serial ports, in files
that survive a kill or a power cut. Build it with `stet release -o out/line-ledger`, and put out/ on
your PATH.

## Recording
`collect` reads one report per line, as `TIME PORT KIND`. TIME is in RFC 3339, and KIND is `break`,
`recovery`, `framing`, `parity` or `overrun`. It answers each line once it's safely on disk.

    $ line-ledger collect <<END
    2027-01-06T13:58:00Z ttyS0 break
    2027-01-06T14:00:30Z ttyS0 recovery
    2027-01-06T14:10:00Z ttyS1 parity
    2027-01-06T14:20:00Z ttyS1 break
    2027-01-06T14:21:00Z ttyS1 break
    END
    ready 0
    ok 1
    ok 2
    ok 3
    ok 4
    refused line 5: the port already has a break open

Each start first closes the breaks that were left open, with a `restart` event. To do only that, run
`line-ledger collect < /dev/null`.

The number after `ready` or `ok` is how many reports the ledger holds. A crash can come between saving
a report and answering it, so if the last answer was `ok 4` and the restart says `ready 6`, two more
were saved. A break that's sent again is refused, but any other error would count again.

## Asking
These only read, and can run beside the collector. All but `worse` take `--port NAME`.

    $ line-ledger breaks
    port   start                     end                       lasted  closed by
    ttyS0  2027-01-06T13:58:00.000Z  2027-01-06T14:00:30.000Z   2m30s  recovery
    ttyS1  2027-01-06T14:20:00.000Z  -                              -  open

    $ line-ledger hour 2027-01-06T14
    2027-01-06T14:00:00.000Z ttyS0 down since 2027-01-06T13:58:00.000Z
    2027-01-06T14:00:30.000Z ttyS0 recovery
    2027-01-06T14:10:00.000Z ttyS1 parity
    2027-01-06T14:20:00.000Z ttyS1 break

    $ line-ledger worse --window 1h --until 2027-01-06T15:00:00Z
    port   before  latest  rise
    ttyS1       0       2    +2

`worse` lists the ports with more errors in the latest window than in the one before, by default the
last 24 hours. `counts` totals each port's errors, and `events` lists every event as it was recorded.

The ledger is in ./data, or the folder that `--data DIR` names. The exit code is 1 if a line was
refused, 2 for a wrong command line, 3 if the ledger is missing, in use, damaged or can't be written,
and 4 if standard input or output fails.

Every command replays the whole history. Three million events take 70 MB on disk, about two seconds to
record, and under a second to replay.

## Damage and backups
Every command refuses a damaged ledger, and leaves it as it is. Reports that arrive together are saved
as one batch, and batches.count says how many batches the log has confirmed. So a log that was cut
short, or damaged in its last batch, is refused too. To go on with what's left of such a log, keep a
copy of the folder, and remove batches.count.

The loss of the log's end goes unnoticed in two cases:
- batches.count is missing, damaged or just as old as the log, as when a whole backup is restored. A
  ledger from before that file existed gets one at the collector's next start.
- A power cut kept the latest count off the disk, and the batches that it would have covered are lost
  before the collector's next start. The count isn't synced, since that would double each answer's wait.

To back a ledger up, stop the collector and copy the whole folder.

## What's proved, and what's tested
Proved, of the state that the collector and the questions work from:
- A port's counts equal the events recorded for it.
- Every recorded break is counted once, and is either open or closed. A port has at most one open.
- Only a recovery or a restart closes a break. It's marked with which, and then never changes.
- A break never ends before it starts.
- No break is open when the collector begins to take reports.
- The collector prints no answer while an event that it accepted is still waiting for the log to
  confirm it.

Only tested:
- That replay after a crash gives the synced events in their order, and that a restart's closings reach
  the disk exactly once. The real program is run under simulated kills, power cuts and disk faults, and
  the built one is killed during a million reports.
- Reading reports, the wording of answers, and all that the questions print. Answers, `events`, `counts`
  and `breaks` are also compared with a plain model, on generated reports and restarts.

Checked on every replay: the log's checksums, and that each saved event obeys the port rules.
