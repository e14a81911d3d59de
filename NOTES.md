# Notes

## Rules that must always hold
1. Every break is closed exactly once: by its recovery, or at restart, before any new event is taken.
   It's never counted twice, and never lost.
2. A port's error counts equal the events recorded for it.
3. A break never ends before it starts.
4. A port never has more than one break open.
5. After a crash, the ledger has exactly the synced events, in their original order. An event that
   was answered with `ok` is one of them.
6. A new report of a recovery that's already recorded never closes a break that began after its time.
7. No new break is dated before 2001, and no new break or recovery more than 24 hours after the
   collector's clock, unless that clock is itself before 2001.
8. A ledger that an earlier build could open still opens, with the same events in the same order, and
   `--port` finds each of its ports. So a new refusal applies to reports as they arrive, and never to replay.
9. A ledger that's refused as damaged is left exactly as it was, and gets no new file. If the refusal
   says to remove batches.count, that always cures it.
10. `breaks` gives a length only where both the drop and the recovery were reported, and a break that
    was closed at restart never adds to `down`.
11. In `downtime`, no instant counts twice. So `down` plus `unknown` never exceeds the period, and wherever
    a period is cut in two, a port's `down`, `unknown` and error counts in the parts add up to the whole's.
12. `--ignore-under` only takes away down time. A longer LENGTH never gives a port more `down`, and no
    LENGTH changes `unknown` or an error count, or excuses an outage that's still open.

## Other rules

### Recording
- Reports may arrive out of order of time, and are applied in the order that they arrive.
- A recovery on a port with no open break is refused. A refused line is not recorded.
- A blank line gets no answer, unless it's too long.
- A byte-order mark at the start of the input is ignored. It counts toward its line's 4,096 bytes, as a
  carriage return does.
- Only one collector can have a ledger open. If it can't save a report, or write the count of
  batches after it, it stops without answering.

### Times
- Times are kept to the microsecond, and shown in UTC. An hour or a window includes its start but not
  its end.
- A TIME on the command line may be spelled in any way that a report's may, so its offset can be `+01` or
  `+0100` too. Only `worse --until` also takes a year with a sign and six digits.

### Questions
- A break counts as one error, at its start. Recoveries and restarts aren't errors.
- A break that the collector left open is shown as open until the next start.
- An hour begins with at most one break for each port: the latest that hadn't ended. A break that was
  closed at restart doesn't count as lasting past the start of the port's next break.
- A question that's asked beside a collector may show reports that are about to be answered. If the
  collector starts meanwhile, the question goes on. It gives up, with exit code 3, at the tenth start
  that interrupts it.

### Downtime
- A later `--until` is moved back to now before the period is checked and its parts are counted. So a
  `--from` in the future is a wrong command line. That's reported even if the ledger is missing.
- A PERCENT is digits, which a point and one to three more digits may follow. So `.5`, `5.`, `+5`, `1e2`,
  `99.9%` and `99.9000` are refused.
- Any later break stops an unknown stretch, even one that adds no time itself.
- An outage's whole length includes any part that's dated after now.
- An outage is still open if any of its breaks is, so a short break that touches an open one counts. If
  a restart closes the open one, the rest is judged alone, since unknown time is no part of an outage.
- A blip inside a break that was closed at restart counts as up, and doesn't become unknown.

### Crashes and damage
- A write that a crash tore was never answered, and is dropped at the next start.
- If a crash cuts the first start short, the next one goes on. Until then, the questions may say that
  there's no ledger.
- A ledger that has lost only its spare file and batches.count opens, and the questions answer for it.
  One that has lost its spare but still counts batches needs a backup. The spare can be events.0, since a
  crash can move the log to events.1.
- A batch that can't be read or breaks a rule is damage, and needs a backup, even if its checksum is right.
- Nothing is ever removed from the ledger.
