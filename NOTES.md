# Notes

## Rules that must always hold
1. Every break is closed exactly once: by its recovery, or at restart, before any new event is
   taken. It's never counted twice, and never lost.
2. A port's error counts equal the events recorded for it.
3. A break never ends before it starts.
4. A port never has more than one break open.
5. After a crash, the ledger has exactly the synced events, in their original order. An event that
   was answered with `ok` is one of them.
6. A new report of a recovery that's already recorded never closes a break that began after its
   time.
7. No new break is dated before 2001, and no new break or recovery more than 24 hours after the
   collector's clock, unless that clock is itself before 2001.
8. A ledger that an earlier build could open still opens, with the same events in the same order,
   and `--port` finds each of its ports. So a new refusal applies to reports as they arrive, and
   never to replay.
9. A ledger that's refused as damaged is left exactly as it was, and gets no new file. If the
   refusal says to remove batches.count, that always cures it.
10. `breaks` gives a length only where both the drop and the recovery were reported, and a break
    that was closed at restart never adds to `down`.
11. In `downtime`, no instant counts twice. So `down` plus `unknown` never exceeds the period, and
    wherever a period is cut in two, a port's `down`, `unknown` and error counts in the parts add up
    to the whole's.
12. `--ignore-under` only takes away down time. A longer LENGTH never gives a port more `down`, and
    no LENGTH changes `unknown` or an error count, or excuses an outage that's still open.

## Other rules

### Recording
- Reports may arrive out of order of time, and are applied in the order that they arrive. A refused
  line is not recorded, and a blank one gets no answer, unless it's too long.
- A line's size leaves out its final line feed, but counts a carriage return, and a byte-order mark,
  which is ignored at the start of the input. A line that's too long gets one refusal, when it or
  the input ends.
- A line's form is checked first, then its date, by the clock as it's read, and then its port's
  state.
- An invisible character in a port's name is one that Unicode calls default-ignorable, such as
  U+200B. Names are compared exactly, so `é` as one character and as two are different ports.
- A recovery on a port with no open break is refused. A recovery that's refused for its date, or as
  a repeat, leaves the break open.
- Only one collector can have a ledger open. If it can't save a report, or write the count of
  batches after it, it stops without answering.

### Times
- Times are kept to the microsecond, and shown in UTC. An hour, a window or a period includes its
  start but not its end.
- A TIME on the command line may be spelled in any way that a report's may, so its offset can be
  `+01` or `+0100` too. `worse --until` takes a bare date, as `downtime` does, and it alone takes a
  year with a sign and six digits.
- A LENGTH is written like `500ms`, `30s` or `1m30s`, and must be longer than `0s`.

### Questions
- A break counts as one error, at its start. Recoveries and restarts aren't errors.
- A break that the collector left open is shown as open until the collector restarts, and then has
  that restart as its `end`. A break whose closing is dated before its start ends where it began.
- An hour begins with at most one break for each port: the latest that hadn't ended. A break that
  was closed at restart doesn't count as lasting past the start of the port's next break.
- If the ledger has no event for the port that `--port` names, standard error gets
  `the ledger has no port named NAME`. The answer and the exit code are as usual, since a healthy
  port may never have reported.
- A question that's asked beside a collector may show reports that are about to be answered. If the
  collector starts meanwhile, the question goes on. It gives up, with exit code 3, at the tenth
  start that interrupts it.

### Downtime
- A port is down inside a break that `breaks` gives a length for, and from the start of an open
  break onward.
- If it isn't down, it's unknown inside a break that was closed at restart. That stops at the
  restart, or sooner at the start of the port's next break by time, even one that adds no time
  itself.
- `longest` and the counts cover only what's within the period, so a break that began earlier adds
  time but no count.
- Every port in the ledger gets a row. Time lost is `down` plus `unknown`. Ties go to the most
  errors, and then by name.
- A later `--until` is moved back to now before the period is checked and its parts are counted. So
  a `--from` in the future is a wrong command line. That's reported even if the ledger is missing.
- `--by` makes at most 10,000 parts, and gives each one's start in a first column, `from`.
- `--below` takes a number from 0 to 100, as digits, which a point and one to three more digits may
  follow. So `.5`, `5.`, `+5`, `1e2`, `99.9%` and `99.9000` are refused. The rows that it keeps
  don't change the exit code.
- Breaks that overlap or touch are one outage, which is still open if any of them is. If a restart
  closes the open one, the rest is judged alone, since unknown time is no part of an outage.
- An outage is judged by its whole length, including any part that's outside the period or after
  now. So a row can show a `down` or `longest` of less than `--ignore-under`.
- A blip adds nothing to `down` or `longest`, and `up`, the order and `--below` follow from that.
  Its breaks still stop an unknown stretch. A blip inside a break that was closed at restart counts
  as up.

### Crashes and damage
- Nothing is ever removed from the ledger.
- A write that a crash tore was never answered, and is dropped at the next start. Only after a crash
  can a changed last batch pass for a lost end.
- If a crash cuts the first start short, the next one goes on. Until then, the questions may say
  that there's no ledger. Nor is there one in a folder that has lost all three files.
- The log is in events.0 or events.1, and the other is a spare. A ledger that has lost the one with
  the log is damaged, even without batches.count.
- A ledger that has lost only its spare and batches.count opens, and the collector makes them again.
  One that has lost its spare but still counts batches needs a backup. A damaged batches.count
  counts none.
- A batch that can't be read or breaks a rule is damage, and needs a backup, even if its checksum is
  right. `events` may print the events before such a batch, and then refuse the ledger.
