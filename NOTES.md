# Notes

## Open questions
- Should a ledger be refused if it has lost batches.count and only the log's spare file? That can be
  events.0, since a crash can move the log to events.1. Earlier builds' collectors opened it with all its
  events, so by rule 8 it still opens, and the questions now answer too. With batches.count present it's
  refused as before, and the remedy is a backup, since what it lost isn't its end.

## Rules that must always hold
1. Every break is closed exactly once: by its recovery, or at restart, before any new event is taken.
2. A break is never counted twice, and never lost.
3. A port's error counts equal the events recorded for it.
4. A break never ends before it starts.
5. A port never has more than one break open.
6. After a crash, the ledger has exactly the synced events, in their original order. An event that
   was answered with `ok` is one of them.
7. A recovery that's already recorded never closes a break that began after its time. A break that an
   earlier build closed that way stays closed.
8. A ledger that an earlier build could open still opens, with the same events in the same order, and
   `--port` finds each of its ports. So a new refusal applies to reports as they arrive, and never to replay.
9. `breaks` gives a length only where both the drop and the recovery were reported.
10. Wherever a period is cut in two, a port's `down`, `unknown` and error counts in the parts add up
    exactly to those of the whole.
11. No instant counts twice, so `down` plus `unknown` never exceeds the period.
12. A break that was closed at restart never adds to `down`.
13. `--ignore-under` never changes `unknown` or an error count.
14. A longer `--ignore-under` never gives a port more `down`. Without the option, nothing is excused.
15. An outage that's still open is never a blip.
16. No new break is dated before 2001, and no new break or recovery more than 24 hours after the
    collector's clock, unless that clock is itself before 2001.
17. A refusal that says to remove batches.count is always cured by that.
18. A ledger that's refused as damaged is left exactly as it was, and gets no new file.

## Other rules
- A break that's closed at restart ends at the time of the restart, by the collector's clock. A
  recovery that's reported for it afterward is refused, unless a newer break is open, which it closes
  if it's not a repeat. If the line is still down, report a new break.
- Until that restart, the questions show the break as open.
- An hour begins with at most one break for each port: the latest that hadn't ended. A break that was
  closed at restart doesn't count as lasting past the start of the port's next break.
- A recovery on a port with no open break is refused. A refused line is not recorded.
- A break counts as one error, at its start. Recoveries and restarts aren't errors.
- Reports may arrive out of order of time, and are applied in the order that they arrive.
- Times are kept to the microsecond, and shown in UTC. An hour or a window includes its start but not
  its end.
- A TIME for `downtime` may be spelled in any way that a report's may, so its offset can be `+01` or
  `+0100` too. `worse --until` also takes a year with a sign and six digits.
- A PERCENT is digits, which a point and one to three more digits may follow. So `.5`, `5.`, `+5`, `1e2`,
  `99.9%` and `99.9000` are refused.
- `downtime` moves a later `--until` back to now before it checks the period and counts its parts. So a
  `--from` in the future is a wrong command line. That's reported even if the ledger is missing.
- Any later break stops an unknown stretch, even one that adds no time itself.
- An outage's whole length, which rule 10 needs it to be judged by, includes any part that's dated after
  now.
- An outage is still open if any of its breaks is, so a short break that touches an open one counts. If
  a restart closes the open one, the rest is judged alone, since unknown time is no part of an outage.
- A blip inside a break that was closed at restart counts as up, and doesn't become unknown.
- A port's name is compared exactly. Blank lines get no answer, unless they're too long.
- A byte-order mark at the start of the input is ignored. It counts toward its line's 4,096 bytes, as a
  carriage return does.
- Only one collector can have a ledger open. If it can't save a report, or write the count of
  batches after it, it stops without answering.
- A question that's asked beside a collector may show reports that are about to be answered. If the
  collector starts meanwhile, the question goes on. It gives up, with exit code 3, at the tenth start
  that interrupts it.
- A write that a crash tore was never answered, and is dropped at the next start.
- If a crash cuts the first start short, the next one goes on. Until then, the questions may say that
  there's no ledger.
- A batch that can't be read or breaks a rule is damage, and needs a backup, even if its checksum is right.
- Nothing is ever removed from the ledger.
