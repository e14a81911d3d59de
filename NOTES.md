# Notes

## Open questions
- **Should a break stay open when the collector stops without a crash?** Today every start closes
  the open breaks. Input that ends looks the same as a feeder that died, and either way nobody was
  watching the line.
- **Can a port drop twice at the same instant?** Today a break is known by its port and its start, so
  that one that's sent again after a crash isn't counted twice. A second break with the same start is
  refused, so a line that flaps needs times with fractions of a second.
- **Should a repeated framing, parity or overrun report be dropped too?** Today each one counts, since
  a burst can have many with the same time.
- **What if a break's recovery, or the restart, is dated before its start?** Today the break is closed
  all the same, ends where it began, and has an unknown length. Refusing would leave it open after a
  clock was set back, and every later break on that port would be lost.

## Rules that must always hold
1. Every break is closed exactly once: by its recovery, or at restart, before any new event is taken.
2. A break is never counted twice, and never lost.
3. A port's error counts equal the events recorded for it.
4. A break never ends before it starts.
5. A port never has more than one break open.
6. After a crash, the ledger has exactly the synced events, in their original order. An event that
   was answered with `ok` is one of them.

## Other rules
- A break that's closed at restart ends at the time of the restart, by the collector's clock. A
  recovery that's reported for it afterward is refused. If the line is still down, report a new break.
- Until that restart, the questions show the break as open.
- An hour begins with at most one break for each port: the latest that hadn't ended. A break that was
  closed at restart doesn't count as lasting past the start of the port's next break.
- A recovery on a port with no open break is refused. A refused line is not recorded.
- A break counts as one error, at its start. Recoveries and restarts aren't errors.
- Reports may arrive out of order of time, and are applied in the order that they arrive.
- Times are kept to the microsecond, and shown in UTC. An hour or a window includes its start but not
  its end.
- A port's name is any printable text without spaces, compared exactly. Blank lines get no answer.
- Only one collector can have a ledger open. If it can't save a report, or write the count of
  batches after it, it stops without answering.
- A question that's asked beside a collector may show reports that are about to be answered. If the
  collector starts meanwhile, the question goes on. It gives up, with exit code 3, at the tenth start
  that interrupts it.
- A damaged ledger is refused and left as it is. That includes one that has lost its end, within the
  limits that README.md gives. A write that a crash tore was never answered, and is dropped at the next
  start.
- Nothing is ever removed from the ledger.
