# Reviews

## 2027-01-07, at 83f50d6
**No bug was found.**

### What was tried, on the built program
- A separate model, on 600 random ledgers with restarts, ties and reports out of order. It agreed on
  every `ok` and refusal, on `worse`, on an hour's events, and on 4,800 `downtime` tables that mixed
  `--by`, `--below` and `--ignore-under`.
- Odd times (leap seconds, nanoseconds, before 1970, years 0 and 9999), odd port names and odd LENGTHs.
- 965 starts of the collector, each ended by a signal, beside 982 runs of `events`. No answered report
  was lost, and each break was closed once. Also a second collector, a limit on file size, closed
  standard streams, and a reader and a feeder that stalled for 140 seconds.
- Each file removed, cut at each length, or changed at each byte, before and after crashes. The ledger
  was either whole, or refused and left as it was.
- The folder or its files removed, replaced, overwritten or emptied under a running collector, which
  stopped with exit code 3 and no false `ok`. A ledger reached through a link, one inside another, and
  `events` piped into `collect`.
- Three million events, a million open breaks, and 500,000 breaks in reverse order. No command took more
  than four seconds.

### For the owner to decide
README.md or NOTES.md allows each of these, but they could hurt a user. The worst come first. The
reports are for one port, on one day.

1. **A line that stays down across a restart is then shown as up.** After `break`, a restart and a later
   `recovery`, the recovery is refused, and `downtime` gives `100.000%` from the restart on. A clean
   stop does it too. The feeder has to send a new break, but `ready` doesn't say which ports were
   closed.
2. **A break of unknown length can cost nothing.** With `10:00 break` and `09:59 recovery`, `breaks`
   says that it lasted `unknown`. But the day's `downtime` is `100.000%`, with an `unknown` of `0s`, so
   `--below` never shows the port.
3. **A recovery that's sent twice can wipe out a later outage.** Send `09:00 break`, and restart. Then
   send `09:05 recovery` (refused), `10:00 break`, `09:05 recovery` (`ok`) and `11:25 recovery`
   (refused). The 85 minutes count as up, and 10:00 to 12:00 is `100.000%`. The second break is lost in
   the same way in `09:00 break`, `09:05 recovery`, `09:05 break`, `09:05 recovery` again,
   `11:00 recovery`.
4. **A flap within one tick of the clock loses the outage after it.** Of `09:00:00 break`,
   `09:00:00 recovery`, `09:00:00 break` and `11:00:00 recovery`, the last two are refused, and the day
   is `100.000%`.
5. **A missed recovery joins two breaks.** `09:00 break`, `10:00 break` (refused) and `10:05 recovery`
   give one break that lasted `1h5m0s`, all charged as down. The same happens when `events` is piped
   into a new ledger's `collect`, which refuses the `restart` lines. So that isn't a way to copy a
   ledger.
6. **Without batches.count, answered reports can go missing unnoticed.** With that file removed and the
   log cut short, `events` listed one of two reports, with exit code 0 and no warning. With all three
   files emptied, the collector says `ready 0`.
7. **A framing, parity or overrun report that's sent again counts again.** A feeder that resends after a
   crash, without going by the number after `ready`, inflates `counts` and `worse`.

### Confusing, but harmless
- If the port's next break starts exactly on the hour, `hour` shows a break that was closed at restart as
  `down since`, and then the new `break`, with no closing between them.
- A collector whose folder is replaced by a copy ends with `there's no ledger in DIR`, though there is
  one. The line before that gives the real cause.
