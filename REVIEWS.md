# Reviews

## 2027-01-07, at 83f50d6
**No bug was found.**

### What was tried, on the built program
- A separate model, on 600 random ledgers with restarts, ties and reports out of order. It agreed on
  every `ok` and refusal, on `worse`, on an hour's events, and on 4,800 `downtime` tables that mixed
  `--by`, `--below` and `--ignore-under`.
- Odd times (leap seconds, nanoseconds, before 1970, years 0 and 9999), odd port names and odd LENGTHs.
- 965 starts of the collector, each ended by a signal, beside 982 runs of `events`. No answered report
  was lost, and each break was closed once. Also a second collector, a limit on file size, closed
  standard streams, and a reader and a feeder that stalled for 140 seconds.
- Each file removed, cut at each length, or changed at each byte, before and after crashes. The ledger
  was either whole, or refused and left as it was.
- The folder or its files removed, replaced, overwritten or emptied under a running collector, which
  stopped with exit code 3 and no false `ok`. A ledger reached through a link, one inside another, and
  `events` piped into `collect`.
- Three million events, a million open breaks, and 500,000 breaks in reverse order. No command took more
  than four seconds.

### For the owner to decide
README.md or NOTES.md allows each of these, but they could hurt a user. The worst come first. The
reports are for one port, on one day.

1. **A line that stays down across a restart is then shown as up.** After `break`, a restart and a later
   `recovery`, the recovery is refused, and `downtime` gives `100.000%` from the restart on. A clean
   stop does it too. The feeder has to send a new break, but `ready` doesn't say which ports were
   closed.
2. **A break of unknown length can cost nothing.** With `10:00 break` and `09:59 recovery`, `breaks`
   says that it lasted `unknown`. But the day's `downtime` is `100.000%`, with an `unknown` of `0s`, so
   `--below` never shows the port.
3. **A recovery that's sent twice can wipe out a later outage.** Send `09:00 break`, and restart. Then
   send `09:05 recovery` (refused), `10:00 break`, `09:05 recovery` (`ok`) and `11:25 recovery`
   (refused). The 85 minutes count as up, and 10:00 to 12:00 is `100.000%`. The second break is lost in
   the same way in `09:00 break`, `09:05 recovery`, `09:05 break`, `09:05 recovery` again,
   `11:00 recovery`.
4. **A flap within one tick of the clock loses the outage after it.** Of `09:00:00 break`,
   `09:00:00 recovery`, `09:00:00 break` and `11:00:00 recovery`, the last two are refused, and the day
   is `100.000%`.
5. **A missed recovery joins two breaks.** `09:00 break`, `10:00 break` (refused) and `10:05 recovery`
   give one break that lasted `1h5m0s`, all charged as down. The same happens when `events` is piped
   into a new ledger's `collect`, which refuses the `restart` lines. So that isn't a way to copy a
   ledger.
6. **Without batches.count, answered reports can go missing unnoticed.** With that file removed and the
   log cut short, `events` listed one of two reports, with exit code 0 and no warning. With all three
   files emptied, the collector says `ready 0`.
7. **A framing, parity or overrun report that's sent again counts again.** A feeder that resends after a
   crash, without going by the number after `ready`, inflates `counts` and `worse`.

### Confusing, but harmless
- If the port's next break starts exactly on the hour, `hour` shows a break that was closed at restart as
  `down since`, and then the new `break`, with no closing between them.
- A collector whose folder is replaced by a copy ends with `there's no ledger in DIR`, though there is
  one. The line before that gives the real cause.

## 2027-01-07, second review, at 7438438
**One bug was found.**

### Bug: README.md's way to go on after damage to the last batch doesn't work
The input, in an empty folder:

    echo '2027-01-06T10:00:00Z ttyS0 parity'  | line-ledger collect
    echo '2027-01-06T10:01:00Z ttyS1 framing' | line-ledger collect
    LC_ALL=C sed -i s/ttyS1/ttyS9/ data/events.0    # one byte of the last batch
    rm data/batches.count
    line-ledger events

**The right answer** is the first report, with exit code 0, and then `ready 1` from `collect`. README.md
says that a log "that was cut short, or damaged in its last batch" is refused, and "to go on with what's
left of such a log, keep a copy of the folder, and remove batches.count". It only gives a backup as the
remedy for a log that's damaged in the middle.

**The program** printed `line-ledger: the journal is damaged`, with exit code 3, for all six questions
and for `collect`, just as it did before the file was removed. So without a backup, none of the intact
history can be read, and nothing more can be recorded in that ledger. It's the same for each byte of
the last batch, and whether the collector ended cleanly or was killed. The remedy did work for a log that
was cut short, or zeroed from inside its last batch to the end of the file.

### What else was tried, on the built program
Nothing here lost an answered report, or gave a wrong answer.
- A kill, an I/O error, a full disk or an interruption at each of the collector's file calls, on a new,
  a clean, a killed and a torn ledger: 3,800 runs. Also 564 questions with a failing call.
- 655 power cuts, made by replaying the collector's real writes and dropping some unsynced sectors.
- A question paused at each of its reads while a collector wrote, restarted or crashed, and a collector
  paused at each file call while a question or a second collector ran: 2,454 runs. Also 30,804 questions
  beside a busy collector.
- Input from a terminal, a socket, a non-blocking pipe, a line that hangs up, and a file that's partly
  read, growing, emptied or renamed. Odd line endings, and odd values of `--data`, `--port` and HOUR.
- 768,000 reports sent one at a time, two million with the same time, a year by hour for 2,000 ports,
  and 40,000 open breaks with 4,000-byte names. No question or restart took more than three seconds.

### More for the owner to decide
README.md or NOTES.md allows each of these too. The worst come first.

8. **One misdated report spoils a port's `downtime` for good.** A device that boots without a clock
   sends `1970-01-01T00:00:05Z break`, and then a recovery with the right time. The port is then
   `0.000%` in every earlier period. A recovery dated 2072 for 2027 does the same to every later period,
   while `counts` shows the port as up. Both get `ok`, and no report can be taken back.
9. **Two reports that swap places can hide or invent hours of down time.** Of `09:00:00 break`,
   `09:00:06 break`, `09:00:05 recovery` and `15:00 recovery`, the second and last are refused, and six
   hours down show as `5s`. Of `09:00:05 recovery`, `09:00:00 break`, `15:00:00 break` and
   `15:00:05 recovery`, the first and third are refused, and ten seconds down show as `6h0m5s`.
10. **The number after `ready` doesn't say which lines to send again.** It leaves out refused lines,
    whose answers a crash can lose too. A stray `recovery`, a `parity` and a `framing` were sent, and the
    collector was killed before it answered. It then said `ready 2`. Going on from the third line
    counted the framing error twice.
11. **A name with an invisible character is another port that looks the same.** `ttyS0` followed by
    U+200B is accepted, and `counts` then has two rows that both read `ttyS0`.

### Confusing, but harmless
- README.md's 70 MB for three million events is for reports that arrive together. Sent one at a time,
  they took 47 bytes each, which would be about 140 MB.
- With batches.count and one of the log's files missing, the questions say `there's no ledger`. If it's
  the file with the events, `collect` refuses the ledger, but first makes an empty file in its place.
- A `--port` that isn't in the ledger gives an empty table and exit code 0, so with `--below` a mistyped
  name looks like a port that met its target.
