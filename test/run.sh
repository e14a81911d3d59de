#!/bin/sh
# Kills the built program, $PROGRAM, in the middle of a large feed, and then finishes the feed from
# where the ledger says it got to. It runs in an empty folder.
set -eu

# A million reports on 200 ports. Every port goes through the five kinds in turn. One more port is
# down throughout, so that the kill always leaves a break open.
awk 'BEGIN {
  split("break parity framing recovery overrun", kinds)
  print "2020-01-01T00:00:00.000Z stuck break"
  for (i = 0; i < 1000000; i++) {
    port = i % 200
    printf "2020-01-01T00:%02d:%02d.%03dZ ttyS%d %s\n", \
      i / 60000, i / 1000 % 60, i % 1000, port, kinds[int(i / 200) % 5 + 1]
  }
  print "2020-01-01T00:59:00.000Z stuck recovery"
}' > feed

# The pipe stays open after the feed's first part, so the collector can only end by the kill.
mkfifo pipe
"$PROGRAM" collect < pipe > answers &
collector=$!
exec 3> pipe
head -n 500300 feed >&3
kill -9 "$collector"
wait "$collector" || [ $? = 137 ]
exec 3>&-

answered=$(grep -c '^ok ' answers)
"$PROGRAM" breaks > before
open=$(awk '$5 == "open"' before | wc -l)
saved=$("$PROGRAM" collect < /dev/null | sed 's/^ready //')
[ "$open" -ge 1 ]
[ "$saved" -ge "$answered" ]
head -n "$saved" feed > expected
"$PROGRAM" events | grep -v ' restart$' | cmp - expected

# The recoveries of the breaks that the restart closed are refused, and nothing else is.
tail -n "+$((saved + 1))" feed | "$PROGRAM" collect > answers || [ $? = 1 ]
[ "$(grep -c '^refused' answers)" -eq "$open" ]
"$PROGRAM" breaks > after
[ "$(grep -c 'restart$' after)" -eq "$open" ]
[ "$(grep -c 'recovery$' after)" -eq $((200001 - open)) ]
[ "$("$PROGRAM" counts | grep -cE '^ttyS[0-9]+( +1000){4} +-$')" -eq 200 ]

[ "$("$PROGRAM" hour 2020-01-01T00 | wc -l)" -eq $((1000002 - open)) ]
[ "$("$PROGRAM" worse --until 2020-01-02T00:00:00Z | grep -c '+4000$')" -eq 200 ]

# The most parts that a period may have, for every port. All of the errors are in the first.
"$PROGRAM" downtime --from 2020-01-01 --until 2021-02-20T16:00:00Z --by hour > hourly
[ "$(wc -l < hourly)" -eq $((201 * 10000 + 1)) ]
[ "$(grep -cE '^2020-01-01T00:00:00.000Z +ttyS.*( +1000){4}$' hourly)" -eq 200 ]
[ "$(grep -cE 'stuck +0.000% +0s +1h0m0s +0s' hourly)" -eq 10000 ]

# Each outage lasted 600 ms, so a longer limit excuses them all, and leaves the rest as it was.
"$PROGRAM" downtime --from 2020-01-01 --until 2021-02-20T16:00:00Z --by hour \
  --ignore-under 601ms > excused
[ "$(awk 'NR > 1 && $4 == "0s" && $6 == "0s"' excused | wc -l)" -eq $((201 * 10000)) ]
unknown_and_counts() { awk '{ print $1, $2, $5, $7, $8, $9, $10 }' "$1" | LC_ALL=C sort | cksum; }
[ "$(unknown_and_counts excused)" = "$(unknown_and_counts hourly)" ]
"$PROGRAM" downtime --from 2020-01-01 --until 2020-01-02 > daily
"$PROGRAM" downtime --from 2020-01-01 --until 2020-01-02 --ignore-under 600ms | cmp - daily
rm hourly excused

# A copy that was cut short is refused, and left as it is.
cp -R data short
for log in short/events.0 short/events.1; do
  head -c 1000000 "$log" > part
  mv part "$log"
done
cksum short/* > sums
for command in events counts collect; do
  code=0
  "$PROGRAM" --data short "$command" < /dev/null > output 2> complaint || code=$?
  [ "$code" = 3 ]
  [ ! -s output ]
  grep -qE 'damaged.*(restore a backup|remove batches.count)' complaint
done
cksum short/* | cmp - sums

# A line of 300 MB gets one refusal, whether a line feed or the input ends it.
endless() { head -c 300000000 /dev/zero; }
{ head -n 1 feed; endless; echo; tail -n 1 feed; endless; } |
  "$PROGRAM" --data long collect > answers || [ $? = 1 ]
cmp answers - <<END
ready 0
ok 1
refused line 2: the line is longer than 4096 bytes
ok 2
refused line 4: the line is longer than 4096 bytes
END

# Output that's lost is reported.
if [ -c /dev/full ]; then
  for command in events breaks "downtime --from 2020-01-01" collect; do
    code=0
    "$PROGRAM" $command < /dev/null > /dev/full || code=$?
    [ "$code" = 4 ]
  done
fi

# A question whose reader has had enough ends quietly, as other tools do.
{ "$PROGRAM" events 2> complaint || echo $? > code; } | head -n 1 > /dev/null
[ "$(cat code)" = 141 ]
[ ! -s complaint ]
