#!/bin/sh
# Runs large plans whose answers are known through the built program, $PROGRAM.
set -eu

# 50,000 one-day tasks in a row take 10,000 weeks.
awk 'BEGIN {
  print "start 2027-02-01\ntask t0\ndays 1"
  for (i = 1; i < 50000; i++) print "task t" i "\ndays 1\nafter t" (i - 1)
}' > chain.plan
"$PROGRAM" chain.plan --trials 100 > out
grep -qF '95%  Fri 2218-09-25' out
test "$(grep -c '100.0%  #' out)" = 50000

# 1,000 one-day tasks queue through a year's shutdown, and then take two people 100 weeks.
awk 'BEGIN {
  print "start 2027-02-01\ncalendar Standard\noff 2027-02-01 to 2028-01-30\ncrew Pair\npeople 2"
  for (i = 0; i < 1000; i++) print "task t" i "\ndays 1\nneeds 1 Pair"
}' > queue.plan
"$PROGRAM" queue.plan --trials 1000 > out
grep -qF '95%  Fri 2029-12-28' out
test "$(grep -c '100.0%  #' out)" = 1000

# 20,000 one-day tasks queue for one person, and take 4,000 weeks. This needs a second or two.
awk 'BEGIN {
  print "start 2027-02-01\ncrew Solo\npeople 1"
  for (i = 0; i < 20000; i++) print "task t" i "\ndays 1\nneeds 1 Solo"
}' > backlog.plan
timeout 50 "$PROGRAM" backlog.plan --trials 500 > out || { echo "the backlog took too long"; exit 1; }
grep -qF '95%  Fri 2103-09-28' out
test "$(grep -c '100.0%  #' out)" = 20000

# Of 50,000 one-day tasks in a row, all but 10,000 are finished. Those take 2,000 weeks.
awk 'BEGIN {
  print "start 2027-02-01\nstatus 2027-02-08"
  for (i = 0; i < 50000; i++) {
    print "task t" i "\ndays 1" (i > 0 ? "\nafter t" (i - 1) : "")
    if (i <= 40000) print i < 40000 ? "finished 2027-02-05" : "left 1"
  }
}' > update.plan
"$PROGRAM" update.plan --trials 100 > out
grep -qF '40,000 finished, 1 under way, 9,999 not started.' out
grep -qF '95%  Fri 2065-06-05' out
test "$(grep -c '^t[0-9]' out)" = 10000

# 50,000 half-day tasks for one person are booked for a date each, from the last to the first. The
# dates are the first 25 of each month, so they take 2,000 months, and only the last holds up the end.
awk 'BEGIN {
  print "start 2027-01-01\ncalendar Standard\nworks mon to sun\ncrew Solo\npeople 1"
  for (i = 49999; i >= 0; i--) {
    print "task t" i "\ndays 0.5\nneeds 1 Solo"
    printf "booked %d-%02d-%02d\n", 2027 + i / 300, 1 + i / 25 % 12, 1 + i % 25
  }
}' > booked.plan
"$PROGRAM" booked.plan --trials 100 > out
grep -qF '95%  Sun 2193-08-25' out
test "$(grep '100.0%  #' out | cut -d ' ' -f 1)" = t49999

# Of 50,000 one-day tasks for two people, half need one of them, and half need both and are booked for
# the second day. Those take 5,000 weeks from then. The others are done two at a time, in 2,500.
awk 'BEGIN {
  print "start 2027-02-01\ncrew Pair\npeople 2"
  for (i = 0; i < 50000; i++) {
    print "task t" i "\ndays 1\n" (i % 2 ? "needs 2 Pair\nbooked 2027-02-02" : "needs 1 Pair")
  }
}' > reserved.plan
"$PROGRAM" reserved.plan --trials 100 > out
grep -qF '95%  Fri 2170-10-26' out
test "$(grep -c 'Tue 2027-02-02     0.0%$' out)" = 24999
grep -qE '^t1 +Tue 2027-02-02   100.0%$' out
