#!/bin/sh
# Kills the built program as it commits. Transaction N writes N to each of eight pages, so they have
# to agree, on the last commit that was reported or on the one after it.
set -eu

awk 'BEGIN {
  for (n = 1; n <= 20000; n++) {
    for (page = 0; page < 8; page++) print "put", (page + n) % 8, n
    print "commit"
  }
}' > commits
{ seq -f 'put %g 0' 0 7; echo commit; } > reset
"$PROGRAM" create db --pages 8 --page-size 200000 --slots 2

for round in $(seq 10 39); do
  "$PROGRAM" run db < reset > /dev/null
  : > reported
  "$PROGRAM" run db < commits > reported &
  sleep "0.0$round"
  kill -9 $!
  wait $! 2> /dev/null || true

  count=$(wc -l < reported)
  seq -f 'get %g' 0 7 | "$PROGRAM" run db > pages
  found=$(sort -u pages)
  if [ "$found" != "$((count))" ] && [ "$found" != "$((count + 1))" ]; then
    echo "$count commits were reported, but the pages hold: $found"
    exit 1
  fi
done
