#!/bin/sh
# Takes backups while commits go on. Each transaction writes one text to all of the pages, so those
# of a backup have to agree.
set -eu

"$PROGRAM" create db --pages 8 --page-size 200000 --slots 2
for n in $(seq 100); do "$PROGRAM" put db $(seq -f "-t %g=v$n" 0 7); done &
writer=$!

for round in $(seq 20); do
  "$PROGRAM" copy db backup
  found=$(seq -f 'get %g' 0 7 | "$PROGRAM" run backup | sort | uniq -c | awk '{ print $1 }')
  if [ "$found" != 8 ]; then
    echo "the pages of backup $round don't agree"
    exit 1
  fi
  rm backup
done

wait $writer
