#!/bin/sh
# Runs the built program on the largest page, and on a ring of 100,000 pages.
set -eu

"$PROGRAM" create wide --pages 1 --page-size 16777216 --slots 2
head -c 16777216 /dev/urandom > noise
"$PROGRAM" put wide -f 0=noise
"$PROGRAM" get wide 0 | cmp - noise
"$PROGRAM" copy wide wider --pages 2
"$PROGRAM" get wider 0 | cmp - noise

# Once the noise is forgotten, the file has little but zeros.
"$PROGRAM" put wide -t 0=quiet
"$PROGRAM" forget wide 0
[ "$("$PROGRAM" get wide 0)" = quiet ]
[ "$(tr -d '\000' < wide | wc -c)" -lt 200 ]

"$PROGRAM" create long --pages 100000 --page-size 400 --slots 2
for text in old new; do
  { seq -f "put %g $text" 0 99999; echo commit; } | "$PROGRAM" run long > /dev/null
done
[ "$("$PROGRAM" inspect long | grep -c 'ring closed')" = 100000 ]

# Without the write to its last page, none of the second ring counts.
dd if=/dev/zero of=long bs=512 seek=$((8 + 2 * 99999)) count=1 conv=notrunc 2> /dev/null
[ "$("$PROGRAM" inspect long | grep -c unfinished)" = 99999 ]
"$PROGRAM" put long -t 99999=later
[ "$("$PROGRAM" get long 99998)" = old ]
[ "$("$PROGRAM" inspect long | grep -c 'ring superseded')" = 99999 ]

"$PROGRAM" copy long backup --page-size 5 --slots 3
[ "$("$PROGRAM" get backup 99998) $("$PROGRAM" get backup 99999)" = 'old later' ]

# A backup that's cut off after page 49,999 loses just the rest. That page is listed too, since it
# has a slot after its version.
truncate -s $((4096 + 3 * 512 * 50000)) backup
"$PROGRAM" copy backup rescued --rescue > list
{ echo 'page 49999: kept version 1'; seq -f 'page %g: kept version 0' 50000 99999; } | cmp - list
[ "$("$PROGRAM" get rescued 49999)" = old ]
