#!/bin/sh
# Neither readers nor writers that keep coming can keep the other kind out.
set -eu

"$PROGRAM" create db --pages 200000 --page-size 400 --slots 2

# Runs the second command while six loops run the first.
beside() {
  : > going
  for _ in 1 2 3 4 5 6; do
    timeout 60 sh -c "while [ -e going ]; do \"\$PROGRAM\" $1 > /dev/null; done" &
  done

  sleep 0.5
  code=0
  printf 'put 1 c\ncommit\n' | timeout 20 "$PROGRAM" $2 > /dev/null || code=$?
  rm going
  wait
  [ $code = 0 ] || { echo "beside loops of '$1', '$2' exited with $code"; exit 1; }
}

for writer in 'put db -t 0=b' 'run db' 'forget db 0'; do beside 'get db 0' "$writer"; done
beside 'put db -t 0=a' 'get db 0'

# Whoever reads a rescue's list can salvage from the store, even if a writer has come to wait. The
# list is longer than a pipe holds.
"$PROGRAM" create cut --pages 20000 --page-size 400 --slots 2
"$PROGRAM" put cut -t 0=kept
truncate -s 8192 cut
"$PROGRAM" copy cut rescued --rescue | {
  read -r _
  timeout 30 "$PROGRAM" put cut -t 0=refused 2> /dev/null &
  sleep 0.5
  timeout 20 "$PROGRAM" salvage cut 0 1 > salvaged
  cat > /dev/null
  wait
}
[ "$(cat salvaged)" = kept ]
