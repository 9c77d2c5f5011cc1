#!/bin/sh
# Neither readers nor writers that keep coming can keep the other kind out.
set -eu

"$PROGRAM" create db --pages 200000 --page-size 400 --slots 2

# Runs the second command while six loops run the first.
beside() {
  : > going
  for _ in 1 2 3 4 5 6; do
    timeout 60 sh -c "while [ -e going ]; do \"\$PROGRAM\" $1 > /dev/null; done" &
  done

  sleep 0.5
  code=0
  printf 'put 1 c\ncommit\n' | timeout 20 "$PROGRAM" $2 > /dev/null || code=$?
  rm going
  wait
  [ $code = 0 ] || { echo "beside loops of '$1', '$2' exited with $code"; exit 1; }
}

for writer in 'put db -t 0=b' 'run db' 'forget db 0'; do beside 'get db 0' "$writer"; done
beside 'put db -t 0=a' 'get db 0'
