#!/bin/sh
# Tests the output and exit codes of the built program, $PROGRAM. It runs in an empty folder.
set -eu

# Runs a command, saves what it prints in the files out and err, and checks its exit code.
expect_exit() {
  expected_code=$1
  shift
  code=0
  "$@" > out 2> err || code=$?
  if [ "$code" != "$expected_code" ]; then
    echo "$*: expected exit code $expected_code, but got $code: $(cat err)"
    exit 1
  fi
}

expect_text() {
  grep -qF -- "$2" "$1" || { echo "expected '$2' in $1, but got: $(cat "$1")"; exit 1; }
}

expect_exit 0 "$PROGRAM" create db --pages 4
expect_exit 1 "$PROGRAM" create db --pages 4

# Any bytes come back as they went in, from a file or from an argument.
head -c 4000 /dev/urandom > noise
printf 'a=\377' > odd
expect_exit 0 "$PROGRAM" put db -f 3=noise -t "0=$(cat odd)"
expect_exit 0 "$PROGRAM" get db 3
cmp noise out
expect_exit 0 "$PROGRAM" get db 0
cmp odd out

# The two ends of a pipe don't wait for each other's lock.
"$PROGRAM" get db 3 | "$PROGRAM" put db -f 1=/dev/stdin
expect_exit 0 "$PROGRAM" get db 1
cmp noise out

# Nor does `run` wait for the script that feeds it. The sleep lets it read the first line.
"$PROGRAM" put db -t 0=hello
{ echo 'put 0 new'; sleep 0.2; echo "put 1 $("$PROGRAM" get db 0)"; echo commit; } |
  expect_exit 0 timeout 20 "$PROGRAM" run db
[ "$(cat out) $("$PROGRAM" get db 0) $("$PROGRAM" get db 1)" = 'committed new hello' ]

# A bad line is refused even if the feeder holds the store, and has more to say than a pipe holds.
"$PROGRAM" put db -f 2=noise
yes 'get 2' | head -n 1000 | "$PROGRAM" run db 2> /dev/null |
  expect_exit 1 timeout 20 "$PROGRAM" run db
expect_text err 'line 1: expected put'

# It's also refused if the input never ends.
yes nonsense | expect_exit 1 timeout 20 "$PROGRAM" run db

# A store can be made and written through a link into another folder.
mkdir far
ln -s far/db link
expect_exit 0 "$PROGRAM" create link --pages 1
expect_exit 0 "$PROGRAM" put link -f 0=noise
expect_exit 0 "$PROGRAM" get far/db 0
cmp noise out

# A store isn't copied onto itself by any name, nor do copies in opposite directions hang.
ln far/db twin
for name in link far/db twin; do expect_exit 1 timeout 20 "$PROGRAM" copy link "$name"; done
expect_exit 0 "$PROGRAM" copy db backup
timeout 20 "$PROGRAM" copy backup db 2> /dev/null &
expect_exit 1 timeout 20 "$PROGRAM" copy db backup
expect_exit 1 wait $!

# A rescue makes no store if its list is lost.
truncate -s -1 backup
expect_exit 1 sh -c '"$PROGRAM" copy backup rescued --rescue > /dev/full'
[ ! -s rescued ]
expect_exit 0 "$PROGRAM" copy backup rescued --rescue
expect_text out 'page 3: kept version 1'

expect_exit 1 "$PROGRAM" get missing 0
expect_text err 'no such file or folder'

expect_exit 0 "$PROGRAM" --help
expect_text out usage
