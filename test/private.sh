#!/bin/sh
# A copy gets its store's permissions from the real disk, whatever the umask.
set -eu

expect_mode() {
  [ "$(stat -c %a "$1")" = "$2" ] || { echo "$1 has mode $(stat -c %a "$1"), not $2"; exit 1; }
}

"$PROGRAM" create db --pages 2
for mask in 000 022 077; do
  for mode in 600 640 666; do
    chmod $mode db
    (umask $mask; "$PROGRAM" copy db "new-$mask-$mode")
    expect_mode "new-$mask-$mode" $mode
  done
done

# Its owner can write it, an empty file narrows it, and a link at NEW is followed.
chmod 444 db
mkdir far
ln -s far/new link
"$PROGRAM" copy db link
expect_mode far/new 644
(umask 077; : > empty)
"$PROGRAM" copy db empty
expect_mode empty 600

# A store that's created still follows the umask.
(umask 027; "$PROGRAM" create made --pages 1)
expect_mode made 640
