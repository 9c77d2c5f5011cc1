# Reviews

## 2027-01-09, at 84aa5d4
One new bug, in a rescue's list. The code hasn't changed since the review below, so its bugs stand.

### The bug
**A rescue of a file with a block missing from its middle empties pages that it doesn't list.**

    ringstore create db --pages 4
    ringstore put db -t 0=a; ringstore put db -t 1=b; ringstore put db -t 2=c
    { head -c 8192 db; tail -c +12289 db; } > short    # drops the third block of 4,096 bytes
    ringstore copy short rescued --rescue
    ringstore get rescued 0

- Right: page 0 is listed, since it has lost `a`. README.md says to rescue a store "of the wrong
  size" and check the listed pages, and rule 11 of NOTES.md says that every other page has its latest
  commit. Neither limit applies: no slot got its older bytes back, and the store isn't an older one.
- Seen: it lists pages 1, 2 and 3, and exits with 0. Page 0 is empty, with no warning.
- With `+16385`, which drops two blocks, page 2 is emptied and not listed, though its `c` is still
  whole in the file. In an older store, an added sector can have the same result.
- A user can get there from a bad sector. A rescue refuses a file that has one, so they first save
  what they can. With that block's read failing, `dd bs=4096 conv=noerror` made exactly `short`.
  With `conv=noerror,sync` the rescue was right: it listed page 0, and kept `b` and `c`.

### For the owner to decide
README.md states each of these, and the review below doesn't list them. I saw each one.
- One failed read stops `inspect`, `salvage` and a rescue, with only "the system reported an error".
  README.md doesn't say what to do next, and one natural try leads to the bug above.
- After `put db -t 0=old`, `put db -t 0=new` and `put db -t 1=x`, give the slot of `new` its older
  bytes. `get` says that a committed version is missing. But a rescue lists nothing, exits with 0 and
  keeps `old`, just as if the store were sound.
- Load 1,000 pages in one commit, and cut the last 8,192 bytes off the file. A rescue empties and
  lists all 1,000, though 999 are intact. `salvage` gets them back only one at a time.
- In an older store whose only written pages are 0 and 1, zero both. `get` prints an empty page and
  exits with 0, and a rescue lists nothing. The program never says that a store is an older one.

### What was tried, and held
- 3,000 random histories of 18 steps, against a separate model, in which today's program shared a
  store with builds of 7697b3d, 865c84c, d20b232 and bfdc793. They had torn commits, forgets and
  copies. Some 12,000 damaged files were read and rescued along the way: a flipped bit, noise, 0xFF,
  a sector in the wrong place, dropped or added, and a file cut short or extended. Reads were right,
  were refused, or undid just the latest commit. Rescues kept only commits, and missed a loss only
  where a sector had been moved, dropped or added.
- Seven kinds of error, and SIGINT, SIGTERM and SIGHUP, at the file calls of all eight commands. No
  store was left half made or half changed. One case exited with 0 wrongly: `run db < script` ran
  nothing if its first read gave EOPNOTSUPP. I know of no disk that does that, so I don't count it.
- `run` on a terminal, on a non-blocking socket a byte at a time, on a file that's partly read, and
  with a line of 48 MB. `put -f` on a FIFO whose writer comes late, and on a pipe that stalls for 70 s.
- Paths with `/./` and `..`, chains of links, `/dev/fd`, long names, and odd numbers and options.
- A loop of `put`s, which doesn't starve a reader, and 300 `put`s at once, which all committed.
- 100,000 small commits after one of a million pages, and a broken ring of a million pages in random
  order through `get`, `inspect`, a rescue and `forget`. Each took under 3 s.

## 2027-01-08, at 892a447
Two bugs, neither of them in commits, recovery or `forget`.

### Bugs, worst first
**1. Growing, backing up or rescuing a private store lets every user read it.** With umask 022:

    ringstore create db --pages 8 && chmod 600 db
    ringstore put db -t 0=hunter2
    ringstore copy db backup
    ringstore copy db bigger --pages 100 --page-size 8000 && mv bigger db    # as README.md says
    stat -c '%a %n' db backup

- Right: 600 for both, as `cp` gives. README.md says to use `copy` and not `cp`, stores may hold
  passwords, and growing a store shouldn't change who can read it.
- Seen: 644 for both, with `hunter2` in each and no warning. `--rescue` gives 644 too.

**2. Readers that overlap keep a writer out for as long as they keep coming.**

    ringstore create db --pages 100000    # 1.2 GB
    for i in 1 2 3 4; do timeout 200 sh -c 'while :; do ringstore get db 0; done' & done
    sleep 1; timeout 180 ringstore put db -t 0=b

- Right: the `put` commits within seconds. Alone, it and a `get` each take 0.1 s. NOTES.md says
  that a command waits for its turn, but here nobody holds the store for long and no turn comes.
- Seen: it was still waiting after 3 minutes, while some 9,000 later `get`s went ahead of it. It
  advised ending "the run that has" the lock. On a million small pages, just two such loops held a
  `put` up for 108 s. On 10,000 pages, four held it up for only 0.4 s.

### For the owner to decide
I saw each of these. The first two aren't in README.md.
- A `copy` that's stopped by Ctrl-C or a kill leaves a hidden `.NEW.….saving~` with the pages so
  far. A password was still in it after `forget` and `rm NEW`. Copying to NEW again removes it.
- After `put db -t 0=a -t 1=b`, `put db -t 0=c -t 1=d` and `forget db 0`, zero page 1's newest slot.
  A rescue then lists page 0 and leaves it empty, though `c` is intact and `forget`'s marks show
  that it committed. `inspect` calls it unfinished. `salvage` does print it.

The rest are limits that README.md already states, and that can still hurt.
- Damage to the latest commit undoes it without a word. After `hunter2` and then `oops`, with the
  slot of `oops` zeroed, `forget` exits with 0 and `get` prints `hunter2`.
- One changed byte in the header's unused padding stops both `salvage` and a rescue.
- A `put` between the `copy` and the `mv` that grow a store exits with 0, and is lost.
- A script that calls `get` while it feeds a `run` that has had a `get` line hangs.

### What was tried, and held
- About 2,000 random histories of 25 steps through the built program, against a separate model, on
  both formats and with 2 to 32 slots. They had commits, forgets and copies, with commits and
  forgets cut off sector by sector, and in the new format, zeroed sectors and rescues.
- A kill and an I/O error at each write and flush of `put` and `forget`.
- Six `run`s adding to one counter, beside `forget` and `copy`.
- A store cut short or replaced while in use, links, pipes, closed and full streams, odd file
  names, the program piped into itself, and README.md's examples.
- Every character but NUL, and bytes that aren't UTF-8, in `put -t`. CR, NUL and a BOM in `run`.
- A commit of a million pages, a `put` of 40,000 files, and 16 MiB pages with 32 slots. Each took
  under 2 s.
