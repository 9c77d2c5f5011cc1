# Reviews

## 2027-01-08, at 892a447
Two bugs, neither of them in commits, recovery or `forget`.

### Bugs, worst first
**1. Growing, backing up or rescuing a private store lets every user read it.** With umask 022:

    ringstore create db --pages 8 && chmod 600 db
    ringstore put db -t 0=hunter2
    ringstore copy db backup
    ringstore copy db bigger --pages 100 --page-size 8000 && mv bigger db    # as README.md says
    stat -c '%a %n' db backup

- Right: 600 for both, as `cp` gives. README.md says to use `copy` and not `cp`, stores may hold
  passwords, and growing a store shouldn't change who can read it.
- Seen: 644 for both, with `hunter2` in each and no warning. `--rescue` gives 644 too.

**2. Readers that overlap keep a writer out for as long as they keep coming.**

    ringstore create db --pages 100000    # 1.2 GB
    for i in 1 2 3 4; do timeout 200 sh -c 'while :; do ringstore get db 0; done' & done
    sleep 1; timeout 180 ringstore put db -t 0=b

- Right: the `put` commits within seconds. Alone, it and a `get` each take 0.1 s. NOTES.md says
  that a command waits for its turn, but here nobody holds the store for long and no turn comes.
- Seen: it was still waiting after 3 minutes, while some 9,000 later `get`s went ahead of it. It
  advised ending "the run that has" the lock. On a million small pages, just two such loops held a
  `put` up for 108 s. On 10,000 pages, four held it up for only 0.4 s.

### For the owner to decide
I saw each of these. The first two aren't in README.md.
- A `copy` that's stopped by Ctrl-C or a kill leaves a hidden `.NEW.….saving~` with the pages so
  far. A password was still in it after `forget` and `rm NEW`. Copying to NEW again removes it.
- After `put db -t 0=a -t 1=b`, `put db -t 0=c -t 1=d` and `forget db 0`, zero page 1's newest slot.
  A rescue then lists page 0 and leaves it empty, though `c` is intact and `forget`'s marks show
  that it committed. `inspect` calls it unfinished. `salvage` does print it.

The rest are limits that README.md already states, and that can still hurt.
- Damage to the latest commit undoes it without a word. After `hunter2` and then `oops`, with the
  slot of `oops` zeroed, `forget` exits with 0 and `get` prints `hunter2`.
- One changed byte in the header's unused padding stops both `salvage` and a rescue.
- A `put` between the `copy` and the `mv` that grow a store exits with 0, and is lost.
- A script that calls `get` while it feeds a `run` that has had a `get` line hangs.

### What was tried, and held
- About 2,000 random histories of 25 steps through the built program, against a separate model, on
  both formats and with 2 to 32 slots. They had commits, forgets and copies, with commits and
  forgets cut off sector by sector, and in the new format, zeroed sectors and rescues.
- A kill and an I/O error at each write and flush of `put` and `forget`.
- Six `run`s adding to one counter, beside `forget` and `copy`.
- A store cut short or replaced while in use, links, pipes, closed and full streams, odd file
  names, the program piped into itself, and README.md's examples.
- Every character but NUL, and bytes that aren't UTF-8, in `put -t`. CR, NUL and a BOM in `run`.
- A commit of a million pages, a `put` of 40,000 files, and 16 MiB pages with 32 slots. Each took
  under 2 s.
