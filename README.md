# ringstore
A page store with no journal and no commit records. Each page has a few version slots in one file.
Every write names the next page and version in its transaction, and the last names the first, so a
closed ring shows that the transaction finished. A commit is one write for each page and one flush.

## Running it
`stet build -o tmp/ringstore` builds it. With that on your PATH:

    ringstore create db --pages 8
    ringstore put db -t 0=ann:100 -t 1=bo:0
    ringstore put db -t 0=ann:70 -t 1=bo:30
    ringstore get db 0                        # ann:70

    # Undo the second transaction's write to page 1, as a power cut could have.
    dd if=/dev/zero of=db bs=4096 seek=6 count=1 conv=notrunc
    ringstore inspect db                      # version 2 of page 0 is unfinished
    ringstore get db 0                        # ann:100

    printf 'put 1 bo:5\ncommit\nget 0\n' | ringstore run db    # committed, and still ann:100

| Command | What it does |
|-|-|
| `create STORE --pages N` | Makes a store, whose size only a `copy` can change. `--page-size` is 4,000 bytes by default, and at most 16 MiB. `--slots` is 3 by default, and from 2 to 32. |
| `put STORE -t PAGE=TEXT -f PAGE=FILE …` | Commits one transaction. |
| `get STORE PAGE` | Prints a page's bytes, or with `--version N` an earlier version that's still kept. |
| `run STORE` | Runs lines of input: `put PAGE TEXT`, `get PAGE`, `commit` and `abort`. `%XX` in a text is any byte. Use it for many commits, or to read and write with nobody in between. |
| `inspect STORE` | Lists the slots, their links and recovery's verdicts. |
| `salvage STORE PAGE VERSION` | Prints any intact version from a damaged store, committed or not, even if the file is cut short. |
| `copy STORE NEW` | Makes a new store with each page's committed contents and version number, and no earlier versions. `--pages`, `--page-size` and `--slots` default to STORE's. `--rescue` copies a damaged store too. |
| `forget STORE PAGE` | Erases everything that the page has held but its current version. |

It exits with 1 for a refusal or an I/O error, 2 for a wrong command line, 3 for a damaged store,
and 4 if a commit may have happened without being reported. Stet code can use src/store.stet.

Readers share a store, need only permission to read it, and make no other file. A writer (`put`,
`run` or `forget`) has it alone. A reader lets any writer go first that was already waiting, and a
writer does the same for readers. A waiting command that's killed holds nobody up. On a store of
100,000 pages, a `put` beside four loops of `get` took 0.3 s, and a `get` beside four of `put` 0.8
s.

## Backing up, growing and rescuing
Back up with `copy`, and not `cp`. It waits for any writer, and other readers go on meanwhile. NEW
appears whole or not at all, replaces only an empty file, and is on the disk when `copy` succeeds.

    ringstore copy db backup

NEW gets STORE's permissions, group and POSIX ACL, whatever the umask, and before its first byte is
written. It belongs to you, and you can always read and write it. The permissions are narrowed if
the group or the ACL can't be kept, or if NEW replaces an empty file with narrower ones. A disk that
gives every file one mode, as FAT does, is refused if that would let more people read or write it.

To grow a store, stop its writers, since they'd go on committing to the old file. A copy can be
smaller too, if every written page still fits.

    ringstore copy db bigger --pages 100 --page-size 8000 && mv bigger db

To rescue a damaged store, or one of the wrong size, copy it and keep the list:

    dd if=/dev/zero of=backup bs=4096 seek=2 count=1 conv=notrunc    # spoils page 0
    ringstore copy backup rescued --rescue    # page 0: kept version 0
    ringstore get rescued 1                   # bo:5

Each page gets its newest intact version that's known to have committed, because its whole ring is
intact, some intact version is from a later transaction, or `copy` wrote it. A page with none is
left unwritten, at version 0. A page is listed if one of its slots is torn or cut off, or if a
version, a link or a mark shows a later version than the one kept. A file of the wrong size can't
always show where bytes were dropped or added. So then every page is listed that has a slot after
the file's last intact version, committed or not, or every page if there's none. A version is intact
only in its own slot. If the slots show that a committed version is missing, but no page would be
listed, every page is.

The new store is sound, but may hold part of a transaction, so check the listed pages. If the list
can't be printed, no store is made. On a sound store `--rescue` changes nothing.

A block that the disk can't read stops a rescue. Save the rest with `dd`, and rescue that. `sync`
puts zeros in the block's place. Without it, all that follows is moved, and so lost.

    (umask 077; dd if=db of=saved bs=512 conv=noerror,sync)

Copying a store of a million small pages (1 GB) took 3 s and 180 MB, and one of 60 pages of 16 MiB
took 5 s and 35 MB.

`create` and `copy` write to a hidden file beside NEW, named `.NEW.….saving~`. On SIGINT, SIGTERM or
SIGHUP they remove it and end by that signal, and NEW is whole, empty or absent. **SIGKILL or a
power cut can leave that file, with your pages in it, and `forget` can't reach it.** So can a second
Ctrl-C, or a disk that hangs for 30 s. The next `create` or `copy` that makes NEW removes it. Or do
so yourself while neither is running, in NEW's folder, or if NEW is a link, in that of its target:

    rm -f .*.saving~

## Erasing what a page used to hold
Writing over a page leaves its earlier versions in the file. `forget` erases them in place, along
with any write to that page that never committed.

    ringstore put db -t 2=hunter2
    ringstore put db -t 2=oops
    ringstore get db 2 --version 1            # hunter2
    ringstore forget db 2
    ringstore get db 2 --version 1            # refused, and grep finds no hunter2 in db

The page keeps its contents and its version number, and other pages keep their earlier versions.
Once `forget` succeeds, a power cut brings nothing back. If it fails or is stopped, run it again.

**It can't reach backups, the hidden file of a `copy` that was killed, or old bytes that the file
system or the disk keeps for itself,** as in a snapshot, a journal or a remapped block. So change a
password that has been in a store.

It opens the store as `put` does. Then it puts a wipe's mark in each of the page's other slots,
flushes, fills the rest of them with zeros, and flushes again. On a page of 32 slots of 16 MiB, that
took 0.5 s, and no more memory than a `put`.

## How recovery decides
Opening a store reads all of it, and follows the links from each page's newest version. It compares
the version that a link names with the newest one that the named page has.

| That page's newest is | So |
|-|-|
| the same | Go on. If the links come back around, the ring is **closed**, and committed. |
| later | The ring is **superseded**, and committed. A version gets a successor only once it has committed, so it doesn't matter that its slot may have been reused. |
| earlier | The write never arrived. The ring is **unfinished**, and its pages show their previous versions. |

A crash leaves writes of just one transaction, and tears at most one slot of a page. So the store is
**damaged** if the unfinished versions can't all be from the transaction that came next, if a page's
next two slots may both have held commits, if a wipe's mark says that a page had got two versions
further, or if a version that's shown counts one that's missing.

`create` marks every slot as unwritten, so a zeroed slot is torn, just like one that's full of noise.

A copied version is in no ring. It links to version 0 of its own page, so `inspect` shows it as
superseded, and the page's other slots have a wipe's mark. So losing it never looks like a crash.

A write takes its page's oldest slot, which no decision depends on. Before its first commit, a
writer wipes what's left of any unfinished transaction, writes the latest commit again in case its
flush had failed, and flushes. So a lone `put` costs two flushes, and N commits in a `run` cost
N + 1. The first writer also flushes the file's name. Opening a cached store of a million small
pages (1 GB) took 0.3 s and 180 MB.

## What's proved
**The protocol.** These are proved of the engine's own code for rings, slot choice and recovery, on
the model of the slots in src/guarantees.stet. A history starts from what `create` or `copy` makes.
A version's *label* has its page, its number, its link and a count of the store's writes so far.
- After any history of commits, wipes and forgets, recovery succeeds, and each page has moved on by
  just the transactions whose writes all landed. Any write may land, tear or be lost, except that
  a forget's marks can't tear. So an unfinished transaction never counts, a finished one always does
  however much of its ring is overwritten, and no forget or reuse of a slot changes a decision.
- If any slots are then destroyed, or go back to older committed versions, recovery either reports
  damage or gives the versions that the store had at some point in that history. So it never shows
  part of a transaction. It never goes back past a transaction whose writes are all still there.
- If it undoes several finished transactions without reporting damage, at most one of them has any
  write left intact.
- Unless it reports damage, every copied page shows its copied version or a later one, intact.
- Recovery never panics or hangs, whatever the slots hold.

**A rescue,** after any such history and damage, which may also cut the file short.
- Each version that it keeps is intact and was committed.
- It lists just the pages that the rules above give. So its list is never empty if recovery finds
  that a committed version is missing.
- If a page's slots are only torn, cut off or left alone, that page is listed or keeps its latest
  commit.
- If the file's size is wrong, and from some slot on nothing reads as a version while all before it
  is untouched, every page is listed or keeps its latest commit. That dropping or adding one stretch
  of bytes leaves such a file is only tested.
- It never goes back past an intact version that `copy` wrote, or one that's older than another
  transaction's intact write. The exception is a version that links to another transaction's write.
  That it keeps the latest transaction when its ring is whole is only tested.

**The writes.** These show that the engine writes to the file only as the model allows.
- A commit writes only its transaction's ring: each page's next version, in that version's slot,
  with the right label and the contents that it was given. It writes them all before it flushes.
- A commit that succeeds has made one write for each page and then one flush, none of which failed,
  and no other file call. An empty one has no flush to make.
- A commit is refused only for a page that doesn't exist, for contents that are too large, or
  because its writer has stopped. A disk error in a commit stops the writer, whose commits then
  write nothing more. That nothing else stops it is only tested.
- A store opens for writing only after each torn slot and unfinished version has been wiped, all of
  the latest commit has been written again, and the file has been flushed. Opening writes to no
  other slot, and writes that commit with the very bytes that it read. That the wiped slots then get
  their marks is only tested.
- No two slots overlap, and each of those writes stays in its own, however little of it arrives. If
  it all arrives, the slot reads as it was meant to.
- `copy` takes the versions that recovery finds, or those that a rescue keeps. That it rescues only
  with `--rescue` is only tested. Each slot that it makes is as the model says, with the contents
  that STORE has for that version. It changes no file but NEW, and makes NEW only if it has enough
  pages to include every written one.
- A forget writes only to its page's slots, and never to that of the current version. It writes
  only single sectors until all its marks have been flushed. If it succeeds, it has written a mark
  and zeros over the whole of every other slot, and then flushed. A commit leaves only zeros after
  the contents in its slot. That the file then has no trace of the old contents is only tested.
- The command changes files only by creating a store, opening one to write, committing and
  forgetting. `put` succeeds, and `run` answers a `commit`, only after a commit has succeeded.

**A copy's permissions,** on the model of Linux's rules in src/access.stet.
- The permissions that it's planned to have give nobody but its owner a right that they lack to
  STORE, or to the empty file that it replaces.
- None of its bytes is written until its permissions have been set and read back. That they then let
  nobody else read or write it who can't do so with STORE is checked on every copy.
- It's only tested that the plan is what's set, that permissions are read from the disk rightly, who
  owns the copy, and that it keeps STORE's group and all the rights that it can.

**The reads.** What these say of the file assumes that it doesn't change during the call.
- A header reads back as it was written, and so do a slot's label and contents.
- In a store that's made now, a slot of zeros reads as torn, and zeroing some of a slot's bytes
  never makes it read as empty, unless that mends a wipe's damaged mark.
- A scan reports what each slot of the file holds, and an opened store starts from the versions that
  recovery finds in that scan. Opening a store to read writes nothing.
- A read returns the contents of the page and version that were asked for, and refuses any version
  later than the committed one. It never says that an intact, committed version is missing.
- A store is locked before it's scanned, a writer's lock isn't shared, and the command never gives
  up that lock on a file that it has open.
- `run` opens the store only after a `get` or a `commit`, a line that it can't parse, or the end of
  its input, which includes failing to read it.

## Where the proofs stop
- They assume that a torn or damaged slot fails its checksum. That's checked on every read, and is
  only as sure as a 64-bit hash.
- The model has one copy of each slot, and its history has one event at a time. No single proof runs
  the real commands on a failing disk. The claims on writes and reads are about one call each, and
  it's only tested that those calls add up to such a history.
- It's only tested that a command asks the engine for what you asked. That includes which page
  `get` and `forget` use, which writes `put` and `run` commit, and that `abort` drops its writes.
- It's only tested that a sound store on a working disk opens and can be read. The proofs allow
  any open or read to fail with an I/O error, a bad header or a wrong size.
- The model's slots have labels and no contents. So a read is proved to return what's in the right
  slot, and a commit to put the right bytes there, but not that the disk keeps them in between.
- A history in the model has no damage before its end. Using a store after that is only tested.
- What's proved of recovery on a damaged copy assumes that the first slots of its pages don't all
  read as `create`'s mark. If every slot did, the file would be just what `create` makes.
- The model's disk never undoes a flushed wipe.
- Outside recovery, they say nothing of a call that panics, as a commit would after 2^56 writes.

## What's only tested
- That the real file behaves as the model does, including what a failed flush leaves in memory and
  not on the disk. The tests use a simulated disk with kills, power cuts, torn writes and failed
  flushes, during recovery too, and they kill the built program.
- That one lost slot is reported or undoes just the latest transaction, even after crashes and
  wipes, apart from an older store's limits. The proof allows a longer rollback.
- That in a new store, damage which leaves noise, and not old versions, never silently puts a page
  back by more than one version at a time, even with wipes in between. And that there every command
  answers the same for zeros as for noise.
- That older stores still open and take commits.
- That after `forget` and a power cut the page's old contents are gone, whatever failed before, and
  that `get --version` and `inspect` no longer show them.
- That the locks make commands take turns, that neither readers nor writers overtake the other kind,
  and that `run` doesn't hold up its feeder while it waits to report a line that it can't parse.
- That `create` makes a file of blank slots, whole or not at all, and replaces no store.
- That `copy` does the same with its slots, puts them in order, refuses contents that wouldn't fit,
  never waits forever for another copy, and makes no store without printing a rescue's list.
- That `copy` gives recovery and a rescue the slots that the file has, even if it's cut short, and
  tells a rescue whether its size is right.
- That a signal ends `create` and `copy` promptly, and leaves no hidden file.
- That a copy's first commit costs what a new store's does.
- That the store's name is on the disk before its first commit.
- How the command reads its arguments and input, what it prints, and its exit codes. That includes
  `inspect` and `salvage`.

## What it can't promise
These limits are decided, and aren't open questions.
- Damage to the latest transaction looks just like a crash, so that one is rolled back whole. So is a run
  of latest transactions that are all damaged, if what's left of them could be from one crash.
  But a page can't go back to a version that `forget` erased, so then the damage is reported.
- A page whose two oldest slots are both torn is reported as damage, though it may be fine. There's no
  telling whether they held two old versions or two new commits.
- Older stores, whose files start with `RINGSTO1` and not `RINGSTO2`, have no marks from `create`.
  There zeros look like slots that were never written. So a page whose newest slots are zeroed goes
  back to an earlier version, or to being unwritten, unless another page's version gives that away.
  With two slots, a crash and one zeroed slot can empty a page. Their wipes note no version either,
  so a page can silently go back two versions if a writer opens the store between the two losses.
  To be rid of both limits, `copy` the store.
- `inspect`, `salvage` and a rescue need an intact header, and a disk that can read the whole file.
- A rescue that lists some pages can leave another's lost commit unlisted, where the disk put a
  slot's older bytes back, or zeroed a slot of an older store. And damage that looks just like a
  crash leaves a store sound, so a rescue lists nothing.
- A rescue takes a right size, or an intact version, to mean that nothing before it has moved. So it
  can also leave a lost commit unlisted if bytes were dropped in one place and as many added in
  another, or if added or moved bytes pass for a version in its own slot, as a piece of an older
  copy of the file could.
- A disk that undoes a flushed wipe can bring back an unfinished write, which `get` may show and
  `copy` may keep. A rescue leaves out a version whose link names another transaction's write, and
  lists its page, but that catches only some cases.
- It assumes that a power cut leaves each 512-byte sector old or new. A writer writes the latest
  commit again as it opens, so a disk that garbles a sector just then can lose that transaction.
  If it garbles a `forget`'s marks, the store may be reported as damaged.
- `copy` sees only a file's owner, group, mode and POSIX ACL. It doesn't carry over other kinds of
  access list, or the privacy of the folder that STORE is in.
- `run` holds the store from its first `get` or `commit` until its input ends. So a command that
  feeds it has to be done with that store by then, or each may wait for the other forever.
- A waiting command that's suspended, as by Ctrl-Z, keeps its place, and so holds up later ones of
  the other kind. The order is kept with locks on byte ranges, beside the file's `flock`. Commands
  still take turns, but in no order, with older builds, while another program has locked every byte,
  or where those two kinds of lock are one, as on a Mac or NFS. Those systems aren't tested.
- After a failed flush, `get` may show, and `copy` may keep, a commit that a power cut then undoes.
  Any `run` or `put` settles it.
