# ringstore
ringstore is for people who build small record keepers, and want a safe commit to cost one flush,
with no journal. It keeps numbered pages of bytes in one file. A transaction writes any of those
pages, and after a crash or a power cut you find either all of its writes or none of them. You can
use it as a command, or from Stet code through src/store.stet.

## Getting started
Build it, and move to an empty folder:

    stet build -o tmp/ringstore
    PATH="$PWD/tmp:$PATH"
    cd "$(mktemp -d)"

This makes a store with an account in each of two pages, and moves 30 from one to the other.

    ringstore create db --pages 8
    ringstore put db -t 0=ann:100 -t 1=bo:0
    ringstore put db -t 0=ann:70 -t 1=bo:30    # changes both pages or neither
    ringstore get db 0                         # ann:70
    ringstore get db 0 --version 1             # ann:100
    printf 'put 2 cy:5\ncommit\nget 1\n' | ringstore run db    # committed, and then bo:30

Pages are numbered from 0, and each starts empty, at version 0. A write replaces a page's whole
contents, which may be shorter than the page size, and gives it the next version number. A page has
a few *slots* in the file, which hold its latest versions.

| Command | What it does |
|-|-|
| `create STORE --pages N` | Makes a store, and replaces only an empty file. `--page-size` is 4,000 bytes by default, and at most 16 MiB. `--slots` is 3 by default, and from 2 to 32. |
| `put STORE -t PAGE=TEXT -f PAGE=FILE …` | Commits one transaction. |
| `get STORE PAGE` | Prints a page's bytes, or with `--version N` an earlier version that's still kept. |
| `run STORE` | Runs lines of input: `put PAGE TEXT`, `get PAGE`, `commit` and `abort`. `%XX` in a text is any byte. Use it for many commits, or to read and write with nobody in between. |
| `copy STORE NEW` | Makes a new store with each page's committed contents and version number, and no earlier versions. `--pages`, `--page-size` and `--slots` default to STORE's. `--rescue` copies a damaged store too. |
| `forget STORE PAGE` | Erases everything that the page has held but its current version. |
| `inspect STORE` | Lists the slots that aren't empty, and says which versions committed. |
| `salvage STORE PAGE VERSION` | Prints any intact version from a damaged store, committed or not. It refuses a sound store. |

It exits with 1 for a refusal or an I/O error, 2 for a wrong command line, 3 for a damaged store,
and 4 if a commit may have happened without being reported.

Opening a store reads all of it. For a million small pages (1 GB) in the cache, that took 0.3 s and
180 MB.

## Sharing a store
Readers share a store, need only permission to read it, and make no other file. A writer (`put`,
`run` or `forget`) has it alone. A command waits as long as it takes for its turn. A reader lets any
writer go first that was already waiting, and a writer does the same for readers. A waiting command
that's killed holds nobody up.

`run` holds the store from its first `get` or `commit` until its input ends. So a script that feeds
it has to be done with that store by then, or each may wait for the other forever.

## Backing up and growing
Back up with `copy`, which takes its turn as a reader, and not with `cp`. NEW appears whole or not
at all, replaces only an empty file, and is on the disk when `copy` succeeds.

    ringstore copy db backup

Only a copy can change a store's size. It can be smaller too, if every written page still fits. Stop
the writers first, since what they commit to the old file after the copy would be lost.

    ringstore copy db bigger --pages 100 --page-size 8000 && mv bigger db

NEW gets STORE's permissions, group and POSIX ACL, whatever the umask. It belongs to you, and you
can always read and write it. The permissions are narrowed if the group or the ACL can't be kept, or
if NEW replaces an empty file with narrower ones. A disk that gives every file one mode, as FAT
does, is refused if that would let more people read or write the copy.

`create` and `copy` write to a hidden file beside NEW, named `.NEW.….saving~`. On SIGINT, SIGTERM or
SIGHUP they remove it and end by that signal. **SIGKILL or a power cut can leave that file, with
your pages in it.** So can a second Ctrl-C, or a disk that hangs for 30 s. The next `create` or
`copy` that makes NEW removes it. While neither is running, you can also run `rm -f .*.saving~` in
NEW's folder, or if NEW is a link, in that of its target.

## Erasing what a page used to hold
Writing over a page leaves its earlier versions in the file. `forget` erases them in place, along
with any write to that page that never committed.

    ringstore put db -t 3=hunter2
    ringstore put db -t 3=oops
    ringstore forget db 3
    ringstore get db 3 --version 1    # refused, and grep finds no hunter2 in db

Other pages keep their earlier versions. Once `forget` succeeds, a power cut brings nothing back. If
it fails or is stopped, run it again.

**It can't reach backups, a hidden file that `copy` left, or old bytes that the file system or the
disk keeps for itself,** as in a snapshot, a journal or a remapped block. So change a password that
has been in a store.

## How it works
Every write takes its page's oldest slot, and names the next page and version in its transaction.
The last write names the first, so together they make a *ring*. A commit is those writes and one
flush. A slot is *intact* if it has a version that passes its checksum and belongs there. It's
*empty* if it has a *mark*, a fixed pattern of bytes that notes which version the page had reached.
Anything else, even zeros, is *torn*.

*Recovery* runs whenever a store is opened. It follows the links from each page's newest version,
and compares the version that a link names with the newest one that the named page has.

| That page's newest is | So |
|-|-|
| the same | Recovery goes on. If the links come back around, the ring is **closed**, and committed. |
| later | The ring is **superseded**, and committed. A version gets a successor only once it has committed, so it doesn't matter that its slot may have been reused. |
| earlier | The write never arrived. The ring is **unfinished**, and its pages show their previous versions. |

Before its first commit, a writer *settles* the store. It *wipes* each torn slot and unfinished
version, which leaves a mark there. It also writes the latest commit again, in case its flush had
failed, and flushes. So a lone `put` costs two flushes, and N commits in a `run` cost N + 1. The
first writer of a new store or a copy has no commit to write again, and flushes the file's name.

`create` puts a mark in every slot. `copy` puts one in each slot that doesn't get a version, so that
losing a copied version never looks like a crash. Such a version is in no ring, and `inspect` shows
it as superseded. `forget` marks the page's other slots, flushes, fills the rest of them with zeros,
and flushes again.

## Rescuing a damaged store
A crash leaves writes of just one transaction, and tears at most one slot of a page. So a store is
*damaged* if its unfinished versions can't all be from the transaction that came next, if a page's
next two slots may both have held commits, or if a mark says that a page had got two versions
further. It's also damaged if its file has the wrong size, or if a committed version is missing by
the count of writes that each version carries.

Only `inspect`, `salvage` and `copy --rescue` accept a damaged store, and they use the slots that it
has whole. The other commands leave it as it is. This spoils a page of the backup, and rescues the
rest:

    dd if=/dev/zero of=backup bs=4096 seek=3 count=1 conv=notrunc
    ringstore copy backup rescued --rescue    # page 0: kept version 0
    ringstore get rescued 1                   # bo:30

Each page gets its newest intact version that's known to have committed, because its whole ring is
intact, some intact version is from a later transaction, or `copy` wrote it. A page with none is
left at version 0. The new store is sound, but may hold part of a transaction, so check the pages
that the rescue lists.
- It lists a page if one of its slots is torn or cut off, or if a version, a link or a mark shows a
  later version than the one kept.
- A file of the wrong size can't always show where bytes were dropped or added. So then it lists
  every page that has a slot after the file's last intact version, committed or not, or every page
  if there's none.
- If a committed version is missing, but no page would be listed, it lists every page.

If the list can't be printed, no store is made. On a sound store `--rescue` changes nothing.

If the disk can't read a block, save the rest with `dd`, and rescue that. `sync` puts zeros in the
block's place. Without it, all that follows is moved, and so lost.

    (umask 077; dd if=db of=saved bs=512 conv=noerror,sync)

## What's proved and what's only tested
**These are proved,** and `stet prove --list-claims` has the details. The first three are about the
engine's own code on a model of the slots (src/guarantees.stet), where any write may land, tear or
be lost, except that `forget`'s marks can't tear.
- After any commits, crashes, wipes and forgets, recovery finds just the transactions whose writes
  all landed. It never panics or hangs, whatever the slots hold.
- If slots are then destroyed, or go back to older committed versions, recovery either reports
  damage or shows the versions that the store had at some point. It never goes back past a
  copied version, or a transaction whose writes are all still there.
- A rescue keeps only intact versions that committed, and lists just the pages that the rules above
  give. If a page's slots were only torn or cut off, it's listed or keeps its latest commit.
- A commit, a wipe and a `forget` make only the writes that the model allows, and each write stays
  in its own slot. A store is locked before it's scanned, and a writer's lock isn't shared.
- A commit that succeeds has written each of its pages once, with the contents that it was given,
  and then flushed once, unless it was empty. `put` succeeds, and `run` answers a `commit`, only
  after that.
- A read returns the page and version that the engine was asked for, and never one later than the
  committed one. Opening a store to read writes nothing.
- `copy` gives each page the version that recovery finds or a rescue keeps, with STORE's contents,
  and changes no file but NEW.
- The permissions that are planned for a copy give nobody but its owner a right that they lack to
  STORE. None of its bytes is written until permissions have been set and read back. That those let
  in no more readers or writers than STORE's do is checked on every copy.
- A `forget` never writes to the current version's slot. If it succeeds, it has put a mark and zeros
  over every other slot of its page, and flushed.

The proofs assume that a damaged slot fails its checksum, which is only as sure as a 64-bit hash.
They assume that the disk keeps what's flushed, that the file doesn't change during a read, and that
damage doesn't give every page of a copy `create`'s mark in its first slot. Outside recovery, they
say nothing of a call that panics, as a commit would after 2^56 writes.

**These are only tested,** by `stet test --scripts`. The tests kill the built program, and use a
simulated disk with power cuts, torn writes and failed flushes. They cover:
- that the real commands on a failing disk add up to what the model describes, since each proof of a
  write or a read is about one call
- that a sound store opens at all, even an older one, or one whose damage went unreported
- the command line and `run`'s input, down to which pages and writes reach the engine, and all
  output and exit codes, including those of `inspect` and `salvage`
- that the locks make commands take turns, and in what order
- that in a store that's made now, one lost slot is reported or undoes just the latest transaction,
  torn slots never silently put a page back two versions at once, and zeros count just as noise does
- that `create` and `copy` make a file whole or not at all, replace no store, refuse contents that
  wouldn't fit, and clean up at a signal
- that a rescue happens only if asked for, sees the file's true slots and size, keeps the latest
  transaction if its ring is whole, lists every loss from one dropped or added stretch of bytes, and
  makes no store without its list
- that permissions are read rightly and set as planned, and who owns a copy
- that a store's name is on the disk before its first commit
- that the file has no trace of the old contents after `forget` and a power cut

## Limits
These limits are decided, and aren't open questions.

**Damage**
- Damage to the latest transaction looks just like a crash. So that one is silently rolled back
  whole, the store counts as sound, and a rescue lists nothing. The same goes for a run of latest
  transactions that are all damaged, if what's left of them could be from one crash. But a page
  can't go back to a version that `forget` erased, so then the damage is reported.
- A page whose two oldest slots are both torn is reported as damage, though it may be fine. There's
  no telling whether they held two old versions or two new commits.
- Older stores, whose files start with `RINGSTO1` and not `RINGSTO2`, take zeros for a slot that was
  never written. So a page whose newest slots are zeroed goes back to an earlier version, or to
  being unwritten, unless another page's version gives that away. With two slots, a crash and one
  zeroed slot can empty a page. Their marks note no version either, so a page can silently go back
  two versions if a writer opens the store between the two losses. No command tells you that a store
  is an older one. To be rid of these limits, `copy` it.

**Rescues**
- `inspect`, `salvage` and a rescue need a header with not one byte changed, and a disk that can
  read the whole file.
- If the latest transaction has lost a write, a rescue drops all of it, however large. It does so
  even if `forget`'s marks show that it committed, which leaves the forgotten page empty. Those
  pages are listed, and `salvage` can print their intact versions one at a time.
- A rescue that lists some pages can leave another's lost commit unlisted, where the disk put a
  slot's older bytes back, or zeroed a slot of an older store.
- A rescue takes a right size, or an intact version, to mean that nothing before it has moved. So it
  can also leave a lost commit unlisted if bytes were dropped in one place and as many added in
  another, or if added or moved bytes pass for a version in its own slot, as a piece of an older
  copy of the file could.

**Disks and systems**
- A power cut has to leave each 512-byte sector old or new. A disk that garbles one while a writer
  settles the store can lose the latest transaction. If it garbles a `forget`'s marks, the store may
  be reported as damaged.
- A disk that undoes a flushed wipe can bring back an unfinished write, which `get` may show and
  `copy` may keep. A rescue leaves out a version whose link names another transaction's write, and
  lists its page, but that catches only some cases.
- After a failed flush, `get` may show, and `copy` may keep, a commit that a power cut then undoes,
  until a writer settles the store.
- `copy` doesn't carry over access lists other than POSIX ACLs, or the privacy of STORE's folder.
- A waiting command that's suspended, as by Ctrl-Z, keeps its place, and so holds up later ones of
  the other kind. The order is kept with locks on byte ranges, beside the file's `flock`. Commands
  still take turns, but in no order, with older builds, while another program has locked every byte,
  or where those two kinds of lock are one, as on a Mac or NFS. Those systems aren't tested.
- If `run`'s input is a file whose first read fails with EOPNOTSUPP, it can run nothing and exit
  with 0. No disk is known to do that.
