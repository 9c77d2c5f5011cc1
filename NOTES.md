# Notes

## Open questions
None.

## Rules that must always hold
1. A transaction that is missing any of its writes stays invisible, through all later commits and
   restarts, and no copy, rescued or not, holds one of its writes. The one exception is `salvage`,
   which prints any intact version from a damaged store.
2. A commit that I was told succeeded is never lost, and never rejected because another member of
   its ring was overwritten.
3. A slot is reused only when no recovery decision still depends on it.
4. A commit costs one write for each page and one flush, and opening the store may cost a flush of
   its own. There's no journal and no commit record.
5. I read the bytes that I committed, or I'm told that the store is damaged. I never see part of a
   transaction.
6. Commands that run at the same time act as if they ran one after another.
7. A crash is never taken for damage.
8. In a store that's made now, a zeroed slot counts just as one that's overwritten with noise.
9. A copy of a sound store reads just as the store did at one moment, and damage to the copy never
   silently loses a copied page.
10. Within README.md's limits, every page that a rescue doesn't list has its latest committed
    contents. That includes a file that has had one stretch of bytes dropped or added.
11. However `forget` ends, it changes no page's current contents or version number. After it
    succeeds, nothing else that the page has held can be got from the file, whether it was committed
    or not, and even after a power cut.
12. A copy never lets in someone whom STORE's permissions keep out, apart from whoever made it. Nor
    does its half-made file.

Damage that looks just like a crash, and README.md's limits on older stores, are the only exceptions
to rules 2 and 5 on a disk that's as README.md assumes. A rescued store may hold part of a committed
transaction, and the rescue's list is how I'm told. A disk that undoes a flushed wipe can bring back
an unfinished write, against rules 1 and 5, and I accept that.

## Other rules
**Transactions**
- `put` refuses a page that's named twice. In `run`, the later write to a page wins.
- `run` stops at its first bad line, and fails if its input ends with writes that weren't committed.
  Its earlier commits stand.
- If `run`'s input ends, or has a line that it can't parse, before any `get` or `commit`, it still
  checks and settles the store. A missing or damaged one is reported ahead of any bad line. A bad
  `put` is refused only once the store is open, but by its own line number, even if it was replaced
  or aborted.
- Writers that wait with no reader between them go in any order.

**Stores and damage**
- An empty file is taken for a missing store.
- A store keeps the format that it was made in. A program from before `RINGSTO2` refuses a new store
  as having no header.
- Noise or zeros in the first slot of an unwritten page are damage, since it may have been written.
- Within README.md's limits, an earlier version that's damaged is just no longer kept, since a crash
  can destroy one too.

**`create` and `copy`**
- They may leave an empty file if they fail or are stopped. Of two that start on one name in the
  same instant, the winner may take the other's empty file for one that was there before, and so
  have other permissions.
- A signal that they were started to ignore, as under `nohup`, is still ignored. One that comes
  after NEW has its name still ends the command, and NEW stays.
- `copy` is a reader of STORE until NEW is made, or until it prints a rescue's list.
- `copy` reports a fault in STORE first, then a page that wouldn't fit, and then a fault in NEW. It
  refuses a NEW that isn't empty, such as STORE by any name, without waiting for its turn there.
- A copy has no set-ID or sticky bit. If root replaces an empty file of STORE's owner, who can read
  and write both, the copy keeps that owner.
- If a copy's group isn't STORE's, its group and the others get only what STORE gives both, or
  nothing if STORE has an ACL. If its owner isn't STORE's, they get no more than that owner had. An
  empty file at NEW narrows it in the same way. One that `copy` leaves has the copy's permissions.
- A rescue prints its list just before NEW takes its name, so the list counts only if it then exits
  with 0. Commands on NEW wait until the list has been taken, so its reader mustn't wait for them.
- A rescue checks the fit of the versions that it keeps. It lists a page that `--pages` leaves out
  just as it would any other.

**`forget`**
- It settles the store even if it then refuses the page.
- If it fails or is stopped, it may have erased any of the page's earlier versions, or only hidden
  them. A disk error gives 1, and never 4.
