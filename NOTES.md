# Notes

## Open questions
- **Does "one flush" cover opening the store?** It's taken to mean each commit on an open store.
  Opening costs one flush of its own, since a writer that was killed may have left a ring that is
  closed in memory and not on the disk. Sparing that flush would take a mark that says "the last
  commit was flushed", which is a commit record in all but name.
- **Should damage to the latest transaction be reported?** Without a commit record it can't be told
  from a crash, so it's rolled back whole. So is a run of latest transactions that are all damaged.
- **Should `create` mark every page as unwritten?** Zeros stand for that now, so a page that has
  lost every version can pass for unwritten if its first slot is zeroed. With two slots, a crash and
  one zeroed slot can do it, until a wipe's mark reaches the disk. A mark from `create` would change
  the file format, so there's none.

The last two are the only exceptions to rules 2 and 5, on a disk that's as README.md assumes.

## Rules that must always hold
1. A transaction that is missing any of its writes stays invisible, through all later commits and
   restarts.
2. A commit that I was told succeeded is never lost, and never rejected because another member of
   its ring was overwritten.
3. A slot is reused only when no recovery decision still depends on it.
4. A commit costs one write for each page and one flush. There's no journal and no commit record.
5. I read the bytes that I committed, or I'm told that the store is damaged. I never see part of a
   transaction.
6. Commands that run at the same time act as if they ran one after another.

## Other rules
- Pages are numbered from 0. One that has never been written is empty, and is at version 0.
- A write replaces a page's whole contents, which may be shorter than the page size.
- `put` refuses a page that's named twice. In `run`, the later write to a page wins.
- `run` stops at its first bad line, and fails if its input ends with writes that weren't committed.
  Its earlier commits stand.
- Readers share the store, and a writer has it alone. A command waits as long as it takes for its
  turn. `run` holds the store from its first input until its input ends.
- `create` replaces only an empty file, and may leave one if it fails.
- A wipe leaves a mark in a written page's slot, so that the page can't later pass for unwritten.
  `inspect` doesn't list such a slot.
- An earlier version that's damaged is just no longer kept, since a crash can destroy one too.
- `get`, `put` and `run` refuse a damaged store and leave it as it is. `salvage` refuses a sound one.
