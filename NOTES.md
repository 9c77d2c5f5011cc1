# Notes

## Open questions
- **Does "one flush" cover opening the store?** It's taken to mean each commit on an open store.
  Opening costs one flush of its own, since a writer that was killed may have left a ring that is
  closed in memory and not on the disk. Sparing that flush would take a mark that says "the last
  commit was flushed", which is a commit record in all but name.
- **Should damage to the latest transaction be reported?** Without a commit record it can't be told
  from a crash, so it's rolled back whole. So is a run of latest transactions that are all damaged,
  if what's left of them could be from one crash.
- **Is it right to refuse a store when a page's two oldest slots are both torn?** They may have held
  two old versions or two new commits, and there's no telling which. It's reported as damage, by
  rule 5, though the page may be fine. The alternative is to risk showing an old version.
- **Should every writer write the latest commit again as it opens?** That saves a commit whose flush
  had failed. But on a disk that garbles the sector it's writing when the power fails, it can lose
  one that was reported. Reading past the cache would avoid both, at the cost of slower openings.
- **May `get` show a commit whose flush failed?** It does, and a power cut can then undo what was
  seen. Preventing that would have a reader write to the store, or read past the cache.
- **Should `salvage` work without a header, or past a sector that can't be read?** It does neither.
  The first needs the layout as options. The second could reveal a sound store's unfinished writes.

Damage that looks like a crash, and zeros in an older store, are the only exceptions to rules 2 and 5
on a disk that's as README.md assumes.

## Rules that must always hold
1. A transaction that is missing any of its writes stays invisible, through all later commits and
   restarts.
2. A commit that I was told succeeded is never lost, and never rejected because another member of
   its ring was overwritten.
3. A slot is reused only when no recovery decision still depends on it.
4. A commit costs one write for each page and one flush. There's no journal and no commit record.
5. I read the bytes that I committed, or I'm told that the store is damaged. I never see part of a
   transaction.
6. Commands that run at the same time act as if they ran one after another.

## Other rules
- Pages are numbered from 0. One that has never been written is empty, and is at version 0.
- A write replaces a page's whole contents, which may be shorter than the page size.
- `put` refuses a page that's named twice. In `run`, the later write to a page wins.
- `run` stops at its first bad line, and fails if its input ends with writes that weren't committed.
  Its earlier commits stand.
- Readers share the store, and a writer has it alone. A command waits as long as it takes for its
  turn.
- `run` keeps nobody waiting before its first `get` or `commit`. If its input ends first, or has a
  line that it can't parse, it takes its turn then, to check and settle the store.
- A `put` that comes before that turn is refused only then, but by its own line number, even if it
  was replaced or aborted. A missing or damaged store is reported ahead of any bad line.
- `create` replaces only an empty file, and may leave one if it fails. The other commands take an
  empty file for a missing one.
- A store keeps the format that it was made in. A program from before `RINGSTO2` refuses a new store
  as having no header.
- Noise or zeros in the first slot of an unwritten page are damage, since it may have been written.
- A wipe leaves a mark in a written page's slot, so that the page can't later pass for unwritten.
  `inspect` doesn't list such a slot.
- An earlier version that's damaged is just no longer kept, since a crash can destroy one too. The
  exception is a page's two oldest slots together, as above.
- `get`, `put` and `run` refuse a damaged store and leave it as it is. `salvage` refuses a sound one.
- A file of the wrong size is damaged. `inspect` and `salvage` use the slots that it has whole.
