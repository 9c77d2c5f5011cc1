# Notes

## Open questions
- **Does "one flush" cover opening the store?** It's taken to mean each commit on an open store.
  Opening costs one flush of its own, since a writer that was killed may have left a ring that is
  closed in memory and not on the disk. Sparing that flush would take a mark that says "the last
  commit was flushed", which is a commit record in all but name.

## Rules that must always hold
1. A transaction that is missing any of its writes stays invisible, through all later commits and
   restarts.
2. A commit that I was told succeeded is never lost, and never rejected because another member of
   its ring was overwritten.
3. A slot is reused only when no recovery decision still depends on it.
4. A commit costs one write for each page and one flush. There's no journal and no commit record.
5. I read the bytes that I committed, or I'm told that the store is damaged. I never see part of a
   transaction.
6. Commands that run at the same time act as if they ran one after another.
