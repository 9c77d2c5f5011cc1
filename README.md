# ringstore
A page store with no journal and no commit records. Each page has a few version slots in one file.
Every write names the next page and version in its transaction, and the last names the first, so a
closed ring shows that the transaction finished. A commit is one write for each page and one flush.

## Running it
`stet build -o tmp/ringstore` builds it. With that on your PATH:

    ringstore create db --pages 8
    ringstore put db -t 0=ann:100 -t 1=bo:0
    ringstore put db -t 0=ann:70 -t 1=bo:30
    ringstore get db 0                        # ann:70

    # Undo the second transaction's write to page 1, as a power cut could have.
    dd if=/dev/zero of=db bs=4096 seek=6 count=1 conv=notrunc
    ringstore inspect db                      # version 2 of page 0 is unfinished
    ringstore get db 0                        # ann:100

    printf 'put 1 bo:5\ncommit\nget 0\n' | ringstore run db    # committed, and still ann:100

| Command | What it does |
|-|-|
| `create STORE --pages N` | Makes a store, whose size is then fixed. `--page-size` is 4,000 bytes by default, and at most 16 MiB. `--slots` is 3 by default, and from 2 to 32. |
| `put STORE -t PAGE=TEXT -f PAGE=FILE …` | Commits one transaction. |
| `get STORE PAGE` | Prints a page's bytes, or with `--version N` an earlier version that's still kept. |
| `run STORE` | Runs lines of input: `put PAGE TEXT`, `get PAGE`, `commit` and `abort`. `%XX` in a text is any byte. Use it for many commits, or to read and write with nobody in between. |
| `inspect STORE` | Lists the slots, their links and recovery's verdicts. |
| `salvage STORE PAGE VERSION` | Prints any intact version from a damaged store, committed or not. |

It exits with 1 for a refusal or an I/O error, 2 for a wrong command line, 3 for a damaged store,
and 4 if a commit may have happened without being reported. Stet code can use src/store.stet.

## How recovery decides
Opening a store reads all of it, and follows the links from each page's newest version. It compares
the version that a link names with the newest one that the named page has.

| That page's newest is | So |
|-|-|
| the same | Go on. If the links come back around, the ring is **closed**, and committed. |
| later | The ring is **superseded**, and committed. A version gets a successor only once it has committed, so it doesn't matter that its slot may have been reused. |
| earlier | The write never arrived. The ring is **unfinished**, and its pages show their previous versions. |

A write takes its page's oldest slot, which no decision depends on. Before its first commit, a
writer wipes what's left of any unfinished transaction, writes the latest commit again in case its
flush had failed, and flushes. So a lone `put` costs two flushes, and N commits in a `run` cost
N + 1. The first writer also flushes the file's name. Opening a cached store of a million small
pages (1 GB) took 0.3 s and 180 MB.

## What's proved
- After any history of commits and wipes, in which any write may land, tear or be lost, recovery
  succeeds, and each page's version number counts just the transactions whose writes all landed.
  So an unfinished transaction never counts, a finished one always does however much of its ring is
  overwritten, and no reuse of a slot changes a decision. This is proved of the engine's own code
  for rings, slot choice and recovery, on the model of the slots in src/guarantees.stet. It assumes
  that this code returns, and doesn't hang or panic.
- A commit that succeeds has made one write for each page and then one flush, none of which failed,
  and no other file call. An empty one has no flush to make.
- A commit writes only its pages' next versions. After a disk error, that writer's commits write
  nothing more.
- A writer is handed out only after it has wiped all the debris that its scan found, and nothing
  else, and has flushed.
- Opening a store to read writes nothing, and a read refuses any version later than the committed one.
- No two slots overlap.

## What's only tested
- That the real file behaves as that model does, and that a page's bytes read back. The tests use a
  simulated disk with kills, power cuts, torn writes and failed flushes, during recovery too, and
  they kill the built program.
- That commands take turns.
- That a store which has lost a committed version is reported as damaged, and never shows part of a
  transaction. Checksums are checked on every read.

## What it can't promise
- Damage to the latest transaction looks just like a crash, so that one is rolled back whole.
- It assumes that a power cut leaves each 512-byte sector old or new. A disk that garbles one while
  a writer is opening the store can lose the latest transaction.
- After a failed flush, `get` may show a commit that a power cut then undoes. Any `run` or `put`
  settles it.
