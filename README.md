# wear

Years of wear overnight. `wear` ages a test folder by creating, growing, rewriting, copying, moving, linking and deleting real files, steers it toward the mix in a profile, and checks that every byte survives. The same seed and profile always give the same operations, and a run can be stopped, killed or lose power, and then carry on.

## Running it
Build it with `stet build -o wear`, which needs a C compiler, `cc`. That also makes a folder, wear.foreign, which has to stay beside the program, so copy both to a folder on your PATH. To run, it needs only Linux and its C library. `tree` goes on the drive under test. `state` holds the model, about 60 bytes an entry and 12 for each rewritten piece in the tree, and is best kept on another drive. It may have other files in it, but `init` refuses if one is named `model` or `progress`, unless an `init` that was cut short left it. A run keeps to the state that it began with, even if that's renamed, or a link to it is repointed.

    wear sample > profile.json
    wear init state tree --profile profile.json --seed 1
    wear run state tree --age 1y    # or --ops N, or neither to go on until Ctrl-C
    wear status state               # the present mix beside the target
    wear check state tree           # reads every byte, and changes nothing
    wear log state --ops 20         # the first 20 operations

`--age` and `--ops` count from the empty tree, so repeating a command that was stopped finishes its work. `wear log state --path PATH` lists the operations that touched one file, and `wear expected state PATH` prints the bytes that it should have. Both go by the last name in PATH, since no name is used twice, so `./session-450.log` and `tree/session-450.log` mean the same file.

A run checks the whole tree when it starts (unless it's told to skip that), every 100,000 operations (`--check-every`) and when it reaches its goal. It also reads each file before it deletes or copies it, and each piece before it rewrites it. It stops at the first sign of damage, even a failed read or a wrong byte that comes only once, with a report like this:

    downloads-1472/index-897986.html has 1012 bytes, and should have 1010
        897986 0y000d00:00:00 copy clients-502/index-30679.html to downloads-1472/index-897986.html, 1010 bytes
    1 difference after operation 1600000

An operation that's marked `(cut short)` was in a batch that didn't finish, so it may not have been done. A rewrite that's marked `(lost)` was done, but its piece holds exactly what it held at some time before, so the drive has kept old data.

**To get to work without reading the whole tree first,** add `--skip-first-check`, which only `run` takes, and which isn't remembered:

    wear run state tree --age 2y --skip-first-check

There's then no opening `intact at` line, and the operations and bytes are the same. The run still checks the whole tree at each multiple of `--check-every` that its own operations reach, and at its goal, just once if that has been reached already. So exit code 0 means what it did. Damage that was there at the start is reported in the usual way, when an operation or a whole check comes to it. A batch that was cut short is still undone, after a check of just the entries, folders and pieces that it uses, and of 4 KiB of each file that the undo would cut back. Those are the file's first bytes that aren't in a hole. So another file in its place is reported and left whole, unless it has the same bytes there. If the file was empty at the last sync, there are none to compare, with or without the option.

If the model has names at the top of the tree, and the folder holds none of them, as when its drive isn't mounted, the run makes its whole first check after all, without an `intact at` line. That reports the differences, and changes neither the folder nor the state. **It doesn't catch these wrong folders,** in which a run may work, and so leave the real tree behind its state for good:
- One that has any of those names, such as an older copy, another tree, or a mount point that an earlier run wrote in. Names come from operation numbers, so trees with different seeds share some too.
- Any folder, while the model has no entries, as just after `init`.
- An empty one, if a batch was cut short that would have deleted every entry, as is likely in a small tree. Even without the option, the undo then writes the whole tree there.

Until its first whole check, such a run keeps a second model in memory, and looks up each batch's names before it begins that batch. That keeps the undo after another kill from mending a file that was already lost. It doesn't read the batch's pieces first, since with large pieces that's the whole tree. So there's one way for reported damage to be erased: a sector holds exactly what a coming rewrite will put there, as when the drive has lost an undo's write, and such a run is cut short before that rewrite. The next undo then restores the sector.

**If the tree can't be synced after a run finds damage,** the run gives that error on standard error, and keeps its report in the state. Every later `run` or `check` with that state repeats the report, lists any other differences, and exits with 1, without changing the tree. `status` and `log` still work, but to age a tree again, begin a new one. If the state can't be written either, the report is still printed, but keep it: the next run may undo the batch, and the evidence with it.

| Exit code | Meaning |
|-|-|
| 0 | Done, and no difference was found |
| 1 | The tree differs from the model, or was found to in a batch that couldn't be synced |
| 2 | A bad command line or profile, the state is missing or damaged, a file is in the way of `init`, or the state or the tree is in use |
| 3 | A file operation failed, as on a full disk |
| 4 | `check` found no damage, but the last run was cut short, so the entries that it was changing couldn't all be checked. `wear run state tree --ops 0` undoes that batch, and checks them |

**A file's bytes are read from the drive,** in every whole check and before the file is deleted or copied. So are a piece's, before it's rewritten. Just before it reads a file, wear drops that one file from Linux's page cache, which doesn't need root. Only a file that's been written since the tree's last sync may come from memory, as may names, lengths and links. `--sync-every 1` leaves no such file.

If wear can't get past the cache, it says so once on standard error, and goes on to its usual verdict. That happens on tmpfs, FUSE and ZFS, for a file that another program is reading or has mapped, and for one that you neither own nor may write. It can't see a cache on the far side of the device, such as the drive's own, a virtual machine's host's or a file server's. Nor does it hear of a failed read that Linux or the drive makes good by trying again.

**After a kill or a power cut, wear can't tell whether the unfinished batch deleted a file or the drive lost it.** The next run writes such files again, and counts them, without changing its exit code:

    undid operations 1001 to 2000, which were cut short
    wrote 19 missing files again, which that batch deleted or the drive lost

In a small tree that may be every file. For a test of power cuts, `--sync-every 1` narrows it to one. If the undo is itself cut short, the next run counts only the files that were still missing.

The undo also takes back the batch's rewrites, without a word. Each 512-byte sector that they cover may hold what it had at the last sync, or after any of them. Anything else there is damage, and nothing is undone.

**Don't swap the states of trees that have the same seed and profile.** A state doesn't know its own tree. If its last run was cut short, and the other tree's age is within that batch, the undo rolls that tree back. With `--skip-first-check`, the trees only have to match where that batch works.

## The profile
[profiles/desktop.json](profiles/desktop.json) is the sample. Sizes are in powers of 1,024, such as `"64K"`. Times are simulated, in `s`, `m`, `h`, `d` or `y`, and the clock jumps ahead to the next expiry whenever no gap can be closed.

| Field | Meaning |
|-|-|
| `allowance` | The most `bytes` and `entries` that the tree may ever have. Bytes are counted in 4 KiB blocks, with holes, and without the file system's own bookkeeping |
| `files`, `folders` | How many of each to keep |
| `sizes`, `lifetimes` | Rising classes, each with an `up_to` and a `weight`, which is its share of the files that exist. New values are spread evenly within a class, and growth then tilts the sizes upward. A lifetime is at most 100y |
| `depths` | Weights for files at the top, one folder down, and so on, to at most 100 down |
| `holes` | In each of `files` files, about `percent` (50) of the pieces of size `piece` (64K) are holes. Only a file of two pieces or more can be one of them |
| `links` | How many `hard` and `symbolic` links to keep |
| `activity` | Weights for the ways to work on a gap: `create` (45), `copy` (10), `grow` (30) and `move` (15) |
| `rewrites` | Once in `every` (at least 1s), write over one piece of size `piece` (4K, or a multiple) in one of `files` busy files (from 1 to the profile's `files`) |

`allowance`, `files`, `sizes` and `lifetimes` are required.

**To write over files in place,** as databases and mailboxes do, add this field. The sample doesn't have it.

    "rewrites": { "every": "10m", "files": 200, "piece": "16K" }

At each multiple of `every` in the tree's age, one piece of one file gets new, incompressible bytes. A file will do if it has a whole piece and no holes, and if none will, that rewrite is skipped. A file is *busy* from its first rewrite until it's deleted. Rewrites take new files until `files` are busy, and otherwise choose evenly among those. `status` counts them, and `log` shows each rewrite:

    57 0y000d00:10:00 rewrite docs-3/store-9.db, 16384 bytes at offset 32768

Only the piece is read first, so a rewrite costs about the same in a file of any size. If that piece is still waiting to be written, and its file is older than the last sync, the file is synced first.

**If either allowance can't hold the target,** the tree holds a smaller copy of it, which `init` works out. That copy fits, and wouldn't with one more file, though rounding sometimes lets a still larger one fit. At every age, each size class, lifetime class, depth and kind of link has the same fraction of its target, to within one file. So do files with holes, if enough files are large enough. Folders keep their full count, some room may stay free, and `status` still shows the whole target.

A tree that was begun by a build from before that rule carries on with that build's operations, so if it's short of room, it still drifts toward small files. Begin a new tree to get the right mix.

## What's proved, and what isn't
The proofs are about calls that return. They assume that memory doesn't run out, and that [src/page_cache.c](src/page_cache.c), which runs in wear's own process, changes no file and none of its memory. [src/course.stet](src/course.stet) defines what's true of the model after every operation.

### Targets and quotas
A tree's *quota* is what it's steered toward: its target, or the smaller copy of it.

**Proved:**
- When a count is shared out by weights, the shares add up, each is within one of its exact share, and a weight of 0 gets none.
- For any profile that's accepted, the quota fits both allowances, with every file as small as its class and holes allow.
- Each size class, lifetime class and depth of the quota is within one file of the same fraction of the target. So are files with holes, or else every file that can have holes has them. So are both kinds of link, unless there's no room for one file with its share of them.

**Only tested:** that the target has the profile's own weights, counts and allowances; that the quota is the whole target when there's room, and otherwise that it fills an allowance which holds an exact fraction; which quotas get the floor of three quarters; and that a lone file's links are cut alike.

### Planning
**Proved,** for the model that `init` makes and every model that follows from it:
- The choice of an operation depends on nothing but the model, and the model takes each operation before the disk does.
- Every operation that's planned fits both allowances, so the model's own test for room never stops a run. The model's byte total is the sum of its entries', and a file counts for at least its length.
- Room is kept for every vacancy: the planner always has a size for the file that it wants to make, and a depth to put it at.
- No class, depth or kind of entry ever passes its quota, and time passes only while the tree holds exactly its quota, and is at or above any floor. The counts by class, of holes and of links are proved to match the model's entries. That the count at each depth does is only tested.

A tree that was begun before quotas has none, so only the first two apply to it. That a saved model reads back as it was, including one that an earlier build saved, is only tested, and its checksum is checked on every load.

**Proved of rewrites:** each comes at a multiple of `every`, later than the last one that the model noted and before the next expiry, and covers a whole piece within its file. None takes a new file while the model lists `files` as busy. The clock passes none that's due while the model lists a file that's busy or could be. That those lists and that note are right is only tested.

**Checked at run time, and tested:** the planner's other assumptions, such as that an entry that it picks exists, that entries expire in order, that a rewritten file has no holes, and that no number overflows. If one failed, the run would stop at the same operation on every retry.

**Only tested:** that time does pass; that files live as long as their class says; that a folder is empty when it's deleted; that rewrites are spread evenly, and don't make the state grow with age; and that a seed's operations are the same as in earlier builds, with and without room to spare.

### Contents and checks
**Proved,** where a file doesn't change while it's being read:
- A file's bytes have a short definition. Creating, copying or growing a file writes each new byte of it outside the holes, at its own offset, and nothing else. `wear expected` prints exactly those bytes.
- A rewrite writes each byte of its piece and no other. Entering it in a file's recipe changes just those bytes. That the model enters it there is only tested.
- Comparing a file or a piece, with no unfinished rewrites to allow for, reads all of it, misses no wrong byte and blames no right one. The count, the first and last offsets and the two bytes that it reports are exact.
- A whole check that finds nothing has seen every entry with the right kind, length, bytes and link, and has found no stray name in any folder that it could list.
- `check` only ends with the tree intact after such a check. So does `run`, and that check comes after its last batch, even if it skipped its first.
- A check changes nothing in the tree, and an entry that can't be read doesn't keep `check` from a verdict.
- Before a whole check reads a file, wear asks for it to be dropped from the cache, and calls for the warning unless it's told that it was. It does the same before a deletion, a copy or a rewrite, unless the file was made in the same batch. If it's told that the drive failed a read or a write meanwhile, that request fails.
- An operation itself reads no file's bytes, so a copy has no second read that could go wrong unseen.
- No file is deleted or copied until its length and all of its bytes have been found right, and no piece is rewritten until its file's length and its own bytes have. No operation goes ahead if a difference was found in what it uses. An undo is the exception: it removes or cuts off what the unfinished batch added, unread.
- A batch that finds such a difference saves it in the state, or fails to, before the report is worked out, and drops that record only once the tree has been synced and there's nothing to undo. Whatever fails, the report is still worked out, and the batch ends as damaged unless that can't be printed.
- While the state has such a record, no run undoes anything or starts a batch.

**Only tested:** that the bytes then do come from the drive, by the kernel's count on ext4; that any one read which fails or has a wrong bit is reported, in a check, a run or an undo, and so is an error in the real system calls that read a file; that the warning is printed once, on tmpfs and for a mapped file (its other causes weren't tried); that the definition is SplitMix64; that a rewrite's bytes differ from its piece's earlier ones, and that it keeps its file's inode, length and links, and sets its date; that only the piece is read, and the whole file if that's wrong; that the bytes and the holes on a real disk are the same as in earlier builds; names and paths, which the writer and the check get from the same code; that each step is given the right file, with the model's recipe for it, and that a file which ends in a hole gets its full length; link counts; that a healthy tree gets no other false alarm; the histories in a report, and which rewrites are marked as lost; that recorded damage reads back, and is reported again; that two commands keep out of each other's way; that `init` leaves a user's files in the state folder alone; and the exit codes.

### Recovery
A *batch* is the operations between two syncs of the tree. wear doesn't know how far an unfinished one got, so below, what it *touches* or *rewrites* means all that it would have if it had done its full count of operations, even past the run's `--age`.

**Proved:**
- Only an operation or an undo changes what's in the tree.
- A run opens its state once, and saves only through a folder that's open, never by a path. That this keeps it to that state when the path changes is only tested.
- An operation starts only once a saved record covers it, and isn't recorded as done until a sync of the whole tree that came after it has succeeded. One that failed isn't recorded as done.
- A run starts no batch until any unfinished one has been undone and the whole tree has been checked. It only skips that check, or narrows the one before an undo, with `--skip-first-check` and after a look for the names at the top. That this look finds none of them in a wrong folder is only tested. The record of that batch stays until its undo has been synced.
- With `--skip-first-check`, until a whole check has passed, wear looks up the names that a batch will use, and only begins it if nothing is wrong with them. That look changes nothing. That it covers all the names and lengths that an undo could mend is only tested.
- A batch isn't undone if the check before the undo finds any of these: wrong bytes, a read error, a wrong kind, a symbolic link that leads elsewhere, a file that has shrunk, or a stray, lost or grown file at a path that the batch doesn't touch.
- Where that check allows for the batch's rewrites, a sector passes just if it holds its synced bytes, or all of one rewrite's.
- An undo writes over a sector only with its synced bytes, and only just after reading a rewrite's there.
- An undo frees before it makes anything, removes only paths that the batch touches, and gives a file that it writes again its name only after a sync.

**The check before an undo doesn't see all damage,** even without `--skip-first-check`. It doesn't read what the batch has made. If the batch has moved a file, it doesn't notice that the file has shrunk, and only reads it if the batch also rewrites or grows it. Such a file is moved back, and its damage is left for a later check. Until then, `check` says `no damage found`, and exits with 4.

**Only tested:** that with `--skip-first-check`, the check before an undo covers all that the undo changes, and a run reads little else before its first operation; the count of files that's printed after an undo; that the batch's paths are worked out rightly, and so that other people's files are left alone, unless they have one of its names; that someone's file in place of an older one isn't cut, dated or removed; that its rewrites are listed rightly, that the files which it rewrites or grows are read before an undo, that each of their sectors gets that test, even in a file that has moved, and that each is restored; that strays are found in the folders that it made; that a wrong kind, too great a length or a broken hard link is found under one of its own names; that the real tree stays within its allowance, during an undo too; and that a stop, a kill, a power cut or a disk error leads to the same tree, with no false alarm, unless a read error is kept on record because its batch couldn't be synced.

`stet test --thorough` tries every single fault that the simulated disk offers, in four small batches that have each kind of operation between them, and in three undos, and again in two batches and an undo with `--skip-first-check`. The undos of rewrites leave out a write that stops partway, since half a sector counts as damage. Several faults together are only sampled. Kills are tested on a real disk too. Three of the scripts in test/ need Python 3, and one of those is skipped without strace.
