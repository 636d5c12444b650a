# wear

Years of wear overnight. `wear` ages a test folder by creating, growing, copying, moving, linking and deleting real files, steers it toward the mix in a profile, and checks that every byte survives. The same seed and profile always give the same operations, and a run can be stopped, killed or lose power, and then carry on.

## Running it
Build it with `stet build -o wear`, and put it on your PATH. `tree` goes on the drive under test. `state` holds the model, about 60 bytes an entry, and is best kept on another drive.

    wear sample > profile.json
    wear init state tree --profile profile.json --seed 1
    wear run state tree --age 1y    # or --ops N, or neither to go on until Ctrl-C
    wear status state               # the present mix beside the target
    wear check state tree           # reads every byte, and changes nothing
    wear log state --ops 20         # the first 20 operations

`--age` and `--ops` count from the empty tree, so repeating a command that was stopped finishes its work. `wear log state --path PATH` lists the operations that touched one file, and `wear expected state PATH` prints the bytes that it should have. PATH is from the top of the tree.

A run checks the whole tree when it starts, every 100,000 operations (`--check-every`) and when it reaches its goal. It also reads each file before it deletes or copies it. It stops at the first sign of damage, with a report like this:

    downloads-1472/index-897986.html has 1012 bytes, and should have 1010
        897986 0y000d00:00:00 copy clients-502/index-30679.html to downloads-1472/index-897986.html, 1010 bytes
    1 difference after operation 1600000

| Exit code | Meaning |
|-|-|
| 0 | Done, and no difference was found |
| 1 | The tree differs from the model |
| 2 | A bad command line or profile, or the state is missing, damaged or in use |
| 3 | A file operation failed, as on a full disk |
| 4 | `check` found no damage, but the last run was cut short, so the entries that it was changing couldn't all be checked. `wear run state tree --ops 0` undoes that batch, and checks them |

**Reads go through Linux's page cache.** To be sure that a check reads the drive itself, first remount it, or drop the caches, or use a tree that's much larger than memory.

## The profile
[profiles/desktop.json](profiles/desktop.json) is the sample. Sizes are in powers of 1,024, such as `"64K"`. Times are simulated, in `s`, `m`, `h`, `d` or `y`, and the clock jumps ahead to the next expiry whenever no gap can be closed.

| Field | Meaning |
|-|-|
| `allowance` | The most `bytes` and `entries` that the tree may ever have. Bytes are counted in 4 KiB blocks, holes included |
| `files`, `folders` | How many of each to keep |
| `sizes`, `lifetimes` | Rising classes, each with an `up_to` and a `weight`, which is its share of the files that exist. Values are spread evenly within a class. A lifetime is at most 100y |
| `depths` | Weights for files at the top, one folder down, and so on, to at most 100 down |
| `holes` | In each of `files` files, about `percent` (50) of the pieces of size `piece` (64K) are holes. Only a file of two pieces or more can be one of them |
| `links` | How many `hard` and `symbolic` links to keep |
| `activity` | Weights for the ways to work on a gap: `create` (45), `copy` (10), `grow` (30) and `move` (15) |

`allowance`, `files`, `sizes` and `lifetimes` are required.

**If either allowance can't hold the target,** the tree holds the largest copy of it that fits, which `init` works out. At every age, each size class, lifetime class, depth and kind of link has the same fraction of its target, to within one file. So do files with holes, if enough files are large enough. Folders keep their full count, some room may stay free, and `status` still shows the whole target.

A tree that was begun by a build from before that rule carries on with that build's operations, so if it's short of room, it still drifts toward small files. Begin a new tree to get the right mix.

## What's proved, and what isn't
**Proved:**
- Each chunk that's generated for a file has exactly the bytes of a short definition, wherever it starts. That the definition is SplitMix64, and joining, writing and comparing the chunks, are only tested.
- The model's byte total is the sum of its entries', a file counts for at least its length, and the model is never over either allowance. That holds because room is checked on every change, and the program would stop rather than go over. The model takes each operation before the disk does.
- No operation goes ahead if a difference was found in what it uses, and a batch isn't undone if one was found that it doesn't explain. Wrong bytes and read errors are never put down to an unfinished batch. Finding the differences is only tested.
- A batch's operations aren't recorded as done until a sync of the tree that came after them has succeeded.
- A check only reads the tree, and the choice of an operation depends on nothing but the model.
- When a count is shared out by weights, the shares add up, and a weight of 0 gets none.

**Only tested:** that the mix reaches the target, or keeps its proportions when room is short; that an earlier build's trees carry on; that the real tree stays within its allowance, during recovery too; that a stop, a kill, a power cut or a disk error leads to the same tree, with no false alarm; that each kind of damage is found, with the right history; and that other people's files are left alone. Power cuts and disk errors are tested on a simulated disk, and kills on a real one too.
