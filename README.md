# wear

`wear` gives a test folder years of wear overnight, so that you can try a drive as if it had long been in use. It creates, grows, rewrites, copies, moves, links and deletes real files, and checks that every byte survives.

You give it a *profile*, which describes the mix of files that you want, and a *seed*, which is a whole number. The same profile and seed always give the same operations, even if a run is stopped, is killed or loses power on the way.

## Age and check a tree
Build wear with `stet build -o wear`, which needs a C compiler, `cc`. That also makes the folder wear.foreign, which has to stay beside the program, so copy both to a folder on your PATH. To run, it needs only Linux and its C library.

Wear works with two folders. The *tree* is the one that it ages, and goes on the drive under test. The *state* holds a small *model* of what the tree should contain, and is best kept on another drive.

This example needs about 4 MiB, and takes a few seconds at most. In an empty folder, save this profile as profile.json. It asks for 100 files in 10 folders, most of them small and long-lived.

```json
{
  "allowance": { "bytes": "20M", "entries": 200 },
  "files": 100,
  "folders": 10,
  "depths": [1, 4],
  "sizes": [{ "up_to": "4K", "weight": 3 }, { "up_to": "256K", "weight": 1 }],
  "lifetimes": [{ "up_to": "30d", "weight": 1 }, { "up_to": "2y", "weight": 3 }]
}
```

Then begin a tree, age it by a simulated year, and check it. The run makes checks of its own, at its start and at its end.

```console
$ wear init state tree --profile profile.json --seed 1
$ wear run state tree --age 1y
intact at operation 0, age 0y000d00:00:00, 0 of 200 entries, 0 B of 20.0 MiB
intact at operation 1973, age 0y364d00:54:42, 110 of 200 entries, 3.5 MiB of 20.0 MiB
$ wear check state tree
intact at operation 1973, age 0y364d00:54:42, 110 of 200 entries, 3.5 MiB of 20.0 MiB
```

If you now damage a file, the check names it, lists the operations that touched it, and exits with 1.

```console
$ echo oops >> tree/config-108.json
$ wear check state tree
config-108.json has 2618 bytes, and should have 2613
    108 0y000d00:00:00 create config-108.json, 2339 bytes
    1685 0y309d08:06:20 grow config-108.json from 2339 to 2613 bytes
1 difference after operation 1973
```

For a realistic tree, start from `wear sample > profile.json`, which describes a desktop with 10,000 files. Leave a little over 2 GiB free for that tree. After a year it takes about 1.4 GiB, and its state takes under 1 MiB. A state needs about 60 bytes for each file, folder or link, and 12 for each piece of a file that has been rewritten.

## Commands
| Command | What it does |
|-|-|
| `wear sample` | Prints the sample profile, [profiles/desktop.json](profiles/desktop.json). |
| `wear init STATE TREE --profile FILE --seed N` | Begins a tree, in a folder that's empty or new. |
| `wear run STATE TREE` | Ages the tree until it reaches `--age TIME` or `--ops N` operations, or until you press Ctrl-C. |
| `wear check STATE TREE` | Reads every byte, and changes nothing. |
| `wear status STATE` | Shows the present mix beside the target. |
| `wear log STATE` | Lists the operations so far, or the first `--ops N`. With `--path PATH`, it lists those that touched one file. |
| `wear expected STATE PATH` | Prints the bytes that a file should have. |

`--age` and `--ops` count from the empty tree, so repeating a command that was stopped finishes its work. No name is used twice in a tree, so only the last name in a PATH matters.

## The profile
A profile must have `allowance`, `files`, `sizes` and `lifetimes`. Sizes are in powers of 1,024, such as `"64K"`. Times are in `s`, `m`, `h`, `d` or `y`. They're simulated, and the clock jumps ahead whenever there's nothing to do.

| Field | Meaning |
|-|-|
| `allowance` | The most `bytes` and `entries` that the tree may ever have. An entry is a file, a folder or a link. Bytes are counted in 4 KiB blocks, and holes count too. |
| `files`, `folders` | How many of each to keep. |
| `sizes`, `lifetimes` | Classes in rising order, each with an `up_to` and a `weight`, which is its share of the files that exist. New values are spread evenly within a class, and growth then tilts the sizes upward. A lifetime is at most 100y. |
| `depths` | Weights for files at the top, one folder down, and so on, to at most 100 down. |
| `holes` | In each of `files` files, about `percent` (50) of the pieces of size `piece` (64K) are holes. Only a file of two pieces or more can be one of them. |
| `links` | How many `hard` and `symbolic` links to keep. |
| `activity` | Weights for the ways to get nearer to the mix: `create` (45), `copy` (10), `grow` (30) and `move` (15). |
| `rewrites` | Once in `every` (at least 1s), write over one piece of size `piece` (4K, or a multiple) in one of `files` busy files (from 1 to the profile's `files`). |

**To write over files in place,** as databases and mailboxes do, add a field such as `"rewrites": { "every": "10m", "files": 200, "piece": "16K" }`. Each rewrite gives one piece new, incompressible bytes. A file is *busy* from its first rewrite until it's deleted, and `status` counts the busy files.

**If the allowance can't hold the mix,** the tree holds a smaller copy of it. Each size class, lifetime class, depth and kind of link gets the same fraction of its target, to within one file. So do files with holes, if enough files are large enough. Folders keep their full count, and `status` still shows the whole target.

## Batches, syncs and undos
Linux keeps new data in memory for a while, where a power cut can lose it. A *sync* makes it put that data on the drive. Wear does its operations in *batches* of 1,000, and syncs the tree after each batch. `--sync-every` sets that number, up to 1,000,000.

Ctrl-C ends a batch cleanly. A kill, a power cut or a disk error *cuts it short*, and wear then can't know how much of it reached the drive. So the next run begins with an *undo*, which puts the tree back as it was at the last sync, and then does those operations again. It checks the tree first, and undoes nothing if it finds damage. It tells you what it did:

    undid operations 1001 to 2000, which were cut short
    wrote 19 missing files again, which that batch deleted or the drive lost

## Checks and reports
A run checks the whole tree when it starts, every 100,000 operations (`--check-every`) and when it reaches its goal. It also reads each file before it deletes or copies it, and each piece before it rewrites it. It first drops that file from Linux's cache, so that the bytes come from the drive. That doesn't need root.

A run stops at the first sign of damage, even a failed read or a wrong byte that comes only once, and repairs nothing. In a report, an operation that's marked `(cut short)` may not have been done. A rewrite that's marked `(lost)` was done, but the drive has kept older data in its place.

**To get to work without reading the whole tree first,** give a run `--skip-first-check`. It then prints no opening `intact at` line, and before an undo it checks only what that batch uses. It does the same operations, and makes its later checks as usual, so it still finds old damage when an operation or a check comes to it. If the folder has none of the names that belong at the top of the tree, as when the drive isn't mounted, the run makes its first check after all.

| Exit code | Meaning |
|-|-|
| 0 | The command is done, and found no difference. |
| 1 | The tree differs from the model, or was found to in a batch that couldn't be synced. |
| 2 | The command line or the profile is bad, the state is missing or damaged, a file is in the way of `init`, or the state or the tree is in use. |
| 3 | A file operation failed, as on a full disk. |
| 4 | `check` found no damage, but couldn't check all that a batch was changing when it was cut short. `wear run state tree --ops 0` undoes that batch, and checks the rest. |

## Limits
### Room and speed
- **The allowance leaves out the file system's own bookkeeping.** That includes the growth of folders, about 38 bytes a name on ext4, so leave a margin.
- **Many files at the top of the tree slow every sync.** With 200,000, `--sync-every 1` did about 12 operations a second. Give the profile `folders` and `depths`, or sync less often.
- **An undo covers its batch's full count, even past `--age`.** With large pieces and a large `--sync-every`, it can take minutes. Use smaller batches, or give the goal with `--ops`, which no batch goes past.
- **When batches are very quick, a signal to stop is sometimes lost.** On tmpfs, 6 of 1,000 were. Send it again if the run goes on.
- **A report on a very old tree takes a while,** since its histories are worked out again from the seed. Allow a second for every two million operations.
- **A tree from a build that didn't make smaller copies** still drifts toward small files if it's short of room. Begin a new tree to get the right mix.

### Damage that wear can miss
- **Some answers come from memory.** That may be so for names, lengths and links, and for a file that was made since the last sync. `--sync-every 1` leaves no such file.
- **Wear can't always get past Linux's cache.** It then says so once on standard error, and gives its usual verdict. That happens on tmpfs, FUSE and ZFS, for a file that another program is reading or has mapped, and for one that you neither own nor may write. Use a file system such as ext4, and keep other programs out of the tree.
- **Wear can't see a cache beyond the device,** such as the drive's own, a virtual machine's host's or a file server's. Nor does it hear of a failed read that Linux or the drive makes good by trying again. Check again after a power cycle, and look at the kernel's log and the drive's own counters.
- **An undo can't tell whether its batch deleted a file or the drive lost it.** It writes such files again and counts them, without changing the exit code. In a small tree, that may be every file. For a test of power cuts, `--sync-every 1` narrows it to one.
- **The check before an undo doesn't see all damage.** It doesn't read what the batch made. If the batch moved a file, it doesn't notice that the file has shrunk, and only reads it if the batch also rewrote or grew it. Until the undo, `check` says `no damage found`, and exits with 4. Run with `--ops 0` to move such files back and check them.
- **With `--skip-first-check`, reported damage can be erased in one way.** If a damaged sector holds exactly what a coming rewrite will put there, and the run is cut short before that rewrite, the next undo restores the sector. After a report, keep the report and don't skip the first check.

### Reports that end a tree's aging
- **Damage in a batch that can't be synced stays on record for good.** Every later `run` or `check` repeats the report, lists any other differences, and exits with 1, without changing the tree. `status` and `log` still work, but to go on aging, begin a new tree. If the state can't be written either, keep the printed report, since the next run may undo the batch and the evidence with it.
- **A disk that only says that it's full at a sync can be recorded as damaged in that way.** So can one passing read error, if a kill follows it. Keep the allowance well below the free space, and stop runs with Ctrl-C. If it has happened, begin a new tree.
- **Wear expects a drive to write each 512-byte sector wholly or not at all.** A sector that a power cut leaves half rewritten is reported as damage. If your drive is allowed to do that, leave `rewrites` out of tests of power cuts.

### Wrong folders, and files of your own
- **A state doesn't know its own tree,** so don't swap the states of trees that have the same seed and profile. If a batch was cut short, and the other tree's age is within that batch, the undo rolls that tree back. With `--skip-first-check`, the trees only have to match where that batch works.
- **A run can work in the wrong folder,** and so leave the real tree behind its state for good. Make sure that the right drive is mounted before you start one. With `--skip-first-check`, these folders get past its look at the names:
  - One that has any of the names at the top of the tree, such as an older copy, another tree, or a mount point that an earlier run wrote in. Trees with different seeds share some names too.
  - Any folder, while the model has no entries, as just after `init`.
  - An empty one, if a batch was cut short that would have deleted every entry, as is likely in a small tree. Even without the option, the undo then writes the whole tree there.
- **An undo can take a file of yours for wear's own,** so keep your files out of the tree. It may remove one that has a name which the batch would have made. It may cut one that stands in for a file which the batch grew, if that file was empty at the last sync, or if the bytes that it compares are the same. With `--skip-first-check`, it compares only 4 KiB.

## What's proved, and what's only tested
What's *proved* has been shown by Stet's prover to hold for every input. What's *only tested* has been tried on many examples. The proofs are about calls that return. They assume that memory doesn't run out, that a file doesn't change while it's being read, and that [src/page_cache.c](src/page_cache.c), which drops files from the cache, changes no file and none of wear's memory.

### The mix and the allowance
A tree's *quota* is the mix that it's steered toward: its target, or the smaller copy of it. A tree from a build without smaller copies has none, so only the first two of these apply to it.

**Proved:**
- The choice of each operation depends on nothing but the model.
- Every operation fits the allowance, as the model counts it, and the model takes it before the disk does.
- A count that's shared out by weights adds up, each share is within one of the exact one, and a weight of 0 gets none.
- The quota fits the allowance, with every file as small as its class and holes allow. Each size class, lifetime class and depth has the same fraction of its target, to within one file. So do files with holes, unless every file that can have holes has them, and so do links, unless there's no room for one file with its share of them.
- There's always room and a place for each file that the quota still lacks.
- By the model's counts, nothing ever passes its quota, and time passes only while the tree holds exactly its quota.
- Each rewrite comes at a multiple of `every`, and covers a whole piece within its file. By the model's notes, no more than `files` files become busy, and no rewrite that's due is passed over while a file could take it.

**Only tested:**
- The target is the profile's own, and the quota is all of it when there's room, or else fills an allowance that holds an exact fraction of it.
- The real tree stays within its allowance, during an undo too.
- The model's count at each depth and its notes on rewrites are right.
- Time does pass, files live as long as their class says, a folder is empty when it's deleted, and rewrites are spread evenly and don't make the state grow with age.
- A saved model reads back as it was, and a seed gives the same operations, bytes and holes as in earlier builds.

Wear's other assumptions in choosing an operation, such as that an entry which it picks exists and that no number overflows, are checked as it runs. If one failed, the run would stop at the same operation on every retry.

### Contents and checks
The model has a short *recipe* for each file, which defines every byte of it.

**Proved:**
- Creating, copying, growing or rewriting writes just the bytes that the file's recipe defines, outside its holes. `wear expected` prints exactly a recipe's bytes.
- With no unfinished rewrites to allow for, comparing a file or a piece reads all of it, misses no wrong byte and blames no right one. The counts, offsets and bytes that it reports are exact.
- A whole check that finds nothing has seen every entry with the right kind, length, bytes and link, and has found no stray name in any folder that it could list. `check` and `run` only end with the tree intact after such a check, and a run's comes after its last batch.
- A check changes nothing in the tree, and an entry that can't be read doesn't keep `check` from a verdict.
- No file is deleted or copied, and no piece is rewritten, until its bytes have been found right. No operation goes ahead if a difference was found in what it uses. An undo is the exception, since it removes what its batch added without reading it.
- Before those reads and a whole check's, wear asks for the file to be dropped from the cache, and calls for the warning unless it's told that it was. The exception is an operation on a file from its own batch.
- A batch that finds damage tries to record it before reporting it, and reports it whatever else fails, unless it can't print. The record only goes once the tree has been synced, and until then no run undoes anything or starts a batch.

**Only tested:**
- The bytes then do come from the drive, by the kernel's count on ext4. The warning is printed once, on tmpfs and for a mapped file. Its other causes weren't tried.
- Any one read that fails or has a wrong bit is reported, and a healthy tree gets no false alarm.
- Names and paths are right. The writer and the check get them from the same code.
- Each operation is given the right file and recipe, and the model enters each rewrite in that recipe. A file that ends in a hole gets its full length.
- A rewrite's bytes are new, and it reads only its piece, sets its file's date and changes nothing else.
- Link counts, histories, `(lost)` marks and exit codes are right, and recorded damage is reported again.
- Two commands keep out of each other's way, and `init` leaves your files in the state folder alone.

### Stops and undos
Here, what a batch *touches* means all that it would have touched if it had done its full count of operations.

**Proved:**
- Only an operation or an undo changes what's in the tree.
- A run opens its state once, and saves only through that open folder.
- An operation starts only once the state says that it may have begun. It's only recorded as done after a sync that followed it has succeeded, and never if it failed.
- A run starts no batch until any unfinished one has been undone, and that one stays on record until its undo has been synced.
- The checks before the undo and the first batch cover the whole tree, unless you gave `--skip-first-check` and wear has looked for the names at the top. Until a whole check passes, such a run looks up each batch's names, and only begins the batch if nothing is wrong with them.
- Nothing is undone if the check before the undo finds wrong bytes, a read error, a wrong kind, a symbolic link that leads elsewhere, a file that has shrunk, or a stray, lost or grown file at a path that the batch doesn't touch.
- Where that check allows for the batch's rewrites, a sector passes just if it holds its synced bytes or all of one rewrite's. An undo writes over a sector only with its synced bytes, and only just after reading a rewrite's there.
- An undo frees room before it takes any, removes only paths that the batch touches, and names a file that it writes again only after a sync.

**Only tested:**
- A stop, a kill, a power cut or a disk error leads to the same tree, with no false alarm, apart from the limits above.
- The paths and the rewrites of a batch are worked out rightly, so that other people's files are left alone.
- The check before an undo reads the files that the batch rewrote or grew, even if they've moved. It finds strays in the batch's folders, and a wrong kind, length or hard link under one of its names.
- An undo restores each rewritten sector, and prints the right count of files.
- With `--skip-first-check`, wear notices a folder that has none of the tree's names, checks all that an undo could change, and reads little else before it gets to work.
- A run keeps to its state when that's renamed, or a link to it is repointed.

## Running the proofs and the tests
Run `stet prove --thorough`, and then `stet test --thorough --scripts`. Each module's tests are beside it in src/, and those of whole commands are in src/end_to_end/, a file for each subject. The scripts in test/ use a real disk, and one of them runs the example above. Some need Python 3, and one is skipped without strace.

The tests try every single fault that the simulated disk offers in a few small batches and undos, with and without `--skip-first-check`. The undos of rewrites leave out a write that stops partway, since half a sector counts as damage. Several faults together are only sampled. Kills are tried on a real disk too.
