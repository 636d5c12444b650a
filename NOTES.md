# Notes

## Rules that must always hold
1. The same seed and profile give the same operations and bytes, however its runs are stopped and restarted, with or without a first check. A later build must give them too, for any saved tree, and for a new one whose profile has room to spare.
2. The tree never exceeds its byte or entry allowance, not even for a moment, or during an undo.
3. Every file's contents can be recomputed exactly from the model, with no second copy.
4. Damage never goes unreported: a check names every difference with the operations that touched that file, no file is deleted or copied before its bytes are checked, and no piece is rewritten before its bytes are. So a synced rewrite that the drive loses is always reported. So is a file's failed read, or a wrong byte that no unfinished batch explains, even if it comes only once.
5. A healthy drive is never blamed, even after a kill or a power cut, or if its tree was begun by an earlier build.
6. The tree reaches the target mix and stays there. One that's short of room keeps the target's proportions, however old it gets.
7. Nothing that the program didn't make is changed or removed.
8. Synced bytes that wear calls right came from the drive, unless it has warned otherwise.
9. No later run erases damage that was reported, so long as the state could be written. The one exception, with `--skip-first-check`, is in README.md's limits.
10. An undo writes over a 512-byte sector only if it holds just what one of the unfinished batch's rewrites put there. It then restores the sector's synced bytes and the file's date, without a word. A sector that holds neither those bytes nor a rewrite's is damage, wherever the batch has moved its file, and its wrong bytes are counted against the nearest of those contents.
11. The state may grow with the tree's size, but not without limit as the tree ages.
12. A run that exits with 0 has checked the whole tree since its last operation.
13. A run writes to no state but the one that it began with, even if that's renamed, or a link to it is repointed.

## Other rules
### The mix and the allowance
- The byte allowance counts each file's length, rounded up to a block, once however many hard links it has, and one block for each folder and symbolic link. The entry allowance counts every name below the top of the tree.
- A profile is refused for its allowance only if that can't hold its folders and one file of its largest class.
- The byte allowance can't hold a target that takes more on average, with sizes spread evenly within each class.
- A smaller copy fits, and wouldn't with one more file, though rounding sometimes lets a still larger one fit, and some room may stay free. It has at least one file, but a class whose share is under one file may get none. If a lone file's share of the links doesn't fit, both kinds are cut alike. `rewrites.files` isn't cut.
- A file is made smaller within its class if it would take room that the rest of the mix needs. A smaller copy that fills three quarters of the bytes on average is kept at least that full, by making a file larger within its class.
- The second piece of a file with holes is always a hole, whatever `holes.percent` is. If too few files are large enough for holes, that target is missed, and `status` shows it.

### Operations
- A folder is deleted when the last thing in it leaves, and a new one is made at its depth. Only files move.
- A link's lifetime is drawn from its file's class. A hard link goes with its file at the latest, and a symbolic link may be left dangling.
- A year is 365 days. Files carry simulated dates from 2015-01-01 on, and folders and symbolic links carry real ones.
- A copy's source is read once, to check it, and the copy is given the bytes that it was found to hold. A copy starts out not busy.
- A rewrite is due at each multiple of `rewrites.every` from `every` on, after that second's other operations. A file will do if it has a whole piece and no holes. If none will, the rewrite is skipped, and takes no number.
- While fewer than `rewrites.files` are busy, the seed chooses evenly among the other files that will do. If there are none, or enough are busy, it chooses evenly among the busy ones. It then chooses evenly among the file's pieces.
- A rewrite's bytes differ from all that its piece has held, in every sector. It changes the file's date, and not its inode, length or links.

### Checks and reports
- A check compares names, kinds, lengths, bytes, link counts and where links lead. It doesn't compare dates, modes, owners or whether a hole takes up space.
- Before a rewrite, only the file's kind, its length and that piece are checked. If one is wrong, the whole file is read for the report.
- A file that has several faults is always reported, but its report may leave out one that came only once.
- A rewrite is marked `(lost)` if its piece is wrong, and holds exactly what it held in that file at some time before that rewrite. What only a copy's source ever held doesn't count, and nor does a piece that's no longer all there. One that's `(cut short)` isn't marked, and `log` marks none.
- An older file that has unsynced bytes, as after growth, is synced by itself before it's read. For a rewrite, that's only if the piece has unsynced bytes. If the drive refuses those bytes, the file is reported as one that can't be read.
- The warning about the cache comes with the first file that it applies to, so a tree that has no bytes gets none.
- A run that has found a difference exits with 1 even if the tree or the state then can't be written, and gives that error on standard error.
- A batch also counts as one that couldn't be synced if its run was killed, or couldn't write the state, between recording the damage and recording the sync. Mending the files doesn't clear that, and it's reported even if the tree is gone. `status` and `log` go up to the batch before it.

### The state and the tree
- `init` counts a lost+found as something in the tree, so on a fresh file system, name a folder below the top.
- The state folder may have other files in it, but `init` refuses if one is named `model` or `progress`. It only replaces a `progress` that says that nothing has been begun, so it refuses even that of an aged tree whose model is gone.
- A state whose `model` or `progress` is a symbolic link is refused as damaged. The state folder itself may be named by one.
- A run or a check locks its tree as well as its state, unless the drive has no locks. A run refuses a state that's in its tree.

### Undos
- An undo removes whatever has a name that the unfinished batch would have made, if it's of the right kind and no longer than it would have been. Any other stray is reported, even in a folder that the batch made, and nothing is undone.
- After a power cut, a file system that doesn't keep changes in order may bring deleted files back beside new ones. The next run removes the new ones before it writes anything.
- An undo's count of missing files is of those that this run wrote again, without links or folders. For none, there's no line.
- An undo that meets a failed read or a wrong byte itself, after its check has passed, reports the first in each file, and its run exits with 1. The rest is undone, and the batch stays on record for the next run.
- A batch that's undone and done again gives the same tree, though its place on the drive may differ.

### Skipping the first check
- Only `run` takes `--skip-first-check`, and it isn't remembered. Such a run checks the whole tree at each multiple of `--check-every` that its own operations reach, and at its goal, just once if that has been reached already.
- The first check that it makes after all, in a folder with none of the tree's names, has no `intact at` line. If that finds differences, neither the folder nor the state is changed.
- Its undo first checks only what's in the batch's reach: the entries that the batch uses, the folders above them up to the top, the names in those folders, the pieces that it rewrote, and the first 4 KiB outside a hole of each older file that it grew. Damage there stops the undo. Damage elsewhere doesn't.
- Until it has checked the whole tree, it keeps a second model in memory, and ends each batch before any operation whose entries or names are already wrong. It reports them when that operation is next, since otherwise a kill would let the undo erase the damage (rule 9). Its reports also list the undone operations that it hasn't done again, as `(cut short)`.
