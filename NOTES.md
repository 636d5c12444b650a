# Notes

## Open questions about the spec
None.

## Rules that must always hold
1. The same seed and profile give the same operations and bytes, however often the run is stopped, killed or loses power, and whichever of its runs skip their first check.
2. The tree never exceeds its byte or entry allowance, not even for a moment, or while a stopped run is tidied up.
3. Every file's contents can be recomputed exactly from the model, with no second copy.
4. Damage never goes unreported: a check names every difference with the operations that touched that file, no file is deleted or copied before its bytes are checked, and no piece is rewritten before its bytes are. So a synced rewrite that the drive loses is always reported. So is a file's failed read, or a wrong byte that no unfinished batch explains, even if it comes only once.
5. A healthy drive is never blamed, even after a kill or a power cut, or if its tree was begun by an earlier build.
6. The tree reaches the target mix and stays there. One that's short of room keeps the target's proportions, however old it gets.
7. Nothing that the program didn't make is changed or removed.
8. Synced bytes that wear calls right came from the drive, unless it has warned otherwise.
9. No later run erases damage that was reported, so long as the state could be written. There's one exception, since a run with `--skip-first-check` needn't read a batch's pieces first: if a reported sector holds exactly what a coming rewrite will put there, and that run is cut short before the rewrite, the next undo restores the sector.
10. An undo writes over a sector only if it holds just what one of the unfinished batch's rewrites put there.
11. The state may grow with the tree's size, but not without limit as the tree ages.
12. A run that exits with 0 has checked the whole tree since its last operation.
13. A run writes to no state but the one that it began with.

## Other rules
- The byte allowance counts whole 4 KiB blocks: each file's length rounded up, holes included, once however many hard links it has, and one block for each folder and symbolic link. The file system's own bookkeeping, such as a folder that outgrows a block, isn't counted. The entry allowance counts every name below the top of the tree.
- The lifetimes describe the files that exist, not the files that are made. Short-lived files are replaced more often, so they're most of the operations.
- After a difference is found, a run stops and repairs nothing, so that the evidence is kept. It exits with 1 even if the tree or the state then can't be written.
- A batch also counts as one that couldn't be synced if its run was killed, or couldn't write the state, between recording the damage and recording the sync. Mending the files doesn't clear that, and it's reported even if the tree is gone. `status` and `log` go up to the batch before it.
- A profile is refused for its allowance only if that can't hold its folders and one file of its largest class.
- The byte allowance can't hold a target that takes more on average, with sizes spread evenly within each class. For the sample that's about 1.3G.
- A smaller copy needn't be the largest that fits, and it's rounded to whole files, so a class whose share is under one file may get none. It has at least one file. If that file's share of the links doesn't fit, both kinds are cut alike.
- A file is made smaller within its class if it would take room that the rest of the mix needs. A smaller copy that fills three quarters of the bytes on average is kept at least that full, by making a file larger within its class.
- The second piece of a file with holes is always a hole, whatever `holes.percent` is.
- If too few files are large enough for holes, that target is missed, and `status` shows it.
- A rewrite is due at each multiple of `rewrites.every` from `every` on, after that second's other operations. If no file has a whole piece and no holes, it's skipped, and takes no number.
- `rewrites.files` doesn't shrink with a smaller copy, so in such a tree a larger share of the files is busy.
- A file is busy from its first rewrite until it's deleted, and a copy starts out not busy. While fewer than `rewrites.files` are busy, the seed chooses evenly among the others that will do. If there are none, or enough are busy, it chooses evenly among the busy ones, and then among the file's pieces.
- A rewrite's bytes differ from all that its piece has held, in every sector. It changes the file's date, and not its inode, length or links. A copy keeps the bytes that its source had then.
- Before a rewrite, only the file's kind, its length and that piece are checked. If one is wrong, the whole file is read for the report.
- A rewrite is marked `(lost)` if its piece is wrong, and holds exactly what it held in that file at some time before that rewrite. What only a copy's source ever held doesn't count, and nor does a piece that's no longer all there. One that's `(cut short)` isn't marked, and `log` marks none.
- A folder is deleted when the last thing in it leaves, and a new one is made at its depth. Only files move.
- A link's lifetime is drawn from its file's class. A hard link goes with its file at the latest, and a symbolic link may be left dangling.
- A year is 365 days. Files carry simulated dates from 2015-01-01 on, and folders and symbolic links carry real ones.
- A copy's source is read once, to check it, and the copy is given the bytes that it was found to hold.
- A file that has several faults is always reported, but its report may leave out one that came only once.
- A check compares names, kinds, lengths, bytes, link counts and where links lead. It doesn't compare dates, modes, owners or whether a hole takes up space.
- Only a file that the open batch made is read from memory. Any other that has unsynced bytes, as after growth, is synced by itself before it's read. For a rewrite, that's only if the piece has unsynced bytes. If the drive refuses those bytes, the file is reported as one that can't be read.
- The warning about the cache comes with the first file that it applies to, so a tree that has no bytes gets none.
- `init` wants an empty tree, so on a fresh file system with a lost+found, name a folder below the top.
- `init` only replaces a `progress` that says that nothing has been begun. It refuses any other, even that of an aged tree whose model is gone.
- A state whose `model` or `progress` is a symbolic link is refused as damaged. The state folder itself may be named by one.
- A run or a check locks its tree as well as its state, unless the drive has no locks. A run refuses a state that's in its tree.
- The tree has no mark, so a state doesn't know its own tree.
- The tree is synced every 1,000 operations (`--sync-every`, at most 1,000,000). A batch that's cut short is undone and done again, so the tree is the same, though its place on the drive may not be.
- An undo removes whatever has a name that the unfinished batch would have made, if it's of the right kind and no longer than it would have been. Any other stray is reported, even in a folder that the batch made, and nothing is undone.
- Each 512-byte sector that an unfinished batch would have rewritten may hold what it had at the last sync, or after any of that batch's rewrites. The undo restores it and the file's date, without a word. Anything else there is damage, wherever the batch has moved the file, and its wrong bytes are counted against the nearest of those contents. Bytes that the batch added aren't read.
- With `--skip-first-check`, an undo first checks only what's in its batch's reach: the entries that the batch uses, the folders above them up to the top, the names in those folders, the pieces that it rewrote, and 4 KiB of each older file that it grew. Damage there stops the undo. Damage elsewhere doesn't.
- An undo that meets a failed read or a wrong byte itself, after its check has passed, reports the first in each file, and its run exits with 1. The rest is undone, and the batch stays on record for the next run.
- Until a run with `--skip-first-check` has checked the whole tree, it ends each batch before any operation whose entries or names are already wrong, and reports them when that operation is next. Otherwise a kill would let the undo erase the damage (rule 9). Its reports also list the undone operations that it hasn't done again, as `(cut short)`.
- Undoing a batch writes again any missing file that it would have deleted, and says how many this run wrote, without links or folders. For none, there's no line.
- After a power cut, a file system that doesn't keep changes in order may bring deleted files back beside new ones. The next run removes the new ones before it writes anything.
- Histories are worked out again from the seed, at about two million operations a second, so a report on a very old tree takes a while.
- A saved tree's operations and contents must stay the same from build to build, or it stops matching its model. For a profile with room to spare, so must a new tree's.
