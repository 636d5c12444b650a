# Notes

## Open questions about the spec
- **What does the byte allowance count?** We count whole 4 KiB blocks: each file's length rounded up, holes included, once however many hard links it has, and one block for each folder and symbolic link. The file system's own bookkeeping, such as a folder that outgrows a block, isn't counted. The entry allowance counts every name below the top of the tree.
- **Do the lifetimes describe the files that exist, or the files that are made?** We take the first, like the rest of the profile. Short-lived files are replaced more often, so they're most of the operations.
- **What should happen after a difference is found?** We stop, and repair nothing, so that the evidence is kept.

## Rules that must always hold
1. The same seed and profile give the same operations, however often the run is stopped, killed or loses power.
2. The tree never exceeds its byte or entry allowance, not even for a moment, or while a stopped run is tidied up.
3. Every file's contents can be recomputed exactly from the model, with no second copy.
4. Damage never goes unreported: a check names every difference with the operations that touched that file, and no file is deleted or copied before its bytes are checked.
5. A healthy drive is never blamed, even after a kill or a power cut.
6. The tree reaches the target mix and stays there, as far as the allowance lets it.
7. Nothing that the program didn't make is changed or removed.
