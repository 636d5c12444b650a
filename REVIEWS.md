# Reviews

## 2027-01-09, of fd844c7

### What was tried
All with the built program, on ext4 and tmpfs. Real power cuts and read errors weren't tried.
- 12,000 drawn profiles, half with values at the limits. The 8,857 that were accepted planned 5,000 operations each, with no panic.
- About 3,000 drawn small trees, killed at chosen system calls, in batches and in undos, mostly with `--skip-first-check`. The healthy ones raised no false alarm and kept within their allowances, and those compared with a calm run matched it. In the others, one entry was damaged, and once `check` had reported that, no later run exited with 0.
- The sample with rewrites, for a year with eight kills; 100 levels of folders; an age of 2 million years; strays with odd names; a tree reached through a link, named in bad UTF-8, or renamed in mid-run; a state cut short; two commands at once; a piped profile; and SIGHUP while it's ignored, as under `nohup`.

Bugs 1, 2 and 4 use this profile, flat.json:

    {"allowance": {"bytes": "20M", "entries": 1000}, "files": 100,
     "sizes": [{"up_to": "64K", "weight": 1}], "lifetimes": [{"up_to": "30d", "weight": 1}]}

### Bugs, worst first
**1. One run with `--skip-first-check` on an unmounted drive gets the healthy drive blamed for good.**

    wear init state tree --profile flat.json --seed 1
    wear run state tree --ops 500
    mv tree real; mkdir tree                           # an empty mount point
    wear run state tree --ops 1000 --skip-first-check  # exits with 1, as it should
    rmdir tree; mv real tree                           # mounted again
    wear run state tree --ops 1000

- **Right:** the last run finds the tree intact and carries on, since nothing has touched the drive (rule 5). A run without the option on the empty folder does no such harm. README.md warns that files may be written in the wrong folder, but not that the real tree is then lost. The ticket wants the option for restarts after a power cut, which is when a drive is likeliest not to be mounted.
- **Seen:** `notes-501.txt is missing`, and exit code 1, from that run and the later ones. No command takes the state back to operation 500, so the aged tree can't be carried on.
- It also happens by way of an undo. Kill `run --sync-every 1` just before operation 502, a deletion, and then do the same. The real tree gets `session-450.log shouldn't exist`.
- It needs the next operation to suit an empty folder. That was so at 3 of the 5 stopping points tried with this profile, and at none of 6 with the sample, which has few files at the top.

**2. `init` destroys a file named `progress` in the folder that's given as the state.**

    mkdir state; echo "my notes" > state/progress
    wear init state tree --profile flat.json --seed 1

- **Right:** the file is kept, and `init` refuses (rule 7). It accepts a folder that has other files in it, so a user may well name a working folder.
- **Seen:** exit code 0, no message, and 14 bytes of wear's own in place of the notes.

**3. With large pieces and a large `--sync-every`, a restart after a kill takes minutes to undo a few rewrites.**

    {"allowance": {"bytes": "1G", "entries": 10}, "files": 4,
     "sizes": [{"up_to": "127M", "weight": 0}, {"up_to": "128M", "weight": 1}],
     "lifetimes": [{"up_to": "1y", "weight": 0}, {"up_to": "2y", "weight": 1}],
     "rewrites": {"every": "1m", "files": 4, "piece": "8M"}}

    wear init state tree --profile db.json --seed 1
    wear run state tree --age 1h
    timeout -s KILL 0.2 wear run state tree --age 2h --sync-every 100000 --skip-first-check
    wear run state tree --age 2h --skip-first-check

- **Right:** seconds. The killed run had 60 operations to do, and aging this tree from empty to 2h, with its checks, takes 2 s. The option is there to make such a restart quick.
- **Seen:** 165 s, nearly all of it CPU time. The result is right. It's 4.5 s if the killed run has the default `--sync-every`. With files of 16M and pieces of 1M, it's 0.7 s, 3.6 s and 21 s for 1,000, 10,000 and 100,000.

**4. Now and then, a run ignores Ctrl-C or SIGTERM.** With the state and the tree on tmpfs, start `wear run state tree --sync-every 1 --check-every 1000`, and send it one SIGINT or SIGTERM after about 50 ms.

- **Right:** it stops, as README.md says. A script that sends one signal and waits would otherwise wait forever.
- **Seen:** in 8 of 1,000 tries, it was still running two seconds later, at over 4,000 operations a second. Both signals were lost. On ext4 it was 0 of 1,000, so it seems to need very quick batches.

### Known gaps, for the owner to decide
README.md or NOTES.md names each of these. Each was tried, and could hurt a user.
- **A drive can lose every file, and the run still exits with 0.** With flat.json at `--age 30d`, a run to `--age 732h` had 6 operations to do, and was killed at its first deletion. All 100 files were then removed. The next run said `undid operations 597 to 1596` and `wrote 100 missing files again`, and exited with 0. The killed run could never have deleted most of them, since it would have stopped at its age. Should an undo let off files that only operations past that goal would delete? And should a script be able to tell from the exit code?
- **Reported damage can be erased** (the open question in NOTES.md). In a tree of one 4K file, an undone rewrite's bytes were put back, as if the drive had lost the undo's write, and `check` reported 4,080 wrong bytes. After a run with `--skip-first-check` was killed before its first rewrite, the next run mended the file without a word, and exited with 0.
- **A state that was cut short rolls back another tree of the same seed and profile.** One at operation 500 took a tree at 900 back to 500, and exited with 0. That tree's own state then found 187 differences. Engineers who compare drives are likely to have such pairs. A mark that ties a state to its tree bears on bug 1 as well.
- **An undo removes a user's own file if it has a name that the batch would have made,** even one that the batch never came to, and doesn't say so. Such a name is unlikely by chance.

## 2027-01-09, of 45f5c70
The code is the same as in the review above, so this one looks where that didn't. Its bugs and gaps weren't tried again.

### What was tried
All with the built program, on ext4 and tmpfs. The drive's errors were injected with `strace`. A real failing drive, a real full disk and real power cuts weren't tried.
- About 1,000 runs with EIO from one system call, of 18 kinds, in checks, batches and undos. Each time, the next run ended with the same tree as a calm run.
- 600 drawn trees that were begun by one of five earlier builds, from c3f11b2 on, and mostly killed in mid-batch. This build finished each with the same operations, bytes and dates as that build, and raised no false alarm.
- Trees of 500,000 files; a report on 499,999 lost files (2 s); undoing a batch of 1,000,000 operations (9 s); and the sample with rewrites for three years, whose files, holes and bytes on the disk matched `status`.
- 180,000 batches, with SIGSTOP, SIGCONT and `status` meanwhile, and no growth in memory or open files; Ctrl-C in a check; 41 neighboring seeds, whose files shared no data; odd spellings of sizes, options and paths; a closed or full output; and a state replaced in mid-run.

Bugs 1, 2 and 5 use flat.json, from above.

### Bugs, worst first
**1. If the first read of a file from the drive fails, and a second works, the error is never reported.**

    wear init state tree --profile flat.json --seed 1
    wear run state tree --ops 500
    strace -f -y -o trace -e trace=pread64 -e inject=pread64:error=EIO:when=3+ wear check state tree

This gives EIO to the first read of each file, and lets its later reads work, as a weak sector may. The two calls that it skips are the loader's.

- **Right:** `can't be read` for each file, and exit code 1 (rule 4). That's what happens if any later read fails just once (`inject=preadv2:error=EIO:when=1`, with `-P` and a file's full path). Finding such a drive is what the program is for, and for a small file, the first read is the only one that reaches the drive.
- **Seen:** the trace has 99 failed reads, one for every file. wear printed `intact at operation 500`, gave no warning, and exited with 0.
- It's the same before a deletion. With that error in session-450.log alone, `run --ops 502 --skip-first-check` deleted the file and exited with 0, so the evidence is gone too.

**2. If the state's path comes to name another state during a run, the run overwrites that one, and both healthy trees are blamed.**

    wear init a tree-a --profile flat.json --seed 1
    wear init b tree-b --profile flat.json --seed 2
    wear run b tree-b --ops 5000
    ln -s a current
    wear run current tree-a --ops 50000 &
    sleep 0.5; ln -sfn b current; wait    # getting ready for the next drive
    wear run b tree-b --ops 5000

- **Right:** the run keeps to the state that it locked, as it does with a tree that's renamed, or else it stops with an error. Either way, b is left alone, and tree-b is intact (rule 5). Runs last all night, so there's plenty of time for this.
- **Seen:** the run exited with 0, without a word. b now has seed 1 and operation 50000, and its own model is gone, so tree-b gets `199 differences` and can't be carried on. a was left at operation 9000, and finds `100 differences` in tree-a.
- It needs no link. With the sample, `mv state state-a; wear init state tree2 --profile profile.json --seed 2` during a run's first check did the same. That `init` wasn't refused.

**3. After a kill, wrong bytes that the drive returns just once go unreported, anywhere in a file that the batch rewrites.**

    {"allowance": {"bytes": "20M", "entries": 10}, "files": 1,
     "sizes": [{"up_to": "9M", "weight": 0}, {"up_to": "10M", "weight": 1}],
     "lifetimes": [{"up_to": "1y", "weight": 0}, {"up_to": "2y", "weight": 1}],
     "rewrites": {"every": "1m", "files": 1}}

    wear init state tree --profile one.json --seed 1
    wear run state tree --ops 10
    strace -f -o trace -e inject=utimensat:signal=KILL wear run state tree --ops 12
    # Flip the lowest bit of byte 10 of tree/budget-1.xlsx. No rewrite comes near it.
    strace -f -o trace -e inject=preadv2:delay_exit=2s:when=3 wear run state tree --ops 12 &
    # A second later, when the trace shows that the wrong byte has been read, flip it back.

- **Right:** `budget-1.xlsx has 1 wrong byte at offsets 10 to 10`, exit code 1, and nothing undone (rule 4). That's the report if the kill is left out. README.md says that such a file is compared again, but the batch can't account for this byte, and just after a power cut is when a drive is likeliest to give a wrong answer.
- **Seen:** `undid operations 11 to 12`, two `intact at` lines, and exit code 0. In its place, `check` says `no damage found`, and exits with 4.

**4. With many files at the top of the tree, each sync takes time in proportion to them, so `--sync-every 1` takes minutes where seconds would do.** A profile with no `depths` puts every file there.

    {"allowance": {"bytes": "1G", "entries": 600000}, "files": 500000,
     "sizes": [{"up_to": "0", "weight": 1}], "lifetimes": [{"up_to": "1y", "weight": 1}]}

    wear init state tree --profile many.json --seed 1
    wear run state tree --age 0s
    wear run state tree --ops 500500 --sync-every 1 --skip-first-check

- **Right:** seconds. With `"folders": 1000, "depths": [0, 1]` added, 500 such operations and the last check take 5.7 s, of which the check is about 4. README.md recommends `--sync-every 1` for tests of power cuts.
- **Seen:** 170 s, or 3 operations a second, though a whole check of this tree takes 3 s. The result is right. With the default `--sync-every`, a similar tree did 47,000 operations in 20 s, and 200,000 with folders.

**5. A state that's named with `/.` at the end can't be used.** This one is small.

    wear init state tree --profile flat.json --seed 1
    wear run state/. tree --ops 200

- **Right:** it runs, as it does with `state/`, `.`, `..` and `tree/.`.
- **Seen:** `wear: "(an invalid path, such as one with a name that's empty, . or .., or contains a slash)": the path or the operation is invalid`, and exit code 3, which a script takes for a failed disk. `check` does the same.

### Known gaps, for the owner to decide
NOTES.md names both of these.
- **A full disk can be recorded as damage, for good.** Some file systems, such as NFS, may only say that they're full at a sync. With flat.json at operation 500, a run to 1000 was given ENOSPC from `fdatasync` and `syncfs`. It said `store-107.db can't be read: the system reported an error`, and exited with 1. So did the next run, with no errors, since that record is never cleared. Nothing said that the disk was full. Should this exit with 3 and be undone, as it is when a write finds the disk full?
- **The byte allowance leaves out the growth of folders.** The tree in bug 4 counts as `0 B`, and takes 18M, or about 38 bytes a name. An allowance that's set to a drive's free space would overfill it. Should README.md advise a margin?
