# Reviews

## 2027-01-09, of fd844c7

### What was tried
All with the built program, on ext4 and tmpfs. Real power cuts and read errors weren't tried.
- 12,000 drawn profiles, half with values at the limits. The 8,857 that were accepted planned 5,000 operations each, with no panic.
- About 3,000 drawn small trees, killed at chosen system calls, in batches and in undos, mostly with `--skip-first-check`. The healthy ones raised no false alarm and kept within their allowances, and those compared with a calm run matched it. In the others, one entry was damaged, and once `check` had reported that, no later run exited with 0.
- The sample with rewrites, for a year with eight kills; 100 levels of folders; an age of 2 million years; strays with odd names; a tree reached through a link, named in bad UTF-8, or renamed in mid-run; a state cut short; two commands at once; a piped profile; and SIGHUP while it's ignored, as under `nohup`.

Bugs 1, 2 and 4 use this profile, flat.json:

    {"allowance": {"bytes": "20M", "entries": 1000}, "files": 100,
     "sizes": [{"up_to": "64K", "weight": 1}], "lifetimes": [{"up_to": "30d", "weight": 1}]}

### Bugs, worst first
**1. One run with `--skip-first-check` on an unmounted drive gets the healthy drive blamed for good.**

    wear init state tree --profile flat.json --seed 1
    wear run state tree --ops 500
    mv tree real; mkdir tree                           # an empty mount point
    wear run state tree --ops 1000 --skip-first-check  # exits with 1, as it should
    rmdir tree; mv real tree                           # mounted again
    wear run state tree --ops 1000

- **Right:** the last run finds the tree intact and carries on, since nothing has touched the drive (rule 5). A run without the option on the empty folder does no such harm. README.md warns that files may be written in the wrong folder, but not that the real tree is then lost. The ticket wants the option for restarts after a power cut, which is when a drive is likeliest not to be mounted.
- **Seen:** `notes-501.txt is missing`, and exit code 1, from that run and the later ones. No command takes the state back to operation 500, so the aged tree can't be carried on.
- It also happens by way of an undo. Kill `run --sync-every 1` just before operation 502, a deletion, and then do the same. The real tree gets `session-450.log shouldn't exist`.
- It needs the next operation to suit an empty folder. That was so at 3 of the 5 stopping points tried with this profile, and at none of 6 with the sample, which has few files at the top.

**2. `init` destroys a file named `progress` in the folder that's given as the state.**

    mkdir state; echo "my notes" > state/progress
    wear init state tree --profile flat.json --seed 1

- **Right:** the file is kept, and `init` refuses (rule 7). It accepts a folder that has other files in it, so a user may well name a working folder.
- **Seen:** exit code 0, no message, and 14 bytes of wear's own in place of the notes.

**3. With large pieces and a large `--sync-every`, a restart after a kill takes minutes to undo a few rewrites.**

    {"allowance": {"bytes": "1G", "entries": 10}, "files": 4,
     "sizes": [{"up_to": "127M", "weight": 0}, {"up_to": "128M", "weight": 1}],
     "lifetimes": [{"up_to": "1y", "weight": 0}, {"up_to": "2y", "weight": 1}],
     "rewrites": {"every": "1m", "files": 4, "piece": "8M"}}

    wear init state tree --profile db.json --seed 1
    wear run state tree --age 1h
    timeout -s KILL 0.2 wear run state tree --age 2h --sync-every 100000 --skip-first-check
    wear run state tree --age 2h --skip-first-check

- **Right:** seconds. The killed run had 60 operations to do, and aging this tree from empty to 2h, with its checks, takes 2 s. The option is there to make such a restart quick.
- **Seen:** 165 s, nearly all of it CPU time. The result is right. It's 4.5 s if the killed run has the default `--sync-every`. With files of 16M and pieces of 1M, it's 0.7 s, 3.6 s and 21 s for 1,000, 10,000 and 100,000.

**4. Now and then, a run ignores Ctrl-C or SIGTERM.** With the state and the tree on tmpfs, start `wear run state tree --sync-every 1 --check-every 1000`, and send it one SIGINT or SIGTERM after about 50 ms.

- **Right:** it stops, as README.md says. A script that sends one signal and waits would otherwise wait forever.
- **Seen:** in 8 of 1,000 tries, it was still running two seconds later, at over 4,000 operations a second. Both signals were lost. On ext4 it was 0 of 1,000, so it seems to need very quick batches.

### Known gaps, for the owner to decide
README.md or NOTES.md names each of these. Each was tried, and could hurt a user.
- **A drive can lose every file, and the run still exits with 0.** With flat.json at `--age 30d`, a run to `--age 732h` had 6 operations to do, and was killed at its first deletion. All 100 files were then removed. The next run said `undid operations 597 to 1596` and `wrote 100 missing files again`, and exited with 0. The killed run could never have deleted most of them, since it would have stopped at its age. Should an undo let off files that only operations past that goal would delete? And should a script be able to tell from the exit code?
- **Reported damage can be erased** (the open question in NOTES.md). In a tree of one 4K file, an undone rewrite's bytes were put back, as if the drive had lost the undo's write, and `check` reported 4,080 wrong bytes. After a run with `--skip-first-check` was killed before its first rewrite, the next run mended the file without a word, and exited with 0.
- **A state that was cut short rolls back another tree of the same seed and profile.** One at operation 500 took a tree at 900 back to 500, and exited with 0. That tree's own state then found 187 differences. Engineers who compare drives are likely to have such pairs. A mark that ties a state to its tree bears on bug 1 as well.
- **An undo removes a user's own file if it has a name that the batch would have made,** even one that the batch never came to, and doesn't say so. Such a name is unlikely by chance.
