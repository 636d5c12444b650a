#!/usr/bin/env python3
# Has strace fail a real system call once, as a weak sector may. That reaches src/page_cache.c too,
# which the simulated disk doesn't.
import json
import os
import re
import shutil
import subprocess
import sys
from pathlib import Path

FLAT = {
    "allowance": {"bytes": "20M", "entries": 1000},
    "files": 100,
    "sizes": [{"up_to": "64K", "weight": 1}],
    "lifetimes": [{"up_to": "30d", "weight": 1}],
}

# Its only file is rewritten by each operation after the first.
BUSY = {
    "allowance": {"bytes": "1M", "entries": 10},
    "files": 1,
    "sizes": [{"up_to": "60K", "weight": 0}, {"up_to": "64K", "weight": 1}],
    "lifetimes": [{"up_to": "1y", "weight": 0}, {"up_to": "2y", "weight": 1}],
    "rewrites": {"every": "1m", "files": 1},
}


def skip(reason):
    Path(os.environ["SKIP_FILE"]).write_text(reason)
    sys.exit()


def wear(*arguments):
    return subprocess.check_output([os.environ["PROGRAM"], *arguments], text=True)


def age(profile, operations):
    for folder in "state", "tree":
        shutil.rmtree(folder, ignore_errors=True)
    Path("profile.json").write_text(json.dumps(profile))
    wear("init", "state", "tree", "--profile=profile.json", "--seed=1")
    wear("run", "state", "tree", f"--ops={operations}")


def traced(options, paths, command, *arguments):
    """Runs a command, and leaves its system calls on these files in `trace`."""
    only = [f"--trace-path={spelling}" for path in paths for spelling in (path, path.resolve())]
    program = [os.environ["PROGRAM"], command, "state", "tree", *arguments]
    return subprocess.run(
        ["strace", "-f", "--quiet=all", "-o", "trace", *only, *options, *program],
        capture_output=True,
        text=True,
    )


def expect_unreadable(done, paths):
    lines = done.stdout.splitlines()
    for path in paths:
        complaint = f"{path.name} can't be read: the system reported an error"
        if done.returncode != 1 or complaint not in lines or not path.exists():
            sys.exit(f"{path} should be reported and kept: {done}"[-2000:])


def test_first_reads():
    """A file's first read is its only pread64, and operation 502 deletes session-450.log."""
    age(FLAT, 500)
    first_read_fails = ["--inject=pread64:error=EIO"]
    files = list(Path("tree").iterdir())
    done = traced(first_read_fails, files, "check")
    if "can't get past the cache" in done.stderr:
        skip("this folder's reads don't reach a drive")
    expect_unreadable(done, files)

    doomed = [Path("tree/session-450.log")]
    done = traced(first_read_fails, doomed, "run", "--ops=502", "--skip-first-check")
    expect_unreadable(done, doomed)


def calls_in_trace():
    """Each traced call, as its name and how many of that name there have been."""
    names = re.findall(r"^\d+ +(\w+)\(", Path("trace").read_text(), re.MULTILINE)
    return [(name, names[: at + 1].count(name)) for at, name in enumerate(names)]


def test_each_read(*command, is_killed=False):
    """Whichever call asks the drive about a file, and whichever code makes it, its error counts."""
    path = Path("tree/budget-1.xlsx")

    def set_up():
        age(BUSY, 3)
        if is_killed:
            traced(["--inject=utimensat:signal=KILL"], [path], "run", "--ops=4", "--sync-every=1")

    set_up()
    traced(["--trace=/read,lseek,openat"], [path], *command)
    calls = calls_in_trace()
    if len(calls) < 2:
        sys.exit(f"{command} made too few reads: {calls}")
    for name, count in calls:
        set_up()
        done = traced([f"--inject={name}:error=EIO:when={count}"], [path], *command)
        expect_unreadable(done, [path])


if not shutil.which("strace") or subprocess.run(["strace", "-o", "trace", "true"]).returncode != 0:
    skip("strace doesn't work here")

test_first_reads()
for is_killed in False, True:
    test_each_read("check", is_killed=is_killed)
    test_each_read("run", "--ops=4", is_killed=is_killed)
    test_each_read("run", "--ops=4", "--skip-first-check", is_killed=is_killed)
