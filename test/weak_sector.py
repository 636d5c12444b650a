#!/usr/bin/env python3
# Has strace fail a real system call once, as a weak sector may. That reaches src/page_cache.c too,
# which the simulated disk doesn't.
import json
import os
import shutil
import subprocess
import sys
from pathlib import Path

FLAT = {
    "allowance": {"bytes": "20M", "entries": 1000},
    "files": 100,
    "sizes": [{"up_to": "64K", "weight": 1}],
    "lifetimes": [{"up_to": "30d", "weight": 1}],
}


def skip(reason):
    Path(os.environ["SKIP_FILE"]).write_text(reason)
    sys.exit()


def wear(*arguments):
    return subprocess.check_output([os.environ["PROGRAM"], *arguments], text=True)


def age(profile, operations):
    for folder in "state", "tree":
        shutil.rmtree(folder, ignore_errors=True)
    Path("profile.json").write_text(json.dumps(profile))
    wear("init", "state", "tree", "--profile=profile.json", "--seed=1")
    wear("run", "state", "tree", f"--ops={operations}")


def traced(options, paths, command, *arguments):
    """Runs a command, and leaves its system calls on these files in `trace`."""
    only = [f"--trace-path={path.resolve()}" for path in paths]
    program = [os.environ["PROGRAM"], command, "state", "tree", *arguments]
    return subprocess.run(
        ["strace", "-fqq", "-o", "trace", *only, *options, *program], capture_output=True, text=True
    )


def expect_unreadable(done, paths):
    lines = done.stdout.splitlines()
    for path in paths:
        complaint = f"{path.name} can't be read: the system reported an error"
        if done.returncode != 1 or complaint not in lines or not path.exists():
            sys.exit(f"{path} should be reported and kept: {done}"[-2000:])


def test_first_reads():
    """A file's first read is its only pread64, and operation 502 deletes session-450.log."""
    age(FLAT, 500)
    first_read_fails = ["--inject=pread64:error=EIO"]
    files = list(Path("tree").iterdir())
    done = traced(first_read_fails, files, "check")
    if "can't get past the cache" in done.stderr:
        skip("this folder's reads don't reach a drive")
    expect_unreadable(done, files)

    doomed = [Path("tree/session-450.log")]
    done = traced(first_read_fails, doomed, "run", "--ops=502", "--skip-first-check")
    expect_unreadable(done, doomed)


if not shutil.which("strace") or subprocess.run(["strace", "-o", "trace", "true"]).returncode != 0:
    skip("strace doesn't work here")

test_first_reads()
