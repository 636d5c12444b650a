#!/usr/bin/env python3
# Ages trees on a real disk, and compares their bytes and holes with those of earlier builds. If this
# fails, a tree that one of those aged no longer matches its model.
import hashlib
import json
import os
import subprocess
import sys
from pathlib import Path

PROFILE = {
    "files": 120,
    "folders": 10,
    "sizes": [
        {"up_to": "4K", "weight": 3},
        {"up_to": "200K", "weight": 2},
        {"up_to": "2M", "weight": 1},
    ],
    "lifetimes": [{"up_to": "1d", "weight": 1}, {"up_to": "30d", "weight": 3}],
    "depths": [1, 2, 3],
    "holes": {"files": 25, "piece": "24K", "percent": 40},
    "links": {"hard": 10, "symbolic": 10},
}

# For each allowance, digests of the bytes and of the holes. The second has a smaller quota.
PINNED = {
    "64M": ("1eec120a56c9bea4", "2610900863fcc40d"),
    "9M": ("66407a1196bb9ca4", "2cee9bef700af242"),
}

# The digest of the bytes in the first of those, with these rewrites.
REWRITES = {"every": "20m", "files": 30, "piece": "12K"}
PINNED_REWRITES = "bc1d296f715df172"


def holes(path):
    """The ranges of a file that take no space, as the file system reports them."""
    found, size = [], path.stat().st_size
    with open(path, "rb") as file:
        end = 0
        while end < size and (start := os.lseek(file.fileno(), end, os.SEEK_HOLE)) < size:
            try:
                end = os.lseek(file.fileno(), start, os.SEEK_DATA)
            except OSError:  # It ends in this hole.
                end = size
            found.append((start, end))
    return found


def has_exact_holes():
    with open("probe", "wb") as file:
        os.pwrite(file.fileno(), b"x", 0)
        os.pwrite(file.fileno(), b"x", 8192)
    return holes(Path("probe")) == [(4096, 8192)]


def age(tree, allowance, **fields):
    profile = {**PROFILE, "allowance": {"bytes": allowance, "entries": 1000}, **fields}
    Path("profile.json").write_text(json.dumps(profile))
    for command, *options in ["init", "--profile=profile.json", "--seed=3"], ["run", "--ops=3000"]:
        arguments = [command, f"state-{tree}", tree, *options]
        subprocess.run([os.environ["PROGRAM"], *arguments], check=True)
    return sorted(p for p in Path(tree).rglob("*") if not p.is_symlink() and p.is_file())


def digest_of(path):
    return hashlib.sha256(path.read_bytes()).hexdigest()


def expect(what, files, describe, pinned):
    digest = hashlib.sha256(repr([(str(path), describe(path)) for path in files]).encode())
    if digest.hexdigest()[:16] != pinned:
        sys.exit(f"the {what} have changed, from {pinned} to {digest.hexdigest()[:16]}")


for allowance, (pinned_bytes, pinned_holes) in PINNED.items():
    files = age(allowance, allowance)
    expect("bytes", files, digest_of, pinned_bytes)
    if has_exact_holes():
        expect("holes", files, holes, pinned_holes)
    else:
        Path(os.environ["SKIP_FILE"]).write_text("this file system doesn't report 4K holes")

expect("rewritten bytes", age("busy", "64M", rewrites=REWRITES), digest_of, PINNED_REWRITES)
