#!/usr/bin/env python3
# Asks the kernel how much each command read from the drive, while the whole tree is in memory.
import json
import mmap
import os
import resource
import subprocess
import sys
import tempfile
import time
from pathlib import Path

# No file is small, so one that came from memory isn't made up for by other reads.
PROFILE = {
    "allowance": {"bytes": "64M", "entries": 1000},
    "files": 20,
    "folders": 4,
    "sizes": [{"up_to": "100K", "weight": 0}, {"up_to": "600K", "weight": 1}],
    "lifetimes": [{"up_to": "1d", "weight": 1}],
    "depths": [1, 2],
}

WARNING = (
    "wear: can't get past the cache, so some bytes may be checked in memory, and not on a drive\n"
)


def drive_bytes(who):
    return resource.getrusage(who).ru_inblock * 512


def read_from_drive(paths):
    """Brings these files into memory, and returns how many bytes that took from the drive."""
    before = drive_bytes(resource.RUSAGE_SELF)
    for path in paths:
        path.read_bytes()
    return drive_bytes(resource.RUSAGE_SELF) - before


def has_drive():
    with open("probe", "wb", buffering=0) as file:
        file.write(os.urandom(1 << 16))
        os.fsync(file.fileno())
        os.posix_fadvise(file.fileno(), 0, 0, os.POSIX_FADV_DONTNEED)
    return read_from_drive([Path("probe")]) > 0


def wear(*arguments, stderr=""):
    """Runs a command that has to succeed, and returns its output."""
    done = subprocess.run([os.environ["PROGRAM"], *arguments], capture_output=True, text=True)
    if (done.returncode, done.stderr) != (0, stderr):
        sys.exit(f"{done}")
    return done.stdout


def files_in(tree):
    return [path for path in Path(tree).rglob("*") if path.is_file()]


def size_of(tree):
    return sum(path.stat().st_size for path in files_in(tree))


def expect_reads(least, command, tree, *options):
    read_from_drive(files_in(tree))
    before = drive_bytes(resource.RUSAGE_CHILDREN)
    wear(command, f"{tree}-state", tree, *options)
    read = drive_bytes(resource.RUSAGE_CHILDREN) - before
    if read < least:
        sys.exit(f"{command} {tree} read {read} bytes from the drive, and should read {least}")
    return read


def age(tree, seed, operations, profile=PROFILE):
    Path("profile.json").write_text(json.dumps(profile))
    wear("init", f"{tree}-state", tree, "--profile=profile.json", f"--seed={seed}")
    wear("run", f"{tree}-state", tree, f"--ops={operations}")


def test_check():
    age("checked", 1, 100)
    expect_reads(size_of("checked"), "check", "checked")


def test_unsynced_files():
    tree = os.fsdecode(b"not UTF-8 \xff")
    age(tree, 1, 100)
    for path in files_in(tree):
        with open(path, "r+b") as file:
            os.pwrite(file.fileno(), file.read(), 0)
    expect_reads(size_of(tree), "check", tree)


def test_holes():
    """No drive stores a hole, and that's no cause for a warning."""
    for percent in 50, 100:
        holes = {"files": 20, "piece": "8K", "percent": percent}
        age(f"holes-{percent}", 1, 200, {**PROFILE, "holes": holes})


def test_other_files():
    other = Path("other")
    with open(other, "wb", buffering=0) as file:
        file.write(os.urandom(1 << 20))
        os.fsync(file.fileno())
    age("beside", 1, 100)
    if read_from_drive([other]) > 0:
        sys.exit("a file outside the tree was put out of memory")


def test_page_held_in_memory():
    age("held", 1, 100)
    with open(files_in("held")[0], "rb") as file:
        with mmap.mmap(file.fileno(), 0, prot=mmap.PROT_READ) as view:
            view[-1]  # Linux doesn't drop a page that a program has mapped and touched.
            wear("check", "held-state", "held", stderr=WARNING)


def test_no_drive():
    Path("profile.json").write_text(json.dumps(PROFILE))
    with tempfile.TemporaryDirectory(dir="/dev/shm") as tree:
        wear("init", "memory-state", tree, "--profile=profile.json", "--seed=1")
        wear("run", "memory-state", tree, "--ops=100", "--check-every=30", stderr=WARNING)
        wear("check", "memory-state", tree, stderr=WARNING)


def synced_bytes_checked(log, start, sync_every, check_every):
    """The synced bytes that a run from operation `start` calls right, going by its log."""
    sizes, synced, total = {}, {}, 0
    for number, (_, _, action, path, *rest) in enumerate(map(str.split, log), 1):
        if number > start and action in ("delete", "copy"):
            total += synced.get(Path(path).name, 0)
        if action in ("create", "copy", "grow"):
            sizes[Path((rest[1] if action == "copy" else path).rstrip(",")).name] = int(rest[-2])
        if action == "delete":
            sizes.pop(Path(path).name, None)

        is_checked = number in (start, len(log)) or number > start and number % check_every == 0
        if is_checked or number % sync_every == 0:
            synced = dict(sizes)
        if is_checked:
            total += sum(sizes.values())
    return total


def test_run(seed, sync_every, check_every):
    tree = f"run-{seed}"
    age(tree, seed, 100)
    log = wear("log", f"{tree}-state", "--ops=400").splitlines()
    options = "--ops=400", f"--sync-every={sync_every}", f"--check-every={check_every}"
    expect_reads(synced_bytes_checked(log, 100, sync_every, check_every), "run", tree, *options)


def one_busy_file(size, piece):
    return {
        "allowance": {"bytes": "64M", "entries": 1},
        "files": 1,
        "sizes": [{"up_to": f"{size - 1}", "weight": 0}, {"up_to": f"{size}", "weight": 1}],
        "lifetimes": [{"up_to": "1d", "weight": 0}, {"up_to": "2d", "weight": 1}],
        "rewrites": {"every": "1s", "files": 1, "piece": f"{piece}"},
    }


def test_rewrites(size, piece):
    """Each piece comes from the drive, even if its batch has rewritten it, and nothing else does."""
    tree, count = f"busy-{size}-{piece}", 100
    age(tree, 1, 1, one_busy_file(size, piece))
    wanted = 2 * size + count * piece  # A run begins and ends with a whole check.
    read = expect_reads(wanted, "run", tree, f"--ops={1 + count}")

    # The file system may have to read some of its own records.
    if read > wanted + (4 << 20):
        sys.exit(f"run {tree} read {read} bytes from the drive, and only needs {wanted}")


def test_skipped_check(piece, is_killed):
    """Only the last check reads the whole file, however the last run ended."""
    tree, size, batch = f"skipped-{piece}-{is_killed}", 64 << 20, 20
    state = f"{tree}-state"
    age(tree, 1, 1, one_busy_file(size, piece))
    if is_killed:
        kill_in_batch(tree, "--skip-first-check", f"--sync-every={batch}")

    done = len(wear("log", state).splitlines())
    options = f"--ops={done + 1}", "--skip-first-check"
    read = expect_reads(size + piece, "run", tree, *options)

    # An undo reads each of its pieces to check it, and again to restore it.
    wanted = size + piece + (2 * batch * piece if is_killed else 0)
    if read > wanted + (4 << 20):
        sys.exit(f"run {tree} read {read} bytes from the drive, and only needs {wanted}")


def kill_in_batch(tree, *options):
    """A kill may land between two batches, so this tries until one doesn't."""
    program, folders = os.environ["PROGRAM"], [f"{tree}-state", tree]
    for attempt in range(1, 21):
        with subprocess.Popen([program, "run", *folders, *options]) as running:
            time.sleep(0.1 * attempt)
            running.kill()
        code = subprocess.run([program, "check", *folders], stdout=subprocess.DEVNULL).returncode
        if code == 4:
            return
        if code != 0:
            sys.exit(f"check {tree} exited with {code}")
    sys.exit(f"no kill of {tree} landed in a batch")


if not has_drive():
    Path(os.environ["SKIP_FILE"]).write_text("this folder's reads don't reach a drive")
    sys.exit()

test_check()
test_unsynced_files()
test_holes()
test_other_files()
test_page_held_in_memory()
test_no_drive()
for size, piece in (4096, 4096), (50_000, 16 << 10), (64 << 20, 4096), (64 << 20, 1 << 20):
    test_rewrites(size, piece)
for piece, is_killed in (4096, False), (4096, True), (1 << 20, True):
    test_skipped_check(piece, is_killed)
for seed, schedule in enumerate([(1, 1000), (5, 1000), (20, 1000), (50, 100), (100, 1000)]):
    test_run(seed, *schedule)
