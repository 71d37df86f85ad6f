#!/usr/bin/env python3
"""Watches a rebuild's calls reach the kernel. At each one, it has the call fail, kills the program,
and runs the other commands beside it.
"""
import errno, fcntl, os, pathlib, shutil, subprocess
from watcher import watch

JOURNAL, DRAFT, PAGE = "hut/weather.journal", "hut/weather.journal.new", 4096
LINES = [f"2027-01-06T05:{minute}:00Z -5 80 742 3\n" for minute in [10, 20, 30, 40, 50]]
REBUILD = ["rebuild", "--slots", "5"]
REPORT = [
    "recovered 2 whole readings out of #2 to #4",
    "the ring has replaced #1",
    "lost #3: torn by a cut write or damaged since",
    "the last whole reading is #4, of 2027-01-06T05:40:00Z",
    "writing resumes at #5",
]


def load(name, slots):
    drop_cache = ("posix_fadvise", name, 0, 0, os.POSIX_FADV_DONTNEED)
    return [drop_cache, ("pread", name, 0, PAGE), ("pread", name, PAGE, slots * PAGE)]


CALLS = [
    *load(JOURNAL, 3),
    ("pwrite", DRAFT, 0, PAGE),
    ("pwrite", DRAFT, PAGE, 5 * PAGE),
    ("fdatasync", DRAFT),
    *load(DRAFT, 5),
    ("link", "hut"),
    ("fsync", "hut"),
    ("rename over", "hut"),
    ("fsync", "hut"),
]
PRINTED = ["rebuilt weather.journal: 5 slots, 24576 bytes, a reading every 600s", *REPORT]


def hut(*arguments, input=""):
    command = [os.environ["PROGRAM"], "hut", *arguments]
    run = subprocess.run(command, input=input, capture_output=True, text=True, timeout=120)
    return run.returncode, run.stdout.splitlines()


def identity(name):
    return os.stat(name).st_ino, pathlib.Path(name).read_bytes()


def prepare():
    shutil.rmtree("hut", ignore_errors=True)
    assert hut("init", "--slots", "3")[0] == 0 and hut("record", input="".join(LINES[:4]))[0] == 0
    with open(JOURNAL, "r+b") as file:
        os.pwrite(file.fileno(), b"snow", 3 * PAGE)
    return identity(JOURNAL)


def finish(old):
    assert hut(*REBUILD) == (0, PRINTED)
    assert identity(JOURNAL + ".1") == old and not os.path.exists(DRAFT)
    assert hut("record", input=LINES[4]) == (0, ["saved #5 2027-01-06T05:50:00Z"])


def run_others():
    assert hut("record", input=LINES[4]) == (2, []) and hut(*REBUILD) == (2, [])
    assert hut("init") == (2, []) and hut("check") == (0, REPORT)


old = prepare()
run = watch("hut", *REBUILD, meanwhile=run_others)
assert (run.code, run.events) == (0, CALLS + [("print", line) for line in PRINTED]), run
assert run.errors == "hut: the old file is kept as weather.journal.1\n", run
assert identity(JOURNAL + ".1") == old

for index, (call, *_) in enumerate(CALLS):
    # Nothing follows a failure, except that the old file is put back if it has lost its name.
    for error in [errno.ENOMEM] if call == "pread" else [errno.EIO, errno.ENOSPC]:
        old = prepare()
        run = watch("hut", *REBUILD, failing_at=index, error=error)
        put_back = [("rename over", "hut")] if index == len(CALLS) - 1 else []
        assert (run.code, run.events) == (3, CALLS[: index + 1] + put_back), run
        assert run.errors == f"hut: hut: {call.split()[0]}: {os.strerror(error)}\n", run
        assert os.listdir("hut") == ["weather.journal"] and identity(JOURNAL) == old
        finish(old)

    old = prepare()
    assert watch("hut", *REBUILD, killed_at=index).events == CALLS[:index]
    with open(JOURNAL, "r+b") as file:
        fcntl.lockf(file, fcntl.LOCK_EX)  # This waits until the killed program's files are closed.
    assert (identity(JOURNAL) == old) == (index <= CALLS.index(("rename over", "hut")))
    assert hut("check") == (0, REPORT)
    finish(old)

# A header that can't be read is mended, and isn't counted as a slot.
prepare()
run = watch("hut", *REBUILD, "--every", "10m", failing_at=CALLS.index(("pread", JOURNAL, 0, PAGE)))
assert run.code == 0 and run.events[-len(PRINTED) :] == [("print", line) for line in PRINTED], run
