#!/usr/bin/env python3
"""Checks which calls reach the kernel, and in what order, and then has each of them fail.

No proof sees into posix.c, and a fake would take its place, so this is what shows that it makes each
call and reports each failure.
"""
import errno, os, shutil
from watcher import watch

JOURNAL, DRAFT, PAGE = "hut/weather.journal", "hut/weather.journal.new", 4096
LINES = "2027-01-06T05:30:00Z -12.5 81 742.3 14.2\n2027-01-06T05:40:00Z -12.75 83 742.1 -\n"

SYNC_PARENT = ("fsync", ".")
INIT = [
    SYNC_PARENT,
    ("pwrite", DRAFT, 0, PAGE),
    ("pwrite", DRAFT, PAGE, 3 * PAGE),
    ("fdatasync", DRAFT),
    ("rename", "hut"),
    ("fsync", "hut"),
    ("print", "created weather.journal: 3 slots, 16384 bytes, a reading every 600s"),
]
READ_SLOTS = ("pread", JOURNAL, PAGE, 3 * PAGE)
READ_EACH_SLOT = [("pread", JOURNAL, page * PAGE, PAGE) for page in [1, 2, 3]]
READ_HEADER = ("pread", JOURNAL, 0, PAGE)
LOAD = [
    ("posix_fadvise", JOURNAL, 0, 0, os.POSIX_FADV_DONTNEED),  # A size of 0 means all of the file.
    READ_HEADER,
    READ_SLOTS,
]
CHECK = LOAD + [
    ("print", "recovered 0 whole readings out of #1"),
    ("print", "lost #1: torn by a cut write or damaged since"),
    ("print", "writing resumes at #2"),
]
RECORD = [("fdatasync", JOURNAL)] + LOAD + [
    ("pwrite", JOURNAL, PAGE, PAGE),  # the marker for #1
    ("fdatasync", JOURNAL),
    ("fsync", "hut"),
    READ_HEADER,
    ("pread", JOURNAL, PAGE, PAGE),  # the slot before, in case that's been damaged since
    ("pread", JOURNAL, 2 * PAGE, PAGE),
    ("pwrite", JOURNAL, 2 * PAGE, PAGE),
    ("fdatasync", JOURNAL),
    READ_HEADER,
    ("print", "saved #2 2027-01-06T05:30:00Z"),
    READ_HEADER,
    ("pread", JOURNAL, 2 * PAGE, PAGE),
    ("pread", JOURNAL, 3 * PAGE, PAGE),
    ("pwrite", JOURNAL, 3 * PAGE, PAGE),
    ("fdatasync", JOURNAL),
    READ_HEADER,
    ("print", "saved #3 2027-01-06T05:40:00Z"),
]


def empty_folder():
    shutil.rmtree("hut", ignore_errors=True)
    os.mkdir("hut")


def torn_journal():
    empty_folder()
    assert watch("hut", "init", "--slots", "3").code == 0
    with open(JOURNAL, "r+b") as file:
        os.pwrite(file.fileno(), b"snow", PAGE)


def check_each_failure(prepare, arguments, expected):
    prepare()
    run = watch("hut", *arguments, input=LINES)
    assert (run.code, run.events) == (0, expected), run

    # Nothing follows a failure: no retry, even after EINTR from a sync, and no word of success.
    for index, event in enumerate(expected):
        call = event[0]
        if call == "print" or event == SYNC_PARENT:
            continue
        gets_past_bad_sector = call == "pread" and (event != READ_HEADER or arguments == ["check"])
        errors = [errno.ENOMEM, errno.ENOSPC] if gets_past_bad_sector else [errno.EIO, errno.ENOSPC]
        if call in ["fsync", "fdatasync"]:
            errors += [errno.EINTR, errno.EINVAL, errno.EROFS, errno.EDQUOT]
        for error in errors:
            prepare()
            run = watch("hut", *arguments, input=LINES, failing_at=index, error=error)
            assert (run.code, run.events) == (3, expected[: index + 1]), (error, run)
            assert run.errors.endswith(f"{call}: {os.strerror(error)}\n"), run


check_each_failure(empty_folder, ["init", "--slots", "3"], INIT)
check_each_failure(torn_journal, ["check"], CHECK)
check_each_failure(torn_journal, ["record"], RECORD)

# It's the real parent that holds the folder's name, however the folder is spelled.
os.mkdir("elsewhere")
os.symlink("../hut", "elsewhere/link")
for cwd, spelling in [(".", "hut/"), ("hut", "."), ("elsewhere", "link"), ("elsewhere", "link/")]:
    empty_folder()
    run = watch(spelling, "init", "--slots", "3", cwd=cwd)
    assert (run.code, run.events) == (0, INIT), (spelling, run)

# Stet's library makes this call, and has its own words for a failure.
empty_folder()
run = watch("hut", "init", "--slots", "3", failing_at=INIT.index(SYNC_PARENT))
assert run == (3, [SYNC_PARENT], f'hut: "{os.path.realpath("hut")}": the system reported an error\n'), run

# A bad sector is the one failure that's got past. A load does so by reading each slot alone.
for error in [errno.EIO, errno.EBADMSG, errno.EILSEQ]:
    torn_journal()
    run = watch("hut", "check", failing_at=LOAD.index(READ_SLOTS), error=error)
    assert (run.code, run.events) == (0, LOAD + READ_EACH_SLOT + CHECK[len(LOAD) :]), run

# Without the header, check reads slots until more than half agree, and then goes on as usual.
for error in [errno.EIO, errno.EBADMSG, errno.EILSEQ]:
    torn_journal()
    run = watch("hut", "check", failing_at=LOAD.index(READ_HEADER), error=error)
    assert (run.code, run.events) == (3, CHECK[:2] + READ_EACH_SLOT + CHECK[2:]), run
    assert "header of weather.journal is damaged or can't be read" in run.errors, run

# A save passes over a bad sector, since that may hold a saved reading.
torn_journal()
bad_read = RECORD.index(("pread", JOURNAL, 2 * PAGE, PAGE))
run = watch("hut", "record", input=LINES.splitlines(True)[0], failing_at=bad_read)
in_third_slot = RECORD[-5:-1] + [("print", "saved #3 2027-01-06T05:30:00Z")]
assert (run.code, run.events) == (0, RECORD[: bad_read + 1] + in_third_slot), run
