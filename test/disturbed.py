#!/usr/bin/env python3
"""Changes the folder under a running recorder, in the ways that an operator might.

Whatever is done, a reading that's called saved afterwards has to be in the folder's export.
"""
import os, pathlib, subprocess
from subprocess import DEVNULL, PIPE

JOURNAL = pathlib.Path("hut/weather.journal")
INIT = '"$PROGRAM" hut init --slots 8'
TIMES = [f"2027-01-06T05:{minute}:00Z" for minute in [10, 20, 30]]

HARMLESS = [
    f"cp {JOURNAL} hut/backup",
    f"ln {JOURNAL} hut/backup",
    f"touch {JOURNAL}",
    f"mv {JOURNAL} hut/aside && mv hut/aside {JOURNAL}",
    f"cp {JOURNAL} hut/backup && cp hut/backup {JOURNAL}",
]
HARMFUL = [
    f"rm {JOURNAL}",
    f"rm {JOURNAL} && {INIT}",
    f"rm -r hut && {INIT}",
    f"mv {JOURNAL} hut/old && {INIT}",
    f"mv {JOURNAL} hut/old && ln -s old {JOURNAL}",
    f"cp {JOURNAL} hut/backup && mv hut/backup {JOURNAL}",
    f'"$PROGRAM" hut/other init --slots 8 && cp hut/other/weather.journal {JOURNAL}',
    f": > {JOURNAL}",
    f"truncate -s -4096 {JOURNAL}",
    f"echo snow >> {JOURNAL}",
    f"printf snow | dd of={JOURNAL} conv=notrunc status=none",
]


def shell(command):
    return subprocess.run(command, shell=True, stdout=PIPE, stderr=DEVNULL, text=True)


def contents():
    return JOURNAL.read_bytes() if JOURNAL.exists() else None


for change in HARMLESS + HARMFUL:
    shell(f"rm -rf hut && {INIT}").check_returncode()
    command = [os.environ["PROGRAM"], "hut", "record"]
    with subprocess.Popen(command, stdin=PIPE, stdout=PIPE, stderr=PIPE, text=True) as recorder:
        lines = [f"{when} -5 80 742 3\n" for when in TIMES]
        print(lines[0], end="", file=recorder.stdin, flush=True)
        assert recorder.stdout.readline() == f"saved #1 {TIMES[0]}\n"
        shell(change).check_returncode()
        before = contents()
        out, errors = recorder.communicate("".join(lines[1:]), timeout=120)

    saved = [line.split()[2] for line in out.splitlines()]
    exported = shell('"$PROGRAM" hut export').stdout
    assert all(f",{when}," in exported for when in saved), (change, saved, exported)
    if change in HARMLESS:
        assert (recorder.returncode, saved) == (0, TIMES[1:]), (change, errors)
    else:
        assert (recorder.returncode, contents()) == (3, before), (change, errors)
        assert "line 2 was NOT saved, and recording has stopped: the journal was" in errors, errors
