#!/usr/bin/env python3
"""Runs the built program beside itself, and kills it as it records."""
import csv, itertools, os, pathlib, subprocess, threading, time
from subprocess import DEVNULL, PIPE

SLOTS = 64
minutes = itertools.count(1)


def start(*arguments, **streams):
    return subprocess.Popen([os.environ["PROGRAM"], "hut", *arguments], **streams)


def exit_codes(*commands):
    runs = [start(*command, stdout=DEVNULL, stderr=DEVNULL) for command in commands]
    return sorted(run.wait(120) for run in runs)


def feed(recorder):
    try:
        while True:
            when = time.strftime("%Y-%m-%dT%H:%M:%SZ", time.gmtime(1798761600 + 60 * next(minutes)))
            recorder.stdin.write(f"{when} -5 80 742 3\n".encode())
    except BrokenPipeError:
        pass


def exported(*options):
    """Returns each reading's time by its number. With no power cut, no record may be lost."""
    run = start("export", *options, stdout=PIPE, text=True)
    rows = list(csv.DictReader(run.stdout))
    assert run.wait() == 0
    assert not any(row["note"].startswith("lost") for row in rows), rows
    return {int(row["number"]): row["time"] for row in rows if row["kind"] == "reading"}


assert exit_codes(*[["init", "--slots", str(SLOTS)]] * 3) == [0, 2, 2]

saved = {}
for turn in range(5):
    recorder = start("record", stdin=PIPE, stdout=PIPE, stderr=DEVNULL, bufsize=0)
    feeder = threading.Thread(target=feed, args=[recorder])
    feeder.start()
    try:
        lines = [recorder.stdout.readline()]
        assert lines[0].startswith(b"saved"), "the recorder didn't start"
        listener = threading.Thread(target=lambda: lines.extend(recorder.stdout))
        listener.start()
        assert start("record", stdin=DEVNULL, stderr=DEVNULL).wait(120) == 2
        if turn == 0:
            assert exit_codes(["drill"], ["drill"]) == [0, 0]
        for _ in range(10):
            numbers = list(exported())
            assert numbers == list(range(max(1, numbers[-1] - SLOTS + 1), numbers[-1] + 1))
            new = list(exported("--after", str(numbers[-1])))
            assert not new or new == list(range(max(numbers[-1], new[-1] - SLOTS) + 1, new[-1] + 1))
    finally:
        recorder.kill()
        recorder.wait()
    feeder.join()
    listener.join()

    for line in lines:
        _, number, when = line.decode().split()
        assert int(number[1:]) not in saved
        saved[int(number[1:])] = when

    found = exported()
    assert max(saved) <= max(found) <= max(saved) + 1
    assert all(found[number] == when for number, when in saved.items() if number > max(found) - SLOTS)

# Rebuilds race with each other and with recorders. None may lose a reading or change a kept file.
before, kept = exported(), {}
for turn in range(15):
    when = f"2028-01-01T00:{turn:02}:00Z"
    rebuilds = [start("rebuild", "--slots", "100", stdout=DEVNULL, stderr=PIPE, text=True) for _ in range(3)]
    time.sleep(turn / 1000)
    recorder = start("record", stdin=PIPE, stdout=PIPE, stderr=DEVNULL, text=True)
    said, _ = recorder.communicate(f"{when} -5 80 742 3\n", timeout=120)
    assert recorder.returncode == (0 if said else 2)
    if said:
        before[int(said.split()[1][1:])] = when
    assert exported() == before
    for rebuild in rebuilds:
        _, errors = rebuild.communicate(timeout=120)
        assert rebuild.returncode in [0, 2], errors
        if rebuild.returncode == 0:
            name = pathlib.Path("hut", errors.split()[-1])
            assert name not in kept
            kept[name] = name.read_bytes()

assert exported() == before and all(name.read_bytes() == held for name, held in kept.items())
assert len(os.listdir("hut")) == len(kept) + 1
