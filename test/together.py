#!/usr/bin/env python3
"""Runs the built program beside itself, and kills it as it records."""
import csv, itertools, os, subprocess, threading, time
from subprocess import DEVNULL, PIPE

SLOTS = 64
minutes = itertools.count(1)


def start(*arguments, **streams):
    return subprocess.Popen([os.environ["PROGRAM"], "hut", *arguments], **streams)


def exit_codes(*commands):
    runs = [start(*command, stdout=DEVNULL, stderr=DEVNULL) for command in commands]
    return sorted(run.wait(120) for run in runs)


def feed(recorder):
    try:
        while True:
            when = time.strftime("%Y-%m-%dT%H:%M:%SZ", time.gmtime(1798761600 + 60 * next(minutes)))
            recorder.stdin.write(f"{when} -5 80 742 3\n".encode())
    except BrokenPipeError:
        pass


def exported():
    """Returns each reading's time by its number. With no power cut, no record may be lost."""
    run = start("export", stdout=PIPE, text=True)
    rows = list(csv.DictReader(run.stdout))
    assert run.wait() == 0
    assert not any(row["note"].startswith("lost") for row in rows), rows
    return {int(row["number"]): row["time"] for row in rows if row["kind"] == "reading"}


assert exit_codes(*[["init", "--slots", str(SLOTS)]] * 3) == [0, 2, 2]

saved = {}
for turn in range(5):
    recorder = start("record", stdin=PIPE, stdout=PIPE, stderr=DEVNULL, bufsize=0)
    feeder = threading.Thread(target=feed, args=[recorder])
    feeder.start()
    try:
        lines = [recorder.stdout.readline()]
        assert lines[0].startswith(b"saved"), "the recorder didn't start"
        listener = threading.Thread(target=lambda: lines.extend(recorder.stdout))
        listener.start()
        assert start("record", stdin=DEVNULL, stderr=DEVNULL).wait(120) == 2
        if turn == 0:
            assert exit_codes(["drill"], ["drill"]) == [0, 0]
        for _ in range(10):
            numbers = list(exported())
            assert numbers == list(range(max(1, numbers[-1] - SLOTS + 1), numbers[-1] + 1))
    finally:
        recorder.kill()
        recorder.wait()
    feeder.join()
    listener.join()

    for line in lines:
        _, number, when = line.decode().split()
        assert int(number[1:]) not in saved
        saved[int(number[1:])] = when

    found = exported()
    assert max(saved) <= max(found) <= max(saved) + 1
    assert all(found[number] == when for number, when in saved.items() if number > max(found) - SLOTS)
