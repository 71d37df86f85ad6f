"""Runs a program, lists the calls that it makes on a folder, and can make one of them fail.

It adds a seccomp filter, which has the kernel pause each of these calls and ask us about it. The
program is the one that's shipped, and its C code still runs in its own sandbox.
"""
import ctypes, errno, fcntl, os, platform, select, signal, struct, subprocess, sys, tempfile
from concurrent.futures import ThreadPoolExecutor
from typing import NamedTuple

# Each call's number on x86-64 and on arm64, and which of its arguments are listed after its file.
CALLS = {
    "pread": (17, 67, [3, 2]),  # offset, size
    "pwrite": (18, 68, [3, 2]),
    "fsync": (74, 82, []),
    "fdatasync": (75, 83, []),
    "posix_fadvise": (221, 223, [1, 2, 3]),  # offset, size, advice
    "rename": (316, 276, []),
    "rename over": (264, 38, []),
    "link": (265, 37, []),
}
MACHINES = ["x86_64", "aarch64"]
SECCOMP_CALL = [317, 277]

# From linux/prctl.h, linux/filter.h and linux/seccomp.h.
SET_NO_NEW_PRIVS, SET_MODE_FILTER, NEW_LISTENER = 38, 1, 8
LOAD, JUMP_IF_EQUAL, RETURN = 0x20, 0x15, 0x06
ALLOW, ASK = 0x7FFF0000, 0x7FC00000
RECEIVE, SEND, CONTINUE = 0xC0502100, 0xC0182101, 1

if platform.machine() not in MACHINES:
    with open(os.environ["SKIP_FILE"], "w") as reason:
        reason.write("watcher.py doesn't have this processor's call numbers")
    sys.exit(0)

machine = MACHINES.index(platform.machine())
names = {row[machine]: name for name, row in CALLS.items()}


class Run(NamedTuple):
    code: int
    events: list  # Each is a call, or a line of standard output, in the order that they happened.
    errors: str


def start_filtered(command, **streams):
    """The filter stays on this thread, and on all that it starts."""
    program = [(LOAD, 0, 0, 0)]
    for number in names:
        program += [(JUMP_IF_EQUAL, 0, 1, number), (RETURN, 0, 0, ASK)]
    program.append((RETURN, 0, 0, ALLOW))
    code = ctypes.create_string_buffer(b"".join(struct.pack("HBBI", *step) for step in program))
    libc = ctypes.CDLL(None, use_errno=True)
    assert libc.prctl(SET_NO_NEW_PRIVS, 1, 0, 0, 0) == 0
    description = struct.pack("HP", len(program), ctypes.addressof(code))
    listener = libc.syscall(SECCOMP_CALL[machine], SET_MODE_FILTER, NEW_LISTENER, description)
    assert listener >= 0, os.strerror(ctypes.get_errno())
    return listener, subprocess.Popen(command, **streams)


def watch(folder, *arguments, input="", cwd=".", failing_at=None, error=errno.EIO,
          killed_at=None, meanwhile=lambda: None):
    """The call at index `failing_at` of the events isn't made, and fails with `error`.

    The program is killed just before the one at `killed_at`. `meanwhile` is run before each call.
    """
    events = []
    real_folder = os.path.relpath(os.path.realpath(os.path.join(cwd, folder)))
    with tempfile.TemporaryFile() as stdin, tempfile.TemporaryFile() as stdout, \
            tempfile.TemporaryFile("w+") as stderr:
        os.pwrite(stdin.fileno(), input.encode(), 0)
        with ThreadPoolExecutor(1) as thread:
            command = [os.environ["PROGRAM"], folder, *arguments]
            listener, process = thread.submit(
                start_filtered, command, cwd=cwd, stdin=stdin, stdout=stdout, stderr=stderr
            ).result()

        printed = 0

        def note_output():
            nonlocal printed
            text = os.pread(stdout.fileno(), 1 << 20, printed)
            printed += len(text)
            events.extend(("print", line) for line in text.decode().splitlines())

        poll = select.poll()
        poll.register(listener, select.POLLIN)
        while process.poll() is None:
            if not any(ready & select.POLLIN for _, ready in poll.poll(10)):
                continue
            question = bytearray(80)
            fcntl.ioctl(listener, RECEIVE, question)
            ticket, pid, _, number, _, _, *args = struct.unpack("QIIiIQ6Q", question)
            path = os.path.relpath(os.readlink(f"/proc/{pid}/fd/{args[0]}"))
            answer = (0, CONTINUE)
            if path.split("/")[0] in [".", real_folder]:
                note_output()
                meanwhile()
                if len(events) == killed_at:
                    os.kill(pid, signal.SIGKILL)  # This is the program's sandbox for its C code.
                    process.kill()
                    process.wait()
                    break
                if len(events) == failing_at:
                    answer = (-error, 0)
                name = names[number]
                events.append((name, path, *(args[index] for index in CALLS[name][2])))
            fcntl.ioctl(listener, SEND, struct.pack("QqiI", ticket, 0, *answer))

        os.close(listener)
        note_output()
        stderr.seek(0)
        return Run(process.returncode, events, stderr.read())
