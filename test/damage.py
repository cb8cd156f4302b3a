#!/usr/bin/env python3
"""Checks that reporting damage takes no more memory than the command does on the sound job."""
import os
import subprocess

PROGRAM = os.environ["PROGRAM"]
CLIPS = 100_000
SLACK_MEGABYTES = 2


def measure(command):
    """Returns the exit code and the peak memory, which is never below this script's own."""
    quiet = {"stdout": subprocess.DEVNULL, "stderr": subprocess.DEVNULL}
    process = subprocess.Popen([PROGRAM, *command], **quiet)
    _, status, usage = os.wait4(process.pid, 0)
    process.returncode = os.waitstatus_to_exitcode(status)
    return process.returncode, usage.ru_maxrss / 1024


def flip(path, from_end, bit):
    with open(path, "r+b") as file:
        at = file.seek(bit // 8 - from_end, os.SEEK_END)
        os.pwrite(file.fileno(), bytes([os.pread(file.fileno(), 1, at)[0] ^ 1 << bit % 8]), at)


# Each clip links to 30 that no other does, so the graph's file has over 2^26 bytes.
with subprocess.Popen([PROGRAM, "init", "job", "-"], stdin=subprocess.PIPE, text=True) as process:
    for clip in range(CLIPS):
        process.stdin.write("".join([f"{clip} {(clip * 30 + n + 1) << 40}\n" for n in range(30)]))
assert process.returncode == 0 and os.path.getsize("job/graph") > 1 << 26

code, sound = measure(["status", "job"])
assert code == 0
flip("job/graph", 12, 26)
code, damaged = measure(["status", "job"])
assert code == 3 and damaged < sound + SLACK_MEGABYTES, (code, sound, damaged)
