#!/usr/bin/env python3
"""Checks that reporting damage takes no more memory than the command does on the sound job."""
import glob
import os
import subprocess

PROGRAM = os.environ["PROGRAM"]
CLIPS = 100_000
SLACK_MEGABYTES = 2
TAIL = 16  # Bytes, of which the last 12 are the trailer.


def measure(command):
    """Returns the exit code and the peak memory, which is never below this script's own."""
    quiet = {"stdout": subprocess.DEVNULL, "stderr": subprocess.DEVNULL}
    process = subprocess.Popen([PROGRAM, *command], **quiet)
    _, status, usage = os.wait4(process.pid, 0)
    process.returncode = os.waitstatus_to_exitcode(status)
    return process.returncode, usage.ru_maxrss / 1024


def check_file(path, commands):
    """All other sizes in a file have a checksum, so this damages its end, which has the first."""
    sound = [measure(command)[1] for command in commands]
    with open(path, "r+b", buffering=0) as file:
        start = file.seek(-TAIL, os.SEEK_END)
        tail = file.read()
        number = int.from_bytes(tail, "little")
        flipped = [(number ^ 1 << bit).to_bytes(TAIL, "little") for bit in range(TAIL * 8)]
        cut = [tail[:size] for size in range(TAIL)]
        padded = [tail + bytes(size) for size in range(1, TAIL)]
        whole_file = tail[:-12] + (start + TAIL - 12).to_bytes(8, "little") + tail[-4:]
        for damaged in [*flipped, *cut, *padded, whole_file]:
            file.truncate(start)
            os.pwrite(file.fileno(), damaged, start)
            for command, usual in zip(commands, sound):
                code, megabytes = measure(command)
                assert code == 3, (path, damaged, command, code)
                assert megabytes < usual + SLACK_MEGABYTES, (path, command, usual, megabytes)
        file.truncate(start)
        os.pwrite(file.fileno(), tail, start)


# Each clip links to 30 that no other does, so the graph's file has over 2^26 bytes.
with subprocess.Popen([PROGRAM, "init", "job", "-"], stdin=subprocess.PIPE, text=True) as process:
    for clip in range(CLIPS):
        process.stdin.write("".join([f"{clip} {(clip * 30 + n + 1) << 40}\n" for n in range(30)]))
assert process.returncode == 0 and os.path.getsize("job/graph") > 1 << 26

readers = [["status", "job"], ["rank", "job", "--top", "1"], ["run", "job", "--steps", "0"]]
check_file("job/graph", [*readers, ["init", "job", os.devnull]])
check_file(max(glob.glob("job/sections/*"), key=os.path.getsize), readers)
