#!/usr/bin/env python3
"""Checks that reporting damage takes no more memory than the command does on the sound job."""
import glob
import os

from helpers import peak_megabytes, scores

CLIPS = 100_000
SLACK_MEGABYTES = 2
TAIL = 16  # Bytes, of which the last 12 are the trailer.


def check_file(path, commands):
    """All other sizes in a file have a checksum, so this damages its end, which has the first."""
    # On the sound job, init fails because there's a job already.
    sound = [peak_megabytes(*args, exit_code=1 if "init" in args else 0) for args in commands]
    with open(path, "r+b", buffering=0) as file:
        start = file.seek(-TAIL, os.SEEK_END)
        tail = file.read()
        number = int.from_bytes(tail, "little")
        flipped = [(number ^ 1 << bit).to_bytes(TAIL, "little") for bit in range(TAIL * 8)]
        cut = [tail[:size] for size in range(TAIL)]
        padded = [tail + bytes(size) for size in range(1, TAIL)]
        whole_file = tail[:-12] + (start + TAIL - 12).to_bytes(8, "little") + tail[-4:]
        for damaged in [*flipped, *cut, *padded, whole_file]:
            file.truncate(start)
            os.pwrite(file.fileno(), damaged, start)
            for command, usual in zip(commands, sound):
                megabytes = peak_megabytes(*command, exit_code=3)
                assert megabytes < usual + SLACK_MEGABYTES, (path, damaged, command, megabytes)
        file.truncate(start)
        os.pwrite(file.fileno(), tail, start)


# Each clip links to 30 that no other does, so the graph's file has over 2^26 bytes.
links = (
    "".join([f"{clip} {(clip * 30 + n + 1) << 40}\n" for n in range(30)]) for clip in range(CLIPS)
)
scores("init", "job", "-", input="".join(links))
assert os.path.getsize("job/graph") > 1 << 26

readers = [["status", "job"], ["rank", "job", "--top", "1"], ["run", "job", "--steps", "0"]]
check_file("job/graph", [*readers, ["init", "job", os.devnull]])
check_file(max(glob.glob("job/sections/*"), key=os.path.getsize), readers)
