#!/usr/bin/env python3
"""Checks that rank doesn't hold up a run, on a job that takes it a while to read."""
import os
import subprocess
import threading

PROGRAM = os.environ["PROGRAM"]
CLIPS = 2_500_000
PATIENCE = 40  # Seconds, for runs that take one or two by themselves.


def scores(*args, **options):
    return subprocess.run(
        [PROGRAM, *args], text=True, stdout=subprocess.PIPE, check=True, **options
    ).stdout


def run_while_readers_overlap():
    is_done = threading.Event()

    def keep_reading():
        while not is_done.is_set():
            scores("rank", "job", "--top", "3")

    readers = [threading.Thread(target=keep_reading) for _ in range(3)]
    for reader in readers:
        reader.start()
    try:
        scores("run", "job", "--steps", "40", timeout=PATIENCE)
    finally:
        is_done.set()
        for reader in readers:
            reader.join()


links = "".join(f"{clip} {clip * 7919 % CLIPS}\n" for clip in range(CLIPS))
scores("init", "job", "-", "--section-size", "200000", input=links)
run_while_readers_overlap()
