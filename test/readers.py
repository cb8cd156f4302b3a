#!/usr/bin/env python3
"""Checks that rank doesn't hold up a run, on a job that takes it a while to read."""
import os
import resource
import signal
import subprocess
import threading
from pathlib import Path

from helpers import parse_ranking, scores, start

CLIPS = 2_500_000
PATIENCE = 40  # Seconds, for runs that take one or two by themselves.


def run_while_readers_overlap():
    is_done = threading.Event()

    def keep_reading():
        while not is_done.is_set():
            scores("rank", "job", "--top", "3")

    readers = [threading.Thread(target=keep_reading) for _ in range(3)]
    for reader in readers:
        reader.start()
    try:
        scores("run", "job", "--steps", "40", timeout=PATIENCE)
    finally:
        is_done.set()
        for reader in readers:
            reader.join()


def is_sorting(process):
    """Whether it has made its sort's file, as it does before it has read half of the scores."""
    try:
        return any(".sort-" in os.readlink(fd) for fd in Path(f"/proc/{process.pid}/fd").iterdir())
    except FileNotFoundError:
        return False


def run_while_a_reader_is_stopped():
    """However long rank takes, the run doesn't wait, and the ranking is of the step it began at."""
    with start("rank", "job", stdout=subprocess.PIPE) as reader:
        try:
            while not is_sorting(reader):
                assert reader.poll() is None
            reader.send_signal(signal.SIGSTOP)
            expected = Path("job/ranking.tsv").read_text()
            scores("run", "job", "--steps", "40", timeout=PATIENCE)
        finally:
            reader.send_signal(signal.SIGCONT)
        assert reader.stdout.read() == expected
    assert reader.returncode == 0


def read_with_few_open_files():
    """The limits are on both sides of what the job's 25 sections need, and a run is under way."""
    with start("run", "job") as run:
        try:
            for limit in range(24, 50):
                ranking = scores(
                    "rank", "job", "--top", "1",
                    preexec_fn=lambda: resource.setrlimit(resource.RLIMIT_NOFILE, (limit, limit)),
                )
                assert len(list(parse_ranking(ranking.splitlines()).rows)) == 1
        finally:
            run.kill()


links = "".join(f"{clip} {clip * 7919 % CLIPS}\n" for clip in range(CLIPS))
scores("init", "job", "-", "--section-size", "200000", input=links)
scores("run", "job", "--steps", "10")
run_while_a_reader_is_stopped()
run_while_readers_overlap()
read_with_few_open_files()
