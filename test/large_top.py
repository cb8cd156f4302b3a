#!/usr/bin/env python3
"""Ranks the top of a job that's too large to sort in memory, with no room to write."""
import os
import resource
import subprocess
from pathlib import Path

PROGRAM = os.environ["PROGRAM"]
CLIPS = 1_200_000  # More than the sorter holds at once.
LONGEST = 100_000
PERCENTS = {clip: clip % 1001 for clip in range(0, CLIPS, 50)}


def forbid_writing():
    """Unlike a folder's mode, this holds for root too."""
    resource.setrlimit(resource.RLIMIT_FSIZE, (0, 0))


def rank(*options, **how):
    return subprocess.run([PROGRAM, "rank", "job", *options], text=True, capture_output=True, **how)


def check_tops(*options):
    """Returns the lines of the whole ranking."""
    whole = rank(*options, check=True).stdout.splitlines()
    modified = os.stat("job").st_mtime_ns
    for top in [0, 1, 1000, LONGEST]:
        found = rank(*options, "--top", str(top), preexec_fn=forbid_writing)
        assert found.returncode == 0, found.stderr
        assert found.stdout.splitlines() == whole[: 4 + top]
    assert os.stat("job").st_mtime_ns == modified  # Not even an empty file was made.

    longer = ["--top", str(LONGEST + 1)]
    assert rank(*options, *longer).stdout.splitlines() == whole[: 4 + LONGEST + 1]
    for top in [[], longer]:
        refused = rank(*options, *top, preexec_fn=forbid_writing)
        assert (refused.returncode, refused.stdout) == (1, "") and "--top" in refused.stderr
    return whole


# A few clips stand out, and very many tie.
links = "".join(f"{clip} {CLIPS // (clip + 1) * 7919 % CLIPS}\n" for clip in range(CLIPS))
command = [PROGRAM, "init", "job", "-", "--section-size", "50000", "--dead-ends", "keep"]
subprocess.run([*command, "--keep", "90"], input=links, text=True, check=True)
subprocess.run([PROGRAM, "run", "job", "--until", str(CLIPS * 10**7)], check=True)
Path("adjust").write_text("".join(f"{clip} {percent}\n" for clip, percent in PERCENTS.items()))

plain = check_tops()
adjusted = check_tops("--adjust", "adjust")
