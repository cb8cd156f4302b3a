#!/usr/bin/env python3
"""Ranks the top of a job that's too large to sort in memory, with no room to write."""
import os
import resource
from pathlib import Path

from helpers import attempt, parse_ranking, peak_megabytes, scores

CLIPS = 1_200_000  # More than the sorter holds at once.
LONGEST = 100_000
PERCENTS = {clip: clip % 1001 for clip in range(0, CLIPS, 50)}


def forbid_writing():
    """Unlike a folder's mode, this holds for root too."""
    resource.setrlimit(resource.RLIMIT_FSIZE, (0, 0))


def check_tops(*options):
    """Returns the lines of the whole ranking."""
    rank = ["rank", "job", *options]
    whole = scores(*rank).splitlines()
    modified = os.stat("job").st_mtime_ns
    for top in [0, 1, 1000, LONGEST]:
        found = scores(*rank, "--top", str(top), preexec_fn=forbid_writing)
        assert found.splitlines() == whole[: 4 + top]
    assert os.stat("job").st_mtime_ns == modified  # Not even an empty file was made.

    longer = ["--top", str(LONGEST + 1)]
    assert scores(*rank, *longer).splitlines() == whole[: 4 + LONGEST + 1]
    for top in [[], longer]:
        refused = attempt(*rank, *top, preexec_fn=forbid_writing)
        assert (refused.returncode, refused.stdout) == (1, "") and "--top" in refused.stderr
    return whole


def check_labels(plain, adjusted):
    """Works out each label from the clips below it. Some have to turn on more than the gap."""
    _, _, unsettled, rows = parse_ranking(plain)
    kept = {clip: score for clip, score, _ in rows}
    next_score, best_below, kinds = None, 0, set()
    for clip, score, label in reversed(list(parse_ranking(adjusted).rows)):
        if next_score is not None:
            kind = (score - next_score > unsettled, score > best_below)
            assert label == ("certain" if all(kind) else "uncertain")
            kinds.add(kind)
        next_score = score
        best_below = max(best_below, (kept[clip] + unsettled) * PERCENTS.get(clip, 100) // 100)
    assert {(True, True), (True, False)} <= kinds


def megabytes_for_top(job):
    return peak_megabytes("rank", job, "--top", str(LONGEST), "--adjust", "adjust")


def make_job(job, clips):
    """A few clips stand out, and very many tie."""
    links = "".join(f"{clip} {clips // (clip + 1) * 7919 % clips}\n" for clip in range(clips))
    options = ["--section-size", "50000", "--keep", "90"]
    scores("init", job, "-", *options, input=links)
    scores("run", job, "--until", str(clips * 10**5))


Path("adjust").write_text("".join(f"{clip} {percent}\n" for clip, percent in PERCENTS.items()))
make_job("job", CLIPS)
check_labels(check_tops(), check_tops("--adjust", "adjust"))

make_job("quarter", CLIPS // 4)
large, small = megabytes_for_top("job"), megabytes_for_top("quarter")
print(f"peak memory: {large:.0f} MB, and {small:.0f} MB for a quarter of the clips")
assert large <= small + 4
