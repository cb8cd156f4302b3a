#!/usr/bin/env python3
"""Imports seeds that are far larger than the memory that the program takes, and checks the deal."""
from pathlib import Path

from helpers import parse_ranking, peak_megabytes

CLIPS = 2_500_000
CREDIT = 10**9
STRIDES = [3, 101, 7919, 104_729, 611_953, 999_983]  # Each visits every clip, in its own order.

# The 15 million lines would take 240 MB at 16 bytes each.
MAX_MEGABYTES = 200


def weight(clip):
    """Each line for a clip gives it this weight. The last clip is only in the links."""
    return clip % 5 * 10**10 if clip < CLIPS else 0


def seeds():
    for stride in STRIDES:
        for first in range(0, CLIPS, 10_000):
            clips = [index * stride % CLIPS for index in range(first, first + 10_000)]
            yield "".join([f"{clip} {weight(clip)}\n" for clip in clips])


Path("links").write_text(f"0 {CLIPS}\n")

# The first step is on the second of three sections, whose clips keep half of what they start with.
megabytes = max(
    peak_megabytes("init", "job", "links", "--seeds", "-", "--keep", "50", pieces=seeds()),
    peak_megabytes("run", "job", "--steps", "1"),
)

with open("job/ranking.tsv") as file:
    found = {clip: score for clip, score, _ in parse_ranking(file).rows}
assert len(found) == CLIPS + 1

start, whole = (CLIPS + 1) * CREDIT, sum(map(weight, range(CLIPS)))
reached = 0
for clip in range(CLIPS + 1):
    part = start * (reached + weight(clip)) // whole - start * reached // whole
    reached += weight(clip)
    assert found[clip] == ((part + 1) // 2 if 999_999 <= clip < 1_999_999 else 0), clip

print(f"peak memory: {megabytes:.0f} MB")
assert megabytes < MAX_MEGABYTES
