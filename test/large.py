#!/usr/bin/env python3
"""Imports, runs and ranks a graph that's far larger than the memory that the program takes."""
import array
import filecmp
import os
import resource
import subprocess

PROGRAM = os.environ["PROGRAM"]
CLIPS = 2_500_000  # More than the sorter holds at once, so the ranking is merged from the disk too.
STRIDES = [3, 101, 7919, 104_729, 611_953, 999_983, 1_299_709, 2_038_073]

# The 20 million links would take 320 MB at the 16 bytes that each has in a loaded section.
MAX_MEGABYTES = 200

with subprocess.Popen([PROGRAM, "init", "job", "-"], stdin=subprocess.PIPE, text=True) as process:
    for stride in STRIDES:
        for first in range(0, CLIPS, 10_000):
            clips = range(first, first + 10_000)
            process.stdin.write("".join([f"{clip} {clip * stride % 2_000_003}\n" for clip in clips]))
assert process.returncode == 0

subprocess.run([PROGRAM, "run", "job", "--steps", "40"], check=True)

with open("job/ranking.tsv") as ranking:
    step, start, unsettled = (int(next(ranking).split()[-1]) for _ in range(3))
    next(ranking)
    seen, kept, previous = bytearray(CLIPS), 0, None
    scores = array.array("q", [0]) * CLIPS
    for rank, line in enumerate(ranking, 1):
        number, clip, score = map(int, line.split()[:3])
        assert number == rank and (previous is None or previous < (-score, clip))
        if previous is not None:
            assert label == ("certain" if -previous[0] - score > unsettled else "uncertain")
        previous, label = (-score, clip), line.split()[3]
        seen[clip] += 1
        scores[clip] = score
        kept += score

assert step == 40 and seen.count(1) == CLIPS and label == "-"
assert kept > 0 and kept + unsettled == start == CLIPS * 10**9

with open("printed.tsv", "w") as printed:
    subprocess.run([PROGRAM, "rank", "job"], stdout=printed, check=True)
assert filecmp.cmp("printed.tsv", "job/ranking.tsv", shallow=False)

percents = {clip: clip % 1001 for clip in range(0, CLIPS, 10)}
with open("adjusted.tsv", "w") as adjusted:
    listed = "".join(f"{clip} {percent}\n" for clip, percent in percents.items())
    command = [PROGRAM, "rank", "job", "--adjust", "-"]
    subprocess.run(command, input=listed, text=True, stdout=adjusted, check=True)

with open("adjusted.tsv") as ranking:
    previous = None
    for rank, line in enumerate((line for line in ranking if not line.startswith("#")), 1):
        number, clip, score = map(int, line.split()[:3])
        percent = percents.get(clip, 100)
        assert percent > 0 and score == scores[clip] * percent // 100
        assert number == rank and (previous is None or previous < (-score, clip))
        previous = (-score, clip)

assert rank == CLIPS - list(percents.values()).count(0)

megabytes = resource.getrusage(resource.RUSAGE_CHILDREN).ru_maxrss // 1024
print(f"peak memory: {megabytes} MB")
assert megabytes < MAX_MEGABYTES
