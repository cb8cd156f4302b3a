#!/usr/bin/env python3
"""Imports, runs and ranks a graph that's far larger than the memory that the program takes."""
import array
import filecmp

from helpers import parse_ranking, peak_megabytes

CLIPS = 2_500_000  # More than the sorter holds at once, so the ranking is merged from the disk too.
STRIDES = [3, 101, 7919, 104_729, 611_953, 999_983, 1_299_709, 2_038_073]
PERCENTS = {clip: clip % 1001 for clip in range(0, CLIPS, 10)}

# The 20 million links would take 320 MB at the 16 bytes that each has in a loaded section.
MAX_MEGABYTES = 200


def links():
    for stride in STRIDES:
        for first in range(0, CLIPS, 10_000):
            clips = range(first, first + 10_000)
            yield "".join([f"{clip} {clip * stride % 2_000_003}\n" for clip in clips])


def run_in_little_memory(*args, **how):
    megabytes = peak_megabytes(*args, **how)
    print(f"peak memory of {' '.join(args)}: {megabytes:.0f} MB")
    assert megabytes < MAX_MEGABYTES


def with_next_scores(rows):
    """Adds the next row's score to each row, or None to the last. They have to be in order."""
    clip, score, label = next(rows)
    for next_clip, next_score, next_label in rows:
        assert (-score, clip) < (-next_score, next_clip)
        yield clip, score, label, next_score
        clip, score, label = next_clip, next_score, next_label
    yield clip, score, label, None


def check_saved_ranking():
    """Returns each clip's score."""
    seen, kept = bytearray(CLIPS), array.array("q", [0]) * CLIPS
    with open("job/ranking.tsv") as file:
        step, start, unsettled, rows = parse_ranking(file)
        for clip, score, label, next_score in with_next_scores(rows):
            if next_score is None:
                assert label == "-"
            else:
                assert label == ("certain" if score - next_score > unsettled else "uncertain")
            seen[clip] += 1
            kept[clip] = score

    assert step == 40 and seen.count(1) == CLIPS
    assert sum(kept) > 0 and sum(kept) + unsettled == start == CLIPS * 10**9
    return kept


def check_printed_ranking():
    with open("printed.tsv", "w") as file:
        run_in_little_memory("rank", "job", stdout=file)
    assert filecmp.cmp("printed.tsv", "job/ranking.tsv", shallow=False)


def check_adjusted_ranking(kept):
    listed = (f"{clip} {percent}\n" for clip, percent in PERCENTS.items())
    with open("adjusted.tsv", "w") as file:
        run_in_little_memory("rank", "job", "--adjust", "-", pieces=listed, stdout=file)

    count = 0
    with open("adjusted.tsv") as file:
        for clip, score, _, _ in with_next_scores(parse_ranking(file).rows):
            percent = PERCENTS.get(clip, 100)
            assert percent > 0 and score == kept[clip] * percent // 100
            count += 1

    assert count == CLIPS - list(PERCENTS.values()).count(0)


run_in_little_memory("init", "job", "-", pieces=links())
run_in_little_memory("run", "job", "--steps", "40")
check_printed_ranking()
check_adjusted_ranking(check_saved_ranking())
