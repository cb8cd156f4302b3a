#!/usr/bin/env python3
"""Kills the built program at random times, and checks that the job ends as an unharmed one does."""
import os
import random
import signal
import time
from pathlib import Path

from helpers import parse_ranking, scores, start

CLIPS = 5000


def status(job, credit):
    """Returns the job's status, having checked that its credit adds up."""
    found = {name: int(n) for name, n in map(str.split, scores("status", job).splitlines())}
    assert found["kept"] + found["waiting"] + found["parceled"] == CLIPS * credit, found
    return found


def ideal_scores(links, weights, credit, dead_ends):
    """The same rule in floating point, with no sections and no rounding."""
    all_weight = sum(weights)
    parts = [weight / all_weight for weight in weights]
    kept, waiting = [0.0] * CLIPS, [CLIPS * credit * part for part in parts]
    for _ in range(100):
        ended = sum(amount for clip, amount in enumerate(waiting) if not links[clip])
        passed = [ended * 0.85 * part if dead_ends == "return" else 0.0 for part in parts]
        for clip, amount in enumerate(waiting):
            kept[clip] += amount * 0.15 if links[clip] or dead_ends == "return" else amount
            whole = sum(times for _, times in links[clip])
            for to, times in links[clip]:
                passed[to] += amount * 0.85 * times / whole
        waiting = passed
    return kept


def check_job(links, weights, credit, dead_ends, *seeds):
    os.mkdir(dead_ends)
    os.chdir(dead_ends)
    options = ["--section-size", "4000", "--credit", str(credit), "--dead-ends", dead_ends, *seeds]
    for job in ["unharmed", "killed"]:
        scores("init", job, "../links", *options)

    began = time.monotonic()
    scores("run", "unharmed")
    duration = time.monotonic() - began
    expected = Path("unharmed/ranking.tsv").read_text()
    final = {clip: score for clip, score, _ in parse_ranking(expected.splitlines()).rows}
    assert sum(final.values()) == CLIPS * credit
    for clip, ideal in enumerate(ideal_scores(links, weights, credit, dead_ends)):
        assert final[clip] == ideal == 0 or abs(final[clip] - ideal) < ideal * 1e-5, (
            clip, final[clip], ideal,
        )

    steps = kills = 0
    while kills < 60:
        process = start("run", "killed")
        try:
            time.sleep(rng.random() * duration / 30)
            if kills % 3 == 0:
                status("killed", credit)  # This looks at the job while it runs.
        finally:
            process.kill()
        if process.wait() == 0:
            break
        assert process.returncode == -signal.SIGKILL
        kills += 1

        found = status("killed", credit)
        assert found["steps"] >= steps
        steps = found["steps"]
        so_far = list(parse_ranking(scores("rank", "killed").splitlines()).rows)
        assert sum(score for _, score, _ in so_far) == found["kept"]
        for (clip, _, label), (below, _, _) in zip(so_far, so_far[1:]):
            assert label != "certain" or final[clip] > final[below]

    assert kills > 0
    scores("run", "killed")
    assert Path("killed/ranking.tsv").read_text() == expected
    for folder in ["", "/sections"]:
        assert sorted(os.listdir("killed" + folder)) == sorted(os.listdir("unharmed" + folder))
    print(f"{dead_ends}: {kills} kills")
    os.chdir("..")


rng = random.Random(1)
links = [
    [(int(rng.random() ** 2 * CLIPS), rng.randint(1, 50)) for _ in range(rng.randrange(12))]
    for _ in range(CLIPS)
]
lines = [f"{clip}" for clip in range(CLIPS)]
lines += [f"{clip} {to} {times}" for clip in range(CLIPS) for to, times in links[clip]]
rng.shuffle(lines)
Path("links").write_text("\n".join(lines))
check_job(links, [1] * CLIPS, 10**9, "keep")

# The lowest scores here are a thousand times smaller, so the same rounding takes more credit.
views = [rng.choice([0, rng.randint(1, 100)]) for _ in range(CLIPS)]
Path("seeds").write_text("".join(f"{clip} {weight}\n" for clip, weight in enumerate(views)))
check_job(links, views, 10**12, "return", "--seeds", "../seeds")
