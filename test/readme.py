#!/usr/bin/env python3
"""Runs README.md's examples in order, and checks that each prints what it's shown to."""
import os
import re
import subprocess
from pathlib import Path

from helpers import PROGRAM, scores

README = (Path(__file__).parent.parent / "README.md").read_text(encoding="utf-8")

# An example is a block of commands, with a block of their output right after it.
examples = re.findall(r"```sh\n([^`]*)```\n```text\n([^`]*)```", README)
assert len(examples) == README.count("```text") > 0

os.mkdir("bin")
os.symlink(PROGRAM, "bin/scores")
os.environ["PATH"] = os.path.abspath("bin") + os.pathsep + os.environ["PATH"]
for commands, shown in examples:
    printed = subprocess.check_output(["sh", "-euc", commands], text=True)
    assert printed == shown, (commands, printed)

for job in ["job", "topic"]:
    assert scores("rank", job) == Path(job, "ranking.tsv").read_text()
