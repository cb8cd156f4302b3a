#!/usr/bin/env python3
"""Gives init its links and its seeds from pipes and files, under every pair of their names.

One pipe for both has to be refused. Anything else has to make the job that two plain files make.
"""
import itertools
import os
import shutil
import subprocess
from pathlib import Path

from helpers import attempt, scores

TEXT = "1 2\n2 3\n3 1\n"  # These are good links, and good seeds too.
STDIN_NAMES = ["-", "/dev/stdin", "/dev/fd/0", "/proc/self/fd/0"]


def outcome(links, seeds, **how):
    """Returns the exit code, and the job's ranking if there's a job."""
    shutil.rmtree("job", ignore_errors=True)
    done = attempt("init", "job", links, "--seeds", seeds, timeout=20, **how)
    assert done.stdout == "" and (done.stderr == "") == (done.returncode == 0), done
    if not os.path.exists("job"):
        return done.returncode, None
    scores("run", "job", "--steps", "1")
    return done.returncode, Path("job/ranking.tsv").read_text()


def with_links(path):
    os.symlink(path, f"{path}-soft")
    os.link(path, f"{path}-hard")
    return [path, f"{path}-soft", f"{path}-hard"]


def filled_pipe():
    reader, writer = os.pipe()
    os.write(writer, TEXT.encode())
    os.close(writer)
    return reader


def check_one_source(open_it, paths, expected):
    """The source is standard input and another descriptor, besides any paths that it has."""
    for names in itertools.product([*STDIN_NAMES, "/dev/fd/{}", *paths], repeat=2):
        fd = open_it()
        found = outcome(*(name.format(fd) for name in names), stdin=fd, pass_fds=[fd])
        os.close(fd)
        assert found == (REFUSED if names == ("-", "-") else expected), (names, found)


def check_two_sources(names):
    other = filled_pipe()
    writers = [subprocess.Popen(["cp", "file", name]) for name in names if "fifo" in name]
    try:
        found = outcome(*(name.format(other) for name in names), input=TEXT, pass_fds=[other])
    finally:
        os.close(other)
        for writer in writers:
            writer.kill()
            writer.wait()
    assert found == IMPORTED, (names, found)


for path in ["file", "copy"]:
    Path(path).write_text(TEXT)
for path in ["fifo", "second-fifo"]:
    os.mkfifo(path)
IMPORTED, REFUSED = outcome("file", "copy"), (2, None)
assert IMPORTED[0] == 0

check_one_source(lambda: os.open("file", os.O_RDONLY), with_links("file"), IMPORTED)
for pair in itertools.permutations(["-", "/dev/fd/{}", "fifo", "second-fifo", "file"], 2):
    check_two_sources(pair)
    if "-" in pair:
        check_two_sources([name if name != "-" else "/dev/stdin" for name in pair])

check_one_source(filled_pipe, [], REFUSED)
check_one_source(lambda: os.open("fifo", os.O_RDWR), with_links("fifo"), REFUSED)
