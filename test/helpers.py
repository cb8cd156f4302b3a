"""What the scripts share: running the built program, measuring it, and parsing its rankings.

Each script works out its own expected answers, so nothing here knows the program's rules.
"""
import collections
import os
import subprocess
import sys

PROGRAM = os.environ["PROGRAM"]

# A child's peak memory includes its parent's, so a new and small Python starts what's measured.
MEASURER = """
import os, sys
_, status, usage = os.wait4(os.posix_spawn(sys.argv[1], sys.argv[1:], os.environ), 0)
print(os.waitstatus_to_exitcode(status), usage.ru_maxrss, file=sys.stderr)
"""

Ranking = collections.namedtuple("Ranking", "step start unsettled rows")


def start(*args, **how):
    """Starts a command, and doesn't wait for it."""
    return subprocess.Popen([PROGRAM, *args], text=True, **how)


def attempt(*args, **how):
    """Runs a command that may fail."""
    return subprocess.run([PROGRAM, *args], text=True, capture_output=True, **how)


def scores(*args, **how):
    """Runs a command that has to succeed, and returns what it printed."""
    done = attempt(*args, **how)
    assert done.returncode == 0, (args, done.returncode, done.stderr)
    return done.stdout


def peak_megabytes(*args, pieces=(), stdout=subprocess.DEVNULL, exit_code=0):
    """Runs a command that has to end with `exit_code`. Its input is piped in a piece at a time."""
    command = [sys.executable, "-I", "-S", "-c", MEASURER, PROGRAM, *args]
    streams = {"stdin": subprocess.PIPE, "stdout": stdout, "stderr": subprocess.PIPE}
    with subprocess.Popen(command, text=True, **streams) as process:
        process.stdin.writelines(pieces)
        *messages, report = process.communicate()[1].splitlines()
    code, kilobytes = map(int, report.split())
    assert code == exit_code, (args, code, messages)
    return kilobytes / 1024


def parse_ranking(lines):
    """Each row is (clip, score, label). They're parsed as they're asked for, and only once."""
    lines = iter(lines)
    heading = [int(next(lines).split()[-1]) for _ in ["step", "start", "unsettled"]]
    next(lines)  # The names of the columns.

    def rows():
        for expected_rank, line in enumerate(lines, 1):
            rank, clip, score, label = line.rstrip("\n").split("\t")
            assert int(rank) == expected_rank, line
            yield int(clip), int(score), label

    return Ranking(*heading, rows())
