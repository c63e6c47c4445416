"""Runs the built program, $PROGRAM, for the other scripts."""
import os
import subprocess
import sys


def run(*arguments, cores=None, time_limit=60):
    """Returns the exit code, the lines of standard output and those of standard error. The time
    limit is far above what a command takes, and only catches a change of method."""
    environment = {**os.environ, "STET_CORES": str(cores)} if cores else None
    line = [os.environ["PROGRAM"], *map(str, arguments)]
    done = subprocess.run(line, env=environment, capture_output=True, text=True, timeout=time_limit)
    return done.returncode, done.stdout.splitlines(), done.stderr.splitlines()


def expect(found, expected, what):
    if found != expected:
        sys.exit(f"{what}: expected {expected!r}, but got {found!r}")
