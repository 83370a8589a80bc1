"""Runs the built program, for all of the scripts."""
import os
import resource
import subprocess


def run(arguments="", most_seconds=None):
    """Returns the lines that it prints. It has to succeed, within any limit on the processor's time."""

    def limit():
        if most_seconds is not None:
            resource.setrlimit(resource.RLIMIT_CPU, (most_seconds, most_seconds))

    command = [os.environ["PROGRAM"], *arguments.split()]
    done = subprocess.run(command, capture_output=True, encoding="utf-8", preexec_fn=limit)
    allowed = "" if most_seconds is None else f", with {most_seconds} s of the processor allowed"
    assert done.returncode == 0, f"{arguments} ended with {done.returncode}{allowed}: {done.stderr}"
    return done.stdout.splitlines()
