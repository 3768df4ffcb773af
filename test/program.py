"""Runs the built program for the scripts beside this file."""
import os
import subprocess

# A slow way to trace large_ledger.py's files would take hours.
TIME_LIMIT = 300


def run(*arguments):
    """Returns the exit code, the output and the messages."""
    command = [os.environ["PROGRAM"], *arguments]
    done = subprocess.run(command, capture_output=True, timeout=TIME_LIMIT)
    return done.returncode, done.stdout.decode(), done.stderr.decode()


def expect(exit_code, *arguments, message=""):
    """Returns the output of a run that has to end with this exit code and message."""
    code, output, messages = run(*arguments)
    assert (code, messages) == (exit_code, message), (arguments, code, output[:999], messages[:999])
    return output
