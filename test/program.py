"""Runs the built program, for the scripts beside this file.

`book` is the book's folder, or None to leave that to the program. A command's words are split at
spaces.
"""
import atexit
import os
import subprocess

PATIENCE = 60
started = []


def start(book, command, **streams):
    words = [os.environ["PROGRAM"], *(["--book", book] if book else []), *command.split()]
    started.append(subprocess.Popen(words, **{"stdout": subprocess.PIPE, "text": True, **streams}))
    return started[-1]


def finish(child):
    """Waits for a command that has to succeed, and returns what it printed."""
    printed, _ = child.communicate(timeout=PATIENCE)
    assert child.returncode == 0, child
    return printed


def run(book, command):
    return finish(start(book, command))


@atexit.register
def kill_what_is_left():
    for child in started:
        child.kill()
