"""What the Python scripts share. Each runs in an empty folder, with the built program in $PROGRAM."""
import os
import subprocess


def write_moves(text):
    with open("moves", "w") as moves:
        moves.write(text)


def start(desk, *options, prefix=(), **settings):
    """Starts a count of the desk. `prefix` is a command to run it with."""
    command = [*prefix, os.environ["PROGRAM"], "count", "moves", desk, *options]
    pipe = subprocess.PIPE
    return subprocess.Popen(command, stdout=pipe, stderr=pipe, encoding="utf-8", **settings)


def finish(run):
    """Returns the exit code and the report."""
    try:
        report, errors = run.communicate(timeout=120)
    finally:
        run.kill()
    assert errors == "", errors
    return run.returncode, report


def count(desk, *options):
    return finish(start(desk, *options))


def keeps_birth_times():
    return subprocess.check_output(["stat", "--format=%W", "."]).strip() != b"0"


def skip(reason):
    with open(os.environ["SKIP_FILE"], "w") as file:
        file.write(reason)
