#!/usr/bin/env python3
"""Checks that the built program, $PROGRAM, tells a new case from a deleted one that had its inode."""
import os
import subprocess
import time

TRIES = 50


def replace_case(number):
    """Replaces the desk's one case with the next, and returns whether that got the same inode."""
    old, new = f"desk/received/{number}", f"desk/received/{number + 1}"
    inode = os.stat(old).st_ino
    os.rmdir(old)
    os.mkdir(new)
    return os.stat(new).st_ino == inode


def skip(reason):
    with open(os.environ["SKIP_FILE"], "w") as file:
        file.write(reason)


def main():
    with open("moves", "w") as moves:
        moves.write("received")
    os.makedirs("desk/received/0")
    if subprocess.check_output(["stat", "--format=%W", "desk"]).strip() == b"0":
        return skip("this disk keeps no birth times")

    # The sweeps are 20 ms apart, so they see different cases. By inode alone, those would be one.
    command = [os.environ["PROGRAM"], "count", "moves", "desk", "--sweeps", "2"]
    number, reports = 0, []
    for _ in range(TRIES):
        has_one_inode = True
        with subprocess.Popen(command, stdout=subprocess.PIPE, text=True) as program:
            while program.poll() is None:
                has_one_inode &= replace_case(number)
                number += 1
                time.sleep(0.005)
            report = program.stdout.read()

        assert program.returncode == 0, report
        if has_one_inode:
            if report.startswith("received  2\nTotal     2\n"):
                return
            # A sweep may have come between two cases, so try again.
            reports.append(report)

    assert len(reports) < 10, reports
    skip("this disk seldom gives a new folder a deleted one's inode")


main()
