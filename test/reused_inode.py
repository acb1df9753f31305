#!/usr/bin/env python3
"""Checks that the built program, $PROGRAM, tells a new case from a deleted one that had its inode."""
import os
import time

import harness

TRIES = 50


def replace_case(number):
    """Replaces the desk's one case with the next, and returns whether that got the same inode."""
    old, new = f"desk/received/{number}", f"desk/received/{number + 1}"
    inode = os.stat(old).st_ino
    os.rmdir(old)
    os.mkdir(new)
    return os.stat(new).st_ino == inode


def main():
    harness.write_moves("received")
    os.makedirs("desk/received/0")
    if not harness.keeps_birth_times():
        return harness.skip("this disk keeps no birth times")

    # The sweeps are 20 ms apart, so they see different cases. By inode alone, those would be one.
    number, reports = 0, []
    for _ in range(TRIES):
        has_one_inode = True
        run = harness.start("desk", "--sweeps", "2")
        while run.poll() is None:
            has_one_inode &= replace_case(number)
            number += 1
            time.sleep(0.005)

        exit_code, report = harness.finish(run)
        assert exit_code == 0, report
        if has_one_inode:
            if report.startswith("received  2\nTotal     2\n"):
                return
            # A sweep may have come between two cases, so try again.
            reports.append(report)

    assert len(reports) < 10, reports
    harness.skip("this disk seldom gives a new folder a deleted one's inode")


main()
