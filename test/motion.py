#!/usr/bin/env python3
"""Runs the built program, $PROGRAM, while other processes move real folders under it."""
import multiprocessing
import os
import random
import subprocess
import time

STAGES = ["received", "screened", "offered"]
CLERKS = 3
CASES = 3000


def survey(desk, *options):
    """Returns the total, and whether the desk settled. No test here makes a copy."""
    command = [os.environ["PROGRAM"], "count", "moves", desk, *options]
    run = subprocess.run(command, capture_output=True, text=True, timeout=120)
    assert run.returncode == 0, run
    *counts, (total,) = [
        [int(word) for word in line.split() if word.isdigit()]
        for line in run.stdout.splitlines()[: len(STAGES) + 1]
    ]
    assert sum(count[0] for count in counts) <= total <= sum(count[-1] for count in counts), run
    return total, "still moving" not in run.stdout


def make_desk(desk, cases):
    for stage in STAGES:
        os.makedirs(f"{desk}/{stage}")
    for case in range(cases):
        os.mkdir(f"{desk}/received/{case}")


def clerk(desk, number, route, move):
    """Takes each of this clerk's cases along the route, in a shuffled order."""
    steps_taken = dict.fromkeys(range(number, CASES, CLERKS), 0)
    turns = list(steps_taken) * (len(route) - 1)
    random.Random(number).shuffle(turns)
    for case in turns:
        step = steps_taken[case]
        move(f"{desk}/{route[step]}/{case}", f"{desk}/{route[step + 1]}/{case}")
        steps_taken[case] += 1
        time.sleep(0.0005)


def totals_while_moving(desk, route, move):
    make_desk(desk, CASES)
    clerks = [
        multiprocessing.Process(target=clerk, args=(desk, number, route, move))
        for number in range(CLERKS)
    ]
    for process in clerks:
        process.start()

    results = []
    while any(process.is_alive() for process in clerks):
        results.append(survey(desk, "--sweeps", "2"))

    assert all(process.exitcode == 0 for process in clerks)
    assert not all(is_settled for _, is_settled in results), "no survey met a move"
    assert survey(desk) == (CASES, True)
    return {total for total, _ in results}


def delete_and_remake(old, new):
    os.rmdir(old)
    os.mkdir(new)


if __name__ == "__main__":
    with open("moves", "w") as moves:
        moves.write(" <-> ".join(STAGES))

    totals = totals_while_moving("forward", STAGES, os.rename)
    assert totals == {CASES}, totals

    # One move back can't dodge two sweeps.
    totals = totals_while_moving("back", STAGES + ["screened", "offered"], os.rename)
    assert totals == {CASES}, totals

    # A case's folders have different identities here, but never exist together.
    totals = totals_while_moving("remade", STAGES, delete_and_remake)
    assert max(totals) <= CASES, totals

    make_desk("large", 100_000)
    assert survey("large") == (100_000, True)
