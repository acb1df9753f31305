#!/usr/bin/env python3
"""Runs the built program, $PROGRAM, while other processes move real folders under it."""
import collections
import multiprocessing
import os
import random
import subprocess
import time

STAGES = ["received", "screened", "offered"]
CLERKS = 3
CASES = 3000
COPIES = 200

Report = collections.namedtuple("Report", "total is_settled copied")


def survey(desk, *options):
    """Returns the total, whether the desk settled, and the names of the copied cases."""
    command = [os.environ["PROGRAM"], "count", "moves", desk, *options]
    run = subprocess.run(command, capture_output=True, text=True, timeout=120)
    copies = run.stdout.partition("Copied instead of moved:\n")[2].splitlines()
    assert run.returncode == (1 if copies else 0), run
    *counts, (total,) = [
        [int(word) for word in line.split() if word.isdigit()]
        for line in run.stdout.splitlines()[: len(STAGES) + 1]
    ]
    assert sum(count[0] for count in counts) <= total <= sum(count[-1] for count in counts), run
    copied = {line.split(":")[0].strip() for line in copies}
    return Report(total, "still moving" not in run.stdout, copied)


def make_desk(desk, cases):
    for stage in STAGES:
        os.makedirs(f"{desk}/{stage}")
    for case in range(cases):
        os.mkdir(f"{desk}/received/{case}")


def clerk(desk, number, route, move):
    """Takes each of this clerk's cases along the route, in a shuffled order."""
    steps_taken = dict.fromkeys(range(number, CASES, CLERKS), 0)
    turns = list(steps_taken) * (len(route) - 1)
    random.Random(number).shuffle(turns)
    for case in turns:
        step = steps_taken[case]
        move(f"{desk}/{route[step]}/{case}", f"{desk}/{route[step + 1]}/{case}")
        steps_taken[case] += 1
        time.sleep(0.0005)


def start_clerks(desk, route, move):
    clerks = [
        multiprocessing.Process(target=clerk, args=(desk, number, route, move))
        for number in range(CLERKS)
    ]
    for process in clerks:
        process.start()
    return clerks


def totals_while_moving(desk, route, move):
    make_desk(desk, CASES)
    clerks = start_clerks(desk, route, move)
    results = []
    while any(process.is_alive() for process in clerks):
        results.append(survey(desk, "--sweeps", "2"))

    assert all(process.exitcode == 0 for process in clerks)
    assert not all(report.is_settled for report in results), "no survey met a move"
    assert not any(report.copied for report in results), results
    assert survey(desk) == Report(CASES, True, set())
    return {report.total for report in results}


def copier(desk, names):
    """Copies each case to the next stage, and then moves the copy on."""
    for name in names:
        os.mkdir(f"{desk}/screened/{name}")
        time.sleep(0.005)
        os.rename(f"{desk}/screened/{name}", f"{desk}/offered/{name}")


def check_copies_while_moving(desk):
    make_desk(desk, CASES)
    names = [f"copied {number}" for number in range(COPIES)]
    for name in names:
        os.mkdir(f"{desk}/received/{name}")

    def copied_so_far():
        return {
            name for name in names for stage in STAGES[1:] if os.path.isdir(f"{desk}/{stage}/{name}")
        }

    copying = multiprocessing.Process(target=copier, args=(desk, names))
    copying.start()
    staff = [copying, *start_clerks(desk, STAGES, os.rename)]
    results = []
    while any(process.is_alive() for process in staff):
        before = copied_so_far()
        report = survey(desk, "--sweeps", "2")
        assert before <= report.copied <= copied_so_far(), report
        assert report.total == CASES + COPIES, report
        results.append(report)

    assert all(process.exitcode == 0 for process in staff)
    assert any(report.copied and not report.is_settled for report in results), results
    assert survey(desk) == Report(CASES + COPIES, True, set(names))


def renumber(desk):
    """Gives each case the name that the one before it has just given up."""
    for case in range(CASES):
        stage = f"{desk}/{STAGES[case % len(STAGES)]}"
        os.rename(f"{stage}/{case}", f"{stage}/{case - 1}")
        time.sleep(0.0005)


def check_names_changing_hands(desk):
    make_desk(desk, 0)
    for case in range(CASES):
        os.mkdir(f"{desk}/{STAGES[case % len(STAGES)]}/{case}")

    renumbering = multiprocessing.Process(target=renumber, args=(desk,))
    renumbering.start()
    results = []
    while renumbering.is_alive():
        results.append(survey(desk, "--sweeps", "2"))

    assert renumbering.exitcode == 0
    assert not all(report.is_settled for report in results), "no survey met a rename"
    assert all(report.total == CASES and not report.copied for report in results), results


def subtotalled(desk):
    """Returns each row's range by its label, with subtotals of all, two and one of the stages."""
    command = [os.environ["PROGRAM"], "count", "moves", desk, "--sweeps", "2"]
    for subtotal in ["all=" + ",".join(STAGES), "open=screened,offered", "new=received"]:
        command += ["--subtotal", subtotal]
    table = subprocess.check_output(command, text=True, timeout=120).partition("\n\n")[0]
    rows = map(str.split, table.splitlines())
    return {label: (int(words[0]), int(words[-1])) for label, *words in rows}


def check_subtotals_while_moving(desk):
    """Subtotals from another survey than the rows, or sums of their ranges, wouldn't agree."""
    make_desk(desk, CASES)
    clerks = start_clerks(desk, STAGES, os.rename)
    results = []
    while any(process.is_alive() for process in clerks):
        rows = subtotalled(desk)
        low, high = rows["received"]
        assert rows["all"] == rows["Total"] == (CASES, CASES), rows
        assert rows["new"] == (low, high) and rows["open"] == (CASES - high, CASES - low), rows
        results.append(rows)

    assert all(process.exitcode == 0 for process in clerks)
    assert any(rows["new"][0] < rows["new"][1] for rows in results), "no survey met a move"


def delete_and_remake(old, new):
    os.rmdir(old)
    os.mkdir(new)


if __name__ == "__main__":
    with open("moves", "w") as moves:
        moves.write(" <-> ".join(STAGES))

    totals = totals_while_moving("forward", STAGES, os.rename)
    assert totals == {CASES}, totals

    # One move back can't dodge two sweeps.
    totals = totals_while_moving("back", STAGES + ["screened", "offered"], os.rename)
    assert totals == {CASES}, totals

    # A case's folders have different identities here, but never exist together.
    totals = totals_while_moving("remade", STAGES, delete_and_remake)
    assert max(totals) <= CASES, totals

    check_copies_while_moving("copied")
    check_names_changing_hands("renumbered")
    check_subtotals_while_moving("subtotalled")

    make_desk("large", 100_000)
    assert survey("large") == Report(100_000, True, set())
    assert subtotalled("large")["all"] == (100_000, 100_000)
