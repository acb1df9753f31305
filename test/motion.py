#!/usr/bin/env python3
"""Runs the built program, $PROGRAM, while other processes move real folders under it."""
import collections
import multiprocessing
import os
import random
import time

import harness

STAGES = ["received", "screened", "offered"]
CLERKS = 3
CASES = 3000
COPIES = 200

# Of all the stages, of two and of one.
SUBTOTALS = [
    *("--subtotal", "all=" + ",".join(STAGES)),
    *("--subtotal", "open=screened,offered"),
    *("--subtotal", "new=received"),
]

# `rows` has each row's range by its label, and `copied` has the names of the copied cases.
Report = collections.namedtuple("Report", "rows total is_settled copied")


def survey(desk, *options):
    exit_code, text = harness.count(desk, *options)
    copies = text.partition("Copied instead of moved:\n")[2].splitlines()
    assert exit_code == (1 if copies else 0), (exit_code, text)

    table = map(str.split, text.partition("\n\n")[0].splitlines())
    cells = {label: words for label, *words in table}
    rows = {label: (int(words[0]), int(words[-1])) for label, words in cells.items()}
    (total,) = map(int, cells["Total"])
    lows, highs = zip(*(rows[stage] for stage in STAGES))
    assert sum(lows) <= total <= sum(highs), text

    copied = {line.split(":")[0].strip() for line in copies}
    return Report(rows, total, "still moving" not in text, copied)


def hurried_survey(desk, *options):
    return survey(desk, "--sweeps", "2", *options)


def check_quiet(desk, total, copied=()):
    report = survey(desk)
    assert (report.total, report.is_settled, report.copied) == (total, True, set(copied)), report


def reports_while(staff, take_survey):
    """Starts the staff's processes, and takes one survey after another until they've finished."""
    for process in staff:
        process.start()

    reports = []
    while any(process.is_alive() for process in staff):
        reports.append(take_survey())

    assert all(process.exitcode == 0 for process in staff)
    return reports


def make_desk(desk, cases):
    for stage in STAGES:
        os.makedirs(f"{desk}/{stage}")
    for case in range(cases):
        os.mkdir(f"{desk}/received/{case}")


def clerk(desk, number, route, move):
    """Takes each of this clerk's cases along the route, in a shuffled order."""
    steps_taken = dict.fromkeys(range(number, CASES, CLERKS), 0)
    turns = list(steps_taken) * (len(route) - 1)
    random.Random(number).shuffle(turns)
    for case in turns:
        step = steps_taken[case]
        move(f"{desk}/{route[step]}/{case}", f"{desk}/{route[step + 1]}/{case}")
        steps_taken[case] += 1
        time.sleep(0.0005)


def clerks(desk, route, move):
    return [
        multiprocessing.Process(target=clerk, args=(desk, number, route, move))
        for number in range(CLERKS)
    ]


def totals_while_moving(desk, route, move):
    make_desk(desk, CASES)
    reports = reports_while(clerks(desk, route, move), lambda: hurried_survey(desk))
    assert not all(report.is_settled for report in reports), "no survey met a move"
    assert not any(report.copied for report in reports), reports
    check_quiet(desk, CASES)
    return {report.total for report in reports}


def copier(desk, names):
    """Copies each case to the next stage, and then moves the copy on."""
    for name in names:
        os.mkdir(f"{desk}/screened/{name}")
        time.sleep(0.005)
        os.rename(f"{desk}/screened/{name}", f"{desk}/offered/{name}")


def check_copies_while_moving(desk):
    make_desk(desk, CASES)
    names = [f"copied {number}" for number in range(COPIES)]
    for name in names:
        os.mkdir(f"{desk}/received/{name}")

    def copied_so_far():
        return {
            name for name in names for stage in STAGES[1:] if os.path.isdir(f"{desk}/{stage}/{name}")
        }

    def checked_survey():
        before = copied_so_far()
        report = hurried_survey(desk)
        assert before <= report.copied <= copied_so_far(), report
        assert report.total == CASES + COPIES, report
        return report

    copying = multiprocessing.Process(target=copier, args=(desk, names))
    reports = reports_while([copying, *clerks(desk, STAGES, os.rename)], checked_survey)
    assert any(report.copied and not report.is_settled for report in reports), reports
    check_quiet(desk, CASES + COPIES, names)


def renumber(desk):
    """Gives each case the name that the one before it has just given up."""
    for case in range(CASES):
        stage = f"{desk}/{STAGES[case % len(STAGES)]}"
        os.rename(f"{stage}/{case}", f"{stage}/{case - 1}")
        time.sleep(0.0005)


def check_names_changing_hands(desk):
    make_desk(desk, 0)
    for case in range(CASES):
        os.mkdir(f"{desk}/{STAGES[case % len(STAGES)]}/{case}")

    renumbering = multiprocessing.Process(target=renumber, args=(desk,))
    reports = reports_while([renumbering], lambda: hurried_survey(desk))
    assert not all(report.is_settled for report in reports), "no survey met a rename"
    assert all(report.total == CASES and not report.copied for report in reports), reports


def check_subtotals_while_moving(desk):
    """Subtotals from another survey than the rows, or sums of their ranges, wouldn't agree."""
    make_desk(desk, CASES)
    staff = clerks(desk, STAGES, os.rename)
    reports = reports_while(staff, lambda: hurried_survey(desk, *SUBTOTALS))
    assert not any(report.copied for report in reports), reports

    tables = [report.rows for report in reports]
    for rows in tables:
        low, high = rows["received"]
        assert rows["all"] == rows["Total"] == (CASES, CASES), rows
        assert rows["new"] == (low, high) and rows["open"] == (CASES - high, CASES - low), rows

    assert any(rows["new"][0] < rows["new"][1] for rows in tables), "no survey met a move"


def delete_and_remake(old, new):
    os.rmdir(old)
    os.mkdir(new)


if __name__ == "__main__":
    harness.write_moves(" <-> ".join(STAGES))

    totals = totals_while_moving("forward", STAGES, os.rename)
    assert totals == {CASES}, totals

    # One move back can't dodge two sweeps.
    totals = totals_while_moving("back", STAGES + ["screened", "offered"], os.rename)
    assert totals == {CASES}, totals

    # A case's folders have different identities here, but never exist together.
    totals = totals_while_moving("remade", STAGES, delete_and_remake)
    assert max(totals) <= CASES, totals

    check_copies_while_moving("copied")
    check_names_changing_hands("renumbered")
    check_subtotals_while_moving("subtotalled")

    make_desk("large", 100_000)
    check_quiet("large", 100_000)
    report = hurried_survey("large", *SUBTOTALS)
    assert report.rows["all"] == (100_000, 100_000) and not report.copied, report
