#!/usr/bin/env python3
"""Saves and compares rolls with the built program, $PROGRAM, on a real disk with birth times."""
import csv
import os
import random
import subprocess
import time

import harness

STAGES = ["received", "screened", "offered"]
DAYS = 40
LARGE = 1_000_000


def count(desk, *options):
    """Returns the exit code, and the lines from "Since the roll" on."""
    exit_code, report = harness.count(desk, *options)
    return exit_code, report.partition("\n\nSince the roll: ")[2].splitlines()


def make_desk(desk):
    for folder in STAGES + ["archive", ".Trash"]:
        os.makedirs(f"{desk}/{folder}")


def check_day(desk, day):
    """Does one thing to each case, and expects to be told just that. Freed names are taken again."""
    rng = random.Random(day)
    cases = {name: stage for stage in STAGES for name in sorted(os.listdir(f"{desk}/{stage}"))}
    before, gone, kept, exit_code = len(cases), [], [], 0
    del cases["host"]
    free = [f"{day}-{number}" for number in range(before + 3)]
    for name, stage in cases.items():
        path, deed = f"{desk}/{stage}/{name}", rng.choice(["delete", "lose"] + 3 * ["rename", "move"])
        if deed == "delete":
            os.rmdir(path)
            gone.append((name, f"gone from {stage}"))
        elif deed == "lose":
            place = rng.choice(["archive", ".Trash", "received/host"]) + f"/{name} on day {day}"
            os.rename(path, f"{desk}/{place}")
            gone.append((name, f"gone from {stage}, found at {place}"))
            exit_code |= "host" in place
        else:
            new_name, new_stage = free.pop() if deed == "rename" else name, rng.choice(STAGES)
            os.rename(path, f"{desk}/{new_stage}/{new_name}")
            phrases = [f"renamed from {name}"] if deed == "rename" else []
            if new_stage != stage:
                phrases.append(f"moved from {stage} to {new_stage}")
                if new_stage == "received":
                    phrases.append("which isn't allowed")
                    exit_code = 1
            if phrases:
                kept.append((new_name, ", ".join(phrases)))
        if deed != "move":
            free.append(name)

    # These are likely to get the deleted folders' inodes.
    for name in free[:3]:
        os.mkdir(f"{desk}/received/{name}")
        kept.append((name, "arrived in received"))

    lines = [f"{before} before, 3 arrived, {len(gone)} gone, {before + 3 - len(gone)} now"]
    lines += [f"  {name}: {event}" for name, event in sorted(gone + kept, key=lambda each: each[0])]
    result = count(desk, "--since", "days.csv", "--save", "days.csv")
    assert result == (exit_code, lines), (day, result, exit_code, lines)


def check_days(desk):
    make_desk(desk)
    os.mkdir(f"{desk}/received/host")
    assert count(desk, "--save", "days.csv") == (0, [])
    for day in range(DAYS):
        check_day(desk, day)


def check_odd_names(desk):
    make_desk(desk)
    names = [b" a ", b'"', b"=1,2", b"a\r\nb", b"a\r", b"\x80", b"\xff", "\ufeff\U0010fe80".encode()]
    for name in names:
        os.mkdir(f"{desk}/received/".encode() + name)

    assert count(desk, "--save", "odd.csv") == (0, [])
    with open("odd.csv", encoding="latin-1", newline="") as roll:
        assert [row["case"].encode("latin-1") for row in csv.DictReader(roll)] == sorted(names)
    assert count(desk, "--since", "odd.csv") == (0, ["8 before, 0 arrived, 0 gone, 8 now"])


def check_deep_stray(desk):
    """Buries a case below the longest path that Linux takes, on a desk that's named by a link."""
    make_desk(desk)
    os.symlink(desk, "link")
    os.mkdir(f"{desk}/received/bo")
    assert count("link", "--save", "deep.csv") == (0, [])

    name, depth = "x" * 50, 200
    folder = os.open(desk, os.O_RDONLY)
    for _ in range(depth):
        os.mkdir(name, dir_fd=folder)
        above, folder = folder, os.open(name, os.O_RDONLY, dir_fd=folder)
        os.close(above)
    os.rename(f"{desk}/received/bo", "bo", dst_dir_fd=folder)
    os.close(folder)

    line = f"  bo: gone from received, found at {(name + '/') * depth}bo"
    assert count("link", "--since", "deep.csv") == (0, ["1 before, 0 arrived, 1 gone, 0 now", line])
    subprocess.check_call(["rm", "-r", desk])


def check_all_gone(desk):
    make_desk(desk)
    with open("large.csv", "w") as roll:
        roll.write("case,stage,folder\n")
        for case in range(LARGE):
            roll.write(f"{case},received,{f'd0-i{case}-b1' if case % 2 else ''}\n")

    start = time.monotonic()
    exit_code, lines = count(desk, "--since", "large.csv")
    assert time.monotonic() - start < 60
    assert exit_code == 0 and lines[0] == f"{LARGE} before, 0 arrived, {LARGE} gone, 0 now"
    assert lines[1:] == [f"  {name}: gone from received" for name in sorted(map(str, range(LARGE)))]


def main():
    harness.write_moves("received -> screened <-> offered")
    check_odd_names("odd")
    check_deep_stray("deep")
    check_all_gone("large")

    if harness.keeps_birth_times():
        check_days("days")
    else:
        harness.skip("this disk keeps no birth times, so renames can't be followed")


main()
