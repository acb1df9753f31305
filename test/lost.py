#!/usr/bin/env python3
"""Has the built program, $PROGRAM, look for a lost case on a real disk, while folders move."""
import multiprocessing
import os
import resource
import shutil
import subprocess
import time

import harness

FOLDERS = 5000
MOMENTS = 10
GONE = "  bo: gone from received"

# Root may open anything, unless it gives up that right.
RIGHTS = "-dac_override,-dac_read_search"
OBEYING_MODES = ["setpriv", f"--bounding-set={RIGHTS}", f"--inh-caps={RIGHTS}"] * (os.geteuid() == 0)


def start_search(desk, **settings):
    return harness.start(desk, "--since", f"{desk}.csv", **settings)


def outcome(run):
    """Returns the exit code, and bo's line."""
    exit_code, report = harness.finish(run)
    return exit_code, next((line for line in report.splitlines() if line.startswith("  bo:")), None)


def found_in(*stages):
    return [(1, f"{GONE}, found at {stage}/cy/bo") for stage in stages]


def lose_bo(desk, crowded=None):
    """Makes a desk, with many folders in `crowded`, saves its roll, and drops bo into cy."""
    for path in ["received/ada", "received/bo", "screened/al", "screened/cy", "offered"]:
        os.makedirs(f"{desk}/{path}")
    for number in range(FOLDERS if crowded else 0):
        os.makedirs(f"{desk}/{crowded}/{number}/papers")
    assert outcome(harness.start(desk, "--save", f"{desk}.csv")) == (0, None)
    os.rename(f"{desk}/received/bo", f"{desk}/screened/cy/bo")


def check_one_move(desk, old, new, expected):
    began = time.monotonic()
    assert outcome(start_search(desk)) in found_in("screened")
    duration = time.monotonic() - began

    for moment in range(MOMENTS):
        run = start_search(desk)
        time.sleep(duration * moment / MOMENTS)
        os.rename(f"{desk}/{old}", f"{desk}/{new}")
        result = outcome(run)
        assert result in expected, (old, new, moment, result)
        os.rename(f"{desk}/{new}", f"{desk}/{old}")


def bustle(desk, stop):
    while not stop.is_set():
        os.makedirs(f"{desk}/received/ed/papers/new")
        os.rename(f"{desk}/received/ed", f"{desk}/screened/ed")
        os.rename(f"{desk}/screened/ed", f"{desk}/screened/cy/ed")
        shutil.rmtree(f"{desk}/screened/cy/ed")


def check_constant_change(desk):
    """Folders that come and go neither hide bo, nor make the search incomplete once it's left."""
    lose_bo(desk)
    stop = multiprocessing.Event()
    clerk = multiprocessing.Process(target=bustle, args=(desk, stop), daemon=True)
    clerk.start()
    for _ in range(MOMENTS):
        assert outcome(start_search(desk)) in found_in("screened")

    os.rename(f"{desk}/screened/cy/bo", "outside")
    for _ in range(MOMENTS):
        assert outcome(start_search(desk)) == (0, GONE)

    stop.set()
    clerk.join()
    assert clerk.exitcode == 0


def check_few_descriptors(desk):
    lose_bo(desk)
    bottom = "screened/cy" + "/a" * 1500
    subprocess.check_call(["mkdir", "-p", f"{desk}/{bottom}"])
    os.rename(f"{desk}/screened/cy/bo", f"{desk}/{bottom}/bo")
    limits = (64, 64)
    run = start_search(desk, preexec_fn=lambda: resource.setrlimit(resource.RLIMIT_NOFILE, limits))
    assert outcome(run) == (1, f"{GONE}, found at {bottom}/bo")
    subprocess.check_call(["rm", "-r", desk])


def check_locked(desk):
    lose_bo(desk)
    with open(f"{desk}.csv") as roll:
        is_known_by_name = "bo,received,\n" in roll.read()

    incomplete = [(1, f"{GONE}, search incomplete")]
    for path, expected in [
        ("screened/cy", incomplete),
        ("screened/cy/bo", found_in("screened") if is_known_by_name else incomplete),
        ("screened/al", found_in("screened")),
    ]:
        os.chmod(f"{desk}/{path}", 0)
        result = outcome(start_search(desk, prefix=OBEYING_MODES))
        os.chmod(f"{desk}/{path}", 0o700)
        assert result in expected, (path, result)


if __name__ == "__main__":
    harness.write_moves("received -> screened <-> offered")

    lose_bo("wide", "received")
    for stage in ["offered", "received"]:
        check_one_move("wide", "screened/cy", f"{stage}/cy", found_in("screened", stage))

    lose_bo("deep", "screened/al" + "/old" * 70)
    check_one_move("deep", "received/ada", "screened/ada", found_in("screened"))

    check_constant_change("busy")
    check_few_descriptors("narrow")

    if OBEYING_MODES and subprocess.run(" ".join(OBEYING_MODES + ["true"]), shell=True).returncode:
        harness.skip("root can't give up its right to open locked folders here")
    else:
        check_locked("locked")
