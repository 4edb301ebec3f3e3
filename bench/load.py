#!/usr/bin/env python3
"""Times builds of the hunter on a typical load, and checks that their exact reports agree.

    bench/load.py tmp/old tmp/hunter

The load is 1,000 hunts on the virtual clock and 100 on threads, each over its own series of 20,000
builds. The series take 400 MB in a temporary folder. Programs take turns, so noise hits all alike.
"""
import random
import subprocess
import sys
import tempfile
import time

BUILDS = 20_000


def series(seed):
    rng = random.Random(seed)
    spoiled = ["skip", "unusable"]
    kinds = [rng.choice(spoiled) if rng.randrange(30) == 0 else None for _ in range(BUILDS)]
    is_hidden = seed % 5 == 0  # The breakage is then inside the last run.
    for run in range(6):
        size = rng.randint(10, 500)
        start = rng.randrange(BUILDS - size)
        kind = "unusable" if is_hidden and run == 5 else rng.choice(spoiled)
        kinds[start : start + size] = [kind] * size

    first_bad = start + rng.randrange(size) if is_hidden else rng.randrange(BUILDS)
    lines = []
    for build, kind in enumerate(kinds):
        weight, seconds = rng.randint(0, 100), rng.randint(30, 1200)
        result = kind or ("pass" if build < first_bad else "fail")
        cost = "" if kind == "skip" else f" {seconds}s"
        lines.append(f"{build + 1} {result}{cost} {weight}\n")

    return "".join(lines)


def time_hunts(programs, options, paths):
    totals = dict.fromkeys(programs, 0.0)
    for turn, path in enumerate(paths):
        reports = set()
        for program in programs[::-1] if turn % 2 else programs:
            start = time.perf_counter()
            ended = subprocess.run([program, *options, path], stdout=subprocess.PIPE)
            totals[program] += time.perf_counter() - start
            report = ended.stdout if "--instant" in options else ended.stdout.splitlines()[0]
            reports.add((ended.returncode, report))

        if len(reports) > 1:
            sys.exit(f"the reports differ: {reports}")

    for program, total in totals.items():
        print(f"{program}: {len(paths)} hunts with {' '.join(options)} took {total:.2f} s")


with tempfile.TemporaryDirectory() as folder:
    paths = [f"{folder}/{seed}" for seed in range(1100)]
    for seed, path in enumerate(paths):
        with open(path, "w") as file:
            file.write(series(seed))

    time_hunts(sys.argv[1:], ["--instant"], paths[:1000])
    time_hunts(sys.argv[1:], ["--speed", "1000000"], paths[1000:])
