"""Times builds on the load that make_load.c wrote, and checks that they print the same.

python3 time_load.py FOLDER PROGRAM...
"""
import itertools
import os
import subprocess
import sys
import time

folder, *programs = sys.argv[1:]
with open(f"{folder}/views.txt") as file:
    views = file.read().splitlines()
looks = {"whole horizon": [], "60° at 50 km": ["--span", "60", "--range", "50"]}


def run(command):
    """Returns what a command prints, its seconds, and its peak memory in MB.

    Linux counts this script's own memory as the child's, so the peak never reads under about 18.
    """
    start = time.perf_counter()
    child = subprocess.Popen(command, stdout=subprocess.PIPE)
    output = child.stdout.read()
    _, status, usage = os.wait4(child.pid, 0)
    assert status == 0, command
    return output, time.perf_counter() - start, usage.ru_maxrss / 1024


totals = dict.fromkeys(programs, 0)
for grid, look in itertools.product(["whole", "decimal"], looks):
    runs = {program: [] for program in programs}
    for i, view in enumerate(views):
        arguments = [f"{folder}/{grid}.asc", f"{folder}/peaks.csv", "--sea", "--from", view]
        for program in programs:
            runs[program].append(run([program, *arguments, "--facing", str(i * 36), *looks[look]]))
        assert len({found[-1][0] for found in runs.values()}) == 1, f"they differ on {arguments}"
    for program, found in runs.items():
        seconds, memory = sum(one[1] for one in found), max(one[2] for one in found)
        totals[program] += seconds
        print(f"{grid:8}{look:14}{seconds / len(views) * 1000:7.1f} ms {memory:7.1f} MB  {program}")
for program, seconds in totals.items():
    print(f"all 40 views: {seconds:.2f} s  {program}")
