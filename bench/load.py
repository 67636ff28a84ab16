#!/usr/bin/env python3
"""Times builds on 60 observances and every year that's accepted: bench/load.py PROGRAM..."""
import pathlib
import subprocess
import sys
import tempfile
import time

here = pathlib.Path(__file__).parent
sample = (here / "../examples/formulas.json").read_text()
widened = sample.replace('"first_year": 1950', '"first_year": 2')
widened = widened.replace('"last_year": 2199', '"last_year": 9997')


def seconds(command):
    start = time.perf_counter()
    subprocess.run(command, stdout=subprocess.DEVNULL, check=True)
    return time.perf_counter() - start


def peak_kb(command):
    timed = ["time", "-f", "%M"] + command
    return int(subprocess.run(timed, stdout=subprocess.DEVNULL, stderr=subprocess.PIPE).stderr)


with tempfile.NamedTemporaryFile("w") as formulas:
    formulas.write(widened)
    formulas.flush()
    for listing in ["festivals", "tithis", "sunrises"]:
        arguments = [formulas.name, str(here / "temple.json")]
        arguments += ["--from", "2", "--to", "9997", "--list", listing]

        # The programs take turns, since a shared machine's speed drifts.
        rounds = []
        while len(rounds) < 3 or sum(map(sum, rounds)) < 3:
            rounds.append([seconds([program] + arguments) for program in sys.argv[1:]])
        for program, times in zip(sys.argv[1:], zip(*rounds)):
            median = sorted(times)[len(times) // 2]
            megabytes = peak_kb([program] + arguments) / 1024
            print(f"{listing:10}{median * 1000:7.1f} ms{megabytes:7.1f} MB  {program}")
