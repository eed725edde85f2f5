#!/usr/bin/env python3
"""Checks that the time to build a model grows with its size, and not with the square of its size.

It compares processor times, so neither a slow machine nor a busy one should matter.
"""
import os
import resource
import subprocess

FACTOR = 32
SLACK = 6  # A larger model misses the processor's caches more.


def listed(template, count, separator=", "):
    return separator.join(template.format(i=i, next=i + 1) for i in range(count))


def teams(count):
    return f"departments All({listed('T{i}', count)})\ninput x[department] = 1\ny = rollup(x)"


def seconds_to_build(source):
    with open("growth.hc", "w") as file:
        file.write(source)
    before = resource.getrusage(resource.RUSAGE_CHILDREN)
    subprocess.run([os.environ["PROGRAM"], "build", "growth.hc", "-o", "growth.xlsx"],
                   check=True, stdout=subprocess.DEVNULL)
    after = resource.getrusage(resource.RUSAGE_CHILDREN)
    return after.ru_utime + after.ru_stime - before.ru_utime - before.ru_stime


too_slow = []
for model, count in [(teams, 5000)]:
    growth = seconds_to_build(model(count * FACTOR)) / seconds_to_build(model(count))
    if growth > FACTOR * SLACK:
        too_slow.append(f"{FACTOR} times the {model.__name__} took {growth:.0f} times as long")
assert not too_slow, too_slow
