#!/usr/bin/env python3
"""Checks that the time to build a model grows with its size, and not with the square of its size.

It compares processor times, so neither a slow machine nor a busy one should matter.
"""
import os
import resource
import subprocess

FACTOR = 32
SLACK = 6  # A larger model misses the processor's caches more.


def listed(template, count, separator=", "):
    return separator.join(template.format(i=i, next=i + 1) for i in range(count))


def teams(count):
    return f"departments All({listed('T{i}', count)})\ninput x[department] = 1\ny = rollup(x)"


def divisions(count):
    return (f"departments All({listed('D{i}(A{i}, B{i})', count)})\n"
            "input x[department] = 1\ny = rollup(x) / sum(x, department)")


def offices(count):
    return (f"departments All({listed('D{i}(A{i}, B{i})', count + 1)})\ninput x[department] = 1\n"
            + listed("y{i} = sum(x, D{i}, A{next})", count, "\n"))


def input_rows(count):
    return f"departments {listed('T{i}', count)}\ninput x[department] = {listed('T{i}: {i}', count, '; ')}"


def grades(count):
    return (f"departments {listed('T{i}', 8)}\ngrades {listed('G{i}', count)}\n"
            "input x[department, grade] = 1\ny = sum(promote(x), grade)")


def years(count):
    return (f"departments {listed('T{i}', 8)}\nmonths 2001-01 .. {2000 + count}-12\n"
            "input x[department] = 1\ny = previous(y, 0) + x\nz = sum(y, month)")


def chain(count):
    return listed("v{i} = v{next} + 1", count, "\n").split("\n") + [f"input v{count}[grade] = 1", "grades G"]


def formulas_from_the_top_down(count):
    return "\n".join(chain(count))


def formulas_from_the_bottom_up(count):
    return "\n".join(reversed(chain(count)))


def seconds_to_build(source):
    with open("growth.hc", "w") as file:
        file.write(source)
    before = resource.getrusage(resource.RUSAGE_CHILDREN)
    subprocess.run([os.environ["PROGRAM"], "build", "growth.hc", "-o", "growth.xlsx"],
                   check=True, stdout=subprocess.DEVNULL)
    after = resource.getrusage(resource.RUSAGE_CHILDREN)
    return after.ru_utime + after.ru_stime - before.ru_utime - before.ru_stime


too_slow = []
for model, count in [(teams, 5000), (divisions, 2000), (input_rows, 5000), (grades, 500), (years, 40),
                     (offices, 1000), (formulas_from_the_top_down, 1500), (formulas_from_the_bottom_up, 1500)]:
    growth = seconds_to_build(model(count * FACTOR)) / seconds_to_build(model(count))
    if growth > FACTOR * SLACK:
        too_slow.append(f"{FACTOR} times the {model.__name__} took {growth:.0f} times as long")
assert not too_slow, too_slow
