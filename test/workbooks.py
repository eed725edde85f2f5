#!/usr/bin/env python3
"""Checks saved workbooks against a second implementation, which shares nothing with the program.

It makes up models, builds them, finds each entry in the .xlsx file by its labels alone, and
recalculates the cells in exact fractions. Then it edits every input cell, and compares again.
"""
import functools
import itertools
import math
import operator
import os
import random
import re
import subprocess
import xml.etree.ElementTree as ElementTree
import zipfile
from fractions import Fraction

MODELS = 150
AXES = ["department", "grade", "month"]
MAIN = "{http://schemas.openxmlformats.org/spreadsheetml/2006/main}"
COMPARISONS = {"<": operator.lt, "<=": operator.le, "=": operator.eq,
               "<>": operator.ne, ">=": operator.ge, ">": operator.gt}
ROUNDINGS = {"round": lambda x: math.floor(x + Fraction(1, 2)),
             "roundup": math.ceil, "rounddown": math.floor}


def rounded(name, value, places):
    scale = 10 ** int(places)
    return Fraction(ROUNDINGS[name](abs(value) * scale), scale) * (-1 if value < 0 else 1)


class Term:
    """A formula's text, the axes that it varies over, and its value at a point."""

    def __init__(self, text, axes, at):
        self.text, self.axes, self.at = text, frozenset(axes), at


class Model:
    def __init__(self, rng):
        self.rng, self.children = rng, {}
        roots = ", ".join(self.department(0) for _ in range(rng.randint(1, 2)))
        self.members = {
            "department": [name for name, below in self.children.items() if not below],
            "grade": [f"G{i}" for i in range(rng.randint(1, 5))],
            "month": ["2027-11", "2027-12", "2028-01", "2028-02"][:rng.randint(1, 4)]}
        self.lines = [f"departments {roots}", "grades " + ", ".join(self.members["grade"]),
                      f"months 2027-11 .. {self.members['month'][-1]}"]
        self.inputs, self.variables, self.caches = {}, {}, []
        for i in range(4):
            self.add_input(f"i{i}", [axis for axis in AXES if i == 0 or rng.random() < 0.5])
        for i in range(4):
            self.define(f"v{i}", self.term(3))
        self.add_running_total()
        for i in range(3):
            self.define(f"listed{i}", self.total_of_listed(self.term(1)))
        self.define("subtotal", self.rollup(self.including(self.term(1), "department")))

    def department(self, depth):
        name = f"R&D <{len(self.children)}>"
        self.children[name], texts = [], []
        for _ in range(self.rng.randint(0, 3 - depth)):
            self.children[name].append(f"R&D <{len(self.children)}>")
            texts.append(self.department(depth + 1))
        return f'"{name}"' + (f"({', '.join(texts)})" if texts else "")

    def decimal(self):
        return f"{self.rng.randint(-400, 900) / self.rng.choice([1, 10, 100])}"

    def add_input(self, name, axes):
        rows = []
        for key in itertools.product(*(self.members[axis] for axis in axes)):
            text = self.decimal()
            self.inputs[name, key] = Fraction(text)
            rows.append(", ".join(f'"{member}"' for member in key) + (": " if key else "") + text)
        self.rng.shuffle(rows)
        self.lines += [f"input {name}" + (f"[{', '.join(axes)}]" if axes else "") + " ="]
        self.lines += ["  " + row for row in rows]
        self.variables[name] = Term(name, axes, lambda p: self.inputs[name, key_of(p, axes)])

    def define(self, name, term):
        self.lines.append(f"{name} = {term.text}")
        cached = functools.cache(lambda key: term.at(dict(zip(in_order(term.axes), key))))
        self.caches.append(cached)
        self.variables[name] = Term(name, term.axes, lambda p: cached(key_of(p, term.axes)))

    def add_running_total(self):
        opening, step = self.term(1), self.term(1)
        itself = Term("running", [], lambda p: self.variables["running"].at(p))
        before = self.shifted("previous", itself, opening)
        self.define("running", combine("({} + {})", operator.add, before, step))

    def including(self, term, axis):
        return term if axis in term.axes else combine("({} - {})", operator.sub, term, self.variables["i0"])

    def shifted(self, name, term, at_edge):
        axis = "month" if name == "previous" else "grade"
        members = self.members[axis]

        def at(p):
            position = members.index(p[axis]) + (1 if name == "above" else -1)
            return term.at({**p, axis: members[position]}) if 0 <= position < len(members) else at_edge.at(p)
        return Term(f"{name}({term.text}, {at_edge.text})", term.axes | at_edge.axes | {axis}, at)

    def rollup(self, term):
        def at(p):
            below = self.children[p["department"]]
            return sum(at({**p, "department": child}) for child in below) if below else term.at(p)
        return Term(f"rollup({term.text})", term.axes, at)

    def promoted(self, term):
        grades = self.members["grade"]

        def at(p):
            position = grades.index(p["grade"])
            arriving = term.at({**p, "grade": grades[position - 1]}) if position > 0 else 0
            return Fraction(arriving - (term.at(p) if p["grade"] != grades[-1] else 0))
        return Term(f"promote({term.text})", term.axes | {"grade"}, at)

    def total(self, term, axes):
        keys = list(itertools.product(*(self.members[axis] for axis in axes)))
        return Term(f"sum({term.text}, {', '.join(axes)})", term.axes - set(axes),
                    lambda p: sum(term.at({**p, **dict(zip(axes, key))}) for key in keys))

    def total_of_listed(self, term):
        """The list may repeat and overlap. Adding 1 makes a subtotal differ from its teams' sum."""
        rng = self.rng
        listed = rng.choices(list(self.children), k=rng.randint(1, 5))
        axes, is_rolled_up = rng.sample(AXES[1:], rng.randint(0, 2)), rng.random() < 0.5
        term = functools.reduce(self.including, ["department"] + axes, term)
        below = {lower for name in listed for lower in self.descendants(name)}
        if is_rolled_up:
            term, counted = combine("{} + 1", lambda x: x + 1, self.rollup(term)), set(listed) - below
        else:
            counted = (set(listed) | below) & set(self.members["department"])
        words = [f'"{name}"' for name in listed] + axes
        rng.shuffle(words)
        keys = list(itertools.product(counted, *(self.members[axis] for axis in axes)))
        summed = ["department"] + axes
        return Term(f"sum({term.text}, {', '.join(words)})", term.axes - set(summed),
                    lambda p: sum(term.at({**p, **dict(zip(summed, key))}) for key in keys))

    def descendants(self, name):
        return [lower for child in self.children[name] for lower in [child] + self.descendants(child)]

    def term(self, depth):
        rng = self.rng
        if depth == 0:
            text = rng.choice(["0", self.decimal()])
            constant = Term(text, [], lambda p: Fraction(text))
            return constant if rng.random() < 0.2 else rng.choice(list(self.variables.values()))
        a, b, c = self.term(depth - 1), self.term(depth - 1), self.term(0)
        axis, symbol = rng.choice(AXES), rng.choice(list(COMPARISONS))
        rounding, places = rng.choice(list(ROUNDINGS)), rng.randint(0, 2)
        summed = rng.sample(AXES, rng.randint(1, 3))
        return rng.choice([
            lambda: combine("({} + {} * {})", lambda x, y, z: x + y * z, a, b, c),
            lambda: combine("({} - {} - {})", lambda x, y, z: x - y - z, a, b, c),
            lambda: combine("-{}", operator.neg, a),
            lambda: combine("if({1} = 0, 0, {0} / {1})", lambda x, y: x / y if y else Fraction(0), a, c),
            lambda: combine("min({}, max({}, {}))", lambda x, y, z: min(x, max(y, z)), a, b, c),
            lambda: combine(f"{rounding}({{}}, {places})", lambda x: rounded(rounding, x, places), a),
            lambda: combine(f"if({{0}} {symbol} {{1}}, {{2}}, {{1}})",
                            lambda x, y, z: z if COMPARISONS[symbol](x, y) else y, a, b, c),
            lambda: self.shifted(rng.choice(["previous", "below", "above"]), a, b),
            lambda: self.promoted(a),
            lambda: self.total(functools.reduce(self.including, summed, a), summed),
            lambda: pinned(self.including(a, axis), axis, rng.choice(self.members[axis])),
            lambda: pinned(self.rollup(self.including(a, "department")), "department",
                           rng.choice(list(self.children))),
        ])()


def in_order(axes):
    return [axis for axis in AXES if axis in axes]


def key_of(point, axes):
    return tuple(point[axis] for axis in in_order(axes))


def combine(template, function, *terms):
    return Term(template.format(*(term.text for term in terms)),
                frozenset().union(*(term.axes for term in terms)),
                lambda p: function(*(term.at(p) for term in terms)))


def pinned(term, axis, member):
    return Term(f'({term.text})["{member}"]', term.axes - {axis}, lambda p: term.at({**p, axis: member}))


def coordinates(name):
    letters, row = re.fullmatch(r"\$?([A-Z]+)\$?(\d+)", name).groups()
    return int(row), functools.reduce(lambda n, letter: n * 26 + ord(letter) - 64, letters, 0)


class Workbook:
    """Cells are keyed by (sheet, row, column), counting from 1."""

    def __init__(self, path):
        with zipfile.ZipFile(path) as archive:
            parts = {name: ElementTree.fromstring(archive.read(name)) for name in archive.namelist()}
        targets = {link.get("Id"): "xl/" + link.get("Target") for link in parts["xl/_rels/workbook.xml.rels"]}
        typed = {item.get("PartName") for item in parts["[Content_Types].xml"]}
        assert all(target in parts and "/" + target in typed for target in targets.values())
        locks = [lock.get("locked") for lock in parts["xl/styles.xml"].iter(MAIN + "protection")]
        self.labels, self.stored, self.formulas, self.unlocked = {}, {}, {}, set()
        for sheet in parts["xl/workbook.xml"].iter(MAIN + "sheet"):
            link = next(value for name, value in sheet.items() if name.endswith("}id"))
            for cell in parts[targets[link]].iter(MAIN + "c"):
                at = (sheet.get("name"), *coordinates(cell.get("r")))
                for table, path in [(self.labels, "is/" + MAIN + "t"), (self.stored, "v"), (self.formulas, "f")]:
                    if (text := cell.findtext(MAIN + path)) is not None:
                        table[at] = text
                if locks[int(cell.get("s"))] == "0":
                    self.unlocked.add(at)
        self.value = functools.cache(self.calculate)

    def entries(self, name):
        """Yields each point of the block with this title, and its cell."""
        [(sheet, top, _)] = [at for at, text in self.labels.items()
                             if at[2] == 1 and re.match(rf"{name} (=|\(line)", text)]
        for row in itertools.takewhile(lambda r: (sheet, r, 3) in self.stored, itertools.count(top + 2)):
            for column in itertools.takewhile(lambda c: (sheet, row, c) in self.stored, itertools.count(3)):
                point = {self.labels[sheet, top + 1, c]: self.labels[sheet, row, c]
                         for c in (1, 2) if (sheet, row, c) in self.labels}
                if (heading := self.labels[sheet, top + 1, column]) != "value":
                    point["grade" if heading[0] == "G" else "month"] = heading
                yield point, (sheet, row, column)

    def calculate(self, at):
        if at not in self.formulas:
            return Fraction(self.stored[at])

        def translate(match):
            sheet, first, last, number, symbol = match.groups()
            if number or symbol:
                return f"Fraction('{number}')" if number else {"=": "==", "<>": "!="}.get(symbol, symbol)
            (top, left), (bottom, right) = coordinates(first), coordinates(last or first)
            return ", ".join(f"value(({sheet or at[0]!r}, {row}, {column}))"
                             for row in range(top, bottom + 1) for column in range(left, right + 1))
        name = r"(\$?[A-Z]+\$?\d+)"
        code = re.sub(rf"(?:([A-Za-z]+)!)?{name}(?::{name})?|([\d.]+)|([<>=]+)", translate, self.formulas[at])
        return eval(with_lazy_branches(code), {
            "Fraction": Fraction, "value": self.value, "SUM": lambda *xs: sum(xs), "MIN": min, "MAX": max,
            "IF": lambda test, yes, no: yes() if test else no(),
            **{word.upper(): functools.partial(rounded, word) for word in ROUNDINGS}})


def with_lazy_branches(code):
    pieces, is_in_if = [], []
    for piece in re.findall(r"IF\(|[(),]|(?:(?!IF\()[^(),])+", code):
        if piece.endswith("("):
            is_in_if.append(piece == "IF(")
        elif piece == ")":
            is_in_if.pop()
        pieces.append(", lambda: " if piece == "," and is_in_if[-1] else piece)
    return "".join(pieces)


def compare(model, workbook):
    for name, term in model.variables.items():
        members = {**model.members, **({"department": model.children} if name == "subtotal" else {})}
        entries = list(workbook.entries(name))
        assert all(set(point) == term.axes for point, _ in entries), f"the dimensions of {name}"
        assert sorted(key_of(point, term.axes) for point, _ in entries) == sorted(
            itertools.product(*(members[axis] for axis in in_order(term.axes)))), f"the entries of {name}"
        for point, at in entries:
            assert workbook.value(at) == term.at(point), f"{name} at {point}, in {at}"


def check(model):
    with open("model.hc", "w") as file:
        file.write("\n".join(model.lines))
    built = subprocess.run([os.environ["PROGRAM"], "build", "model.hc", "-o", "model.xlsx"], capture_output=True)
    assert built.returncode == 0, built.stderr
    workbook = Workbook("model.xlsx")
    compare(model, workbook)
    assert all(float(text) == float(workbook.value(at)) for at, text in workbook.stored.items())
    assert workbook.stored.keys() - workbook.formulas.keys() == workbook.unlocked
    assert len(workbook.unlocked) == len(model.inputs)

    for name in {name: None for name, _ in model.inputs}:
        for point, at in workbook.entries(name):
            workbook.stored[at] = model.decimal()
            model.inputs[name, key_of(point, point)] = Fraction(workbook.stored[at])
    for cache in model.caches + [workbook.value]:
        cache.cache_clear()
    compare(model, workbook)


for seed in range(MODELS):
    made_up = Model(random.Random(seed))
    try:
        check(made_up)
    except Exception:
        print(f"model {seed}:", *made_up.lines, sep="\n")
        raise
